import ./night { Night }
import ./nights { ask, cancel, cues, night_with_lines }
import ./planner
import ./shot { Range }

// Neither search runs, as happens in a crowd. They'd hide a wrong order of turns.
fn replan_unsearched(edit night: Night) {
  planner.replan(edit night, 0, _ => false)
  expect night.is_safe()
}

fn widen(edit night: Night, at: Size, latest: Int) {
  night.entries[at].shot.set_range(Range { ..night.entries[at].shot.ask.range, latest })
}

test "a report that grows keeps its start if that gives it as much, and otherwise moves" {
  (next, expected) = each((270, "- - 270+60 170+90"), (269, "- - 269+60 100+90"))
  var night = night_with_lines(1)
  ask(edit night, "a", 100, 100)
  ask(edit night, "b", 210, 210, seconds: 20)
  ask(edit night, "c", next, next)
  ask(edit night, "d", 100, 170, seconds: 90, spare: 60)
  for at in 0..2 { night.entries[at].shot.cancel() }
  replan_unsearched(edit night)
  expect cues(night) == expected
}

test "a shared report grows to the most that all its stations allow, unless it's firm" {
  (now, expected) = each((70, "- 100+75* 100+75*"), (71, "- 100+50* 100+50*"))
  var night = night_with_lines(1)
  ask(edit night, "a", 100, 100, :shared, seconds: 50)
  ask(edit night, "b", 100, 100, :shared, seconds: 90, spare: 60)
  ask(edit night, "c", 100, 100, :shared, seconds: 75, spare: 60)
  cancel(edit night, 0, now)
  expect cues(night) == expected
}

test "a short request joins a longer report as it stands" {
  var night = night_with_lines(1)
  ask(edit night, "a", 140, 140, :shared, seconds: 80)
  ask(edit night, "b", 100, 100, :shared, seconds: 90, spare: 60)
  widen(edit night, 1, 140)
  replan_unsearched(edit night)
  expect cues(night) == "140+80* 140+80*"
}

test "freed time goes to a short request before a split, which never costs a station seconds" {
  (is_short, expected) = each((true, "- 200+60* 200+60* 40+90"), (false, "- 100+60 200+60"))
  var night = night_with_lines(1)
  ask(edit night, "a", 100, 100, seconds: 90)
  for station in ["b", "c"] { ask(edit night, station, 100, 200, :shared, spare: 50) }
  if is_short { ask(edit night, "d", 40, 40, seconds: 90, spare: 40) }
  cancel(edit night, 0)
  expect cues(night) == expected
}

test "time that a short request moves out of goes to one who waits, before another who is short" {
  var night = night_with_lines(1)
  ask(edit night, "blocker", 200, 200)
  ask(edit night, "mover", 160, 160, seconds: 90, spare: 60)
  ask(edit night, "neighbor", 100, 100, seconds: 90, spare: 40)
  ask(edit night, "waiting", 165, 165, seconds: 25)
  expect cues(night) == "200+60 160+30 100+50 -"

  widen(edit night, 1, 270)
  replan_unsearched(edit night)
  expect cues(night) == "200+60 270+90 100+55 165+25"
}

test "others are moved to make a short report whole, even a shared one, but not for less" {
  (latest, expected) = each((200, "- 200+60 100+90* 100+90*"), (199, "- 170+60 100+60* 100+60*"))
  var night = night_with_lines(1)
  ask(edit night, "a", 240, 240)
  ask(edit night, "b", 170, latest)
  for station in ["c", "d"] {
    ask(edit night, station, 100, 100, :shared, seconds: 90, spare: 30)
  }

  cancel(edit night, 0)
  expect cues(night) == expected
}

// There's time for "c" and "d" to have a report each, or for "e" to be whole, but not for both.
test "making one request whole doesn't split others into time that another short one needs" {
  var night = night_with_lines(1)
  ask(edit night, "a", 170, 170, seconds: 20)
  ask(edit night, "b", 330, 330, seconds: 20)
  for station in ["c", "d"] { ask(edit night, station, 230, 230, :shared, seconds: 20) }
  ask(edit night, "first", 100, 100, seconds: 90, spare: 30)
  ask(edit night, "e", 260, 260, seconds: 90, spare: 30)
  expect cues(night) == "170+20 330+20 230+20* 230+20* 100+60 260+60"

  for (at, latest) in [(0, 201), (1, 360), (2, 330), (3, 330)] { widen(edit night, at, latest) }
  planner.replan(edit night, 0, _ => true)
  expect cues(night) == "200+20 360+20 230+20* 230+20* 100+90 260+90"
}

test "those who are shortened give up the same, as far as their minimums allow" {
  (spare, expected) = each((40, "100+45 155+45 210+20"), (10, "100+50 160+40 210+20"))
  var night = night_with_lines(1)
  ask(edit night, "a", 100, 100, spare: spare)
  ask(edit night, "b", 100, 170, spare: 40)
  ask(edit night, "c", 210, 210, seconds: 20)
  expect cues(night) == expected
}

test "a report in a crowd is shortened too, and the rest stay as they are" {
  var night = night_with_lines(1)
  for n in 0..12 {
    ask(edit night, "s{n}", 100 + 70 * n, 100 + 70 * n, spare: 15 + 20 * (n / 11))
  }

  before = cues(night)
  ask(edit night, "new", 100, 915, seconds: 10)
  expect cues(night) == "{before.replace("870+60", "870+35")} 915+10"
}

test "in a crowd, a request gets a place in a report that ends before its station is needed" {
  var night = night_with_lines(2)
  ask(edit night, "a", 100, 100, :shared, spare: 30)
  ask(edit night, "b", 140, 140, reporter: "omar")
  ask(edit night, "b", 500, 500, :shared, spare: 40)
  night.entries[2].shot.set_range(Range { earliest: 100, latest: 100 })
  replan_unsearched(edit night)
  expect cues(night) == "100+40* 140+60 100+40*"
}

test "one who has less to give up than another gives up only that" {
  var night = night_with_lines(1)
  ask(edit night, "a", 100, 100, spare: 40)
  ask(edit night, "b", 130, 170, seconds: 20)
  ask(edit night, "c", 200, 260, spare: 40)
  ask(edit night, "d", 280, 280)
  ask(edit night, "new", 195, 195, seconds: 35)
  expect cues(night) == "100+55 165+20 240+30 280+60 195+35"
}

// At first "new" shares with "b", which can then have no more than 60 seconds.
test "a station gets its seconds back if the new request can share with another, at its minimum" {
  var night = night_with_lines(1)
  ask(edit night, "a", 100, 140, :shared, seconds: 50, spare: 30)
  ask(edit night, "b", 130, 160, :shared, seconds: 70, spare: 20)
  expect cues(night) == "100+50 160+70"
  ask(edit night, "new", 110, 150, :shared, spare: 20)
  expect cues(night) == "110+40* 160+70 110+40*"
}
