import ./interruption { Interruption }
import ./model { Appearance, appearances, can_add }
import ./night { Entry, Night }
import ./nights { ask, night_with_lines, starts }
import ./planner
import ./shot { Ask, Format, Range, Shot }

fn add(edit night: Night, id: Str, earliest: Int, latest: Int, format: Format = :exclusive) {
  shot = Shot(Ask { reporter: "maya", range: Range { earliest, latest }, seconds: 60, format })
  night.entries.push(Entry { station: id, id, shot })
}

test "wherever the steps run out, the night is safe, and nobody has lost a booking" {
  var before = night_with_lines(2)
  for n in 0..6 {
    ask(edit before, "s{n}", 100, 400, if n < 2 { :exclusive } else { :shared })
  }

  result = Interruption { reason: "a result", start: 0, end: 150, scope: :everyone }
  before.interruptions.push(result)
  _ = before.displace(result, 0)
  add(edit before, "new", 230, 240)

  var full = copy before, plans = Set<Text>()
  planner.replan(edit full, 0, _ => true)
  for steps in 0..400_000 by 397 {
    var night = copy before
    planner.replan(edit night, 0, _ => true, Limits { steps, last_step: steps + steps % 2 * 500 })
    all = appearances(night)
    expect every at in 0..all.size { can_add(night, all[..at] + all[at + 1..], all[at]) }
    expect every at in 0..night.entries.size {
      before.entries[at].shot.cue is none or night.entries[at].shot.cue is not none
    }

    plans.add(starts(night))
  }

  // The limits have run from none at all to more than enough.
  expect plans.has(starts(before)) and plans.has(starts(full)) and plans.size > 2
}

test "after a crowd has used up the steps, a new request still gets free time, or joins a report" {
  var night = night_with_lines(1)
  ask(edit night, "first", 100, 100, :shared)
  for n in 0..300 { add(edit night, "crowd-{n}", 100, 100) }
  (earliest, expected) = each((5_000, "- 5000"), (100, "- 100*"))
  add(edit night, "new", earliest, earliest, :shared)

  // The crowd's turns would take more steps than there are in all.
  planner.replan(edit night, 0, entry => entry.id == "new", Limits {
    steps: 1_000,
    last_step: 10_000,
  })

  expect starts(night).ends_with(expected)
}

test "whoever is left waiting for want of steps is booked by the next change" {
  var night = night_with_lines(1)
  for station in ["a", "b"] { add(edit night, station, 100, 900) }
  planner.replan(edit night, 0, _ => true, Limits { steps: 0, last_step: 0 })
  expect starts(night) == "- -"

  ask(edit night, "c", 5_000, 5_000)
  expect starts(night) == "100 170 5000"
}
