import random
import ./nights { ask, night_with_lines, starts }
import ./resources

test "a report moves within its range to make room, and the others stay" {
  var night = night_with_lines(1)
  for station in ["a", "b", "c"] { ask(edit night, station, 100, 900) }
  ask(edit night, "d", 170, 170)
  expect starts(night) == "100 310 240 170"
}

test "a row of reports moves along together" {
  var night = night_with_lines(1)
  for n in 0..8 { ask(edit night, "s{n}", 100 + 70 * n, 130 + 70 * n) }
  ask(edit night, "new", 60, 60)
  expect starts(night) == "130 200 270 340 410 480 550 620 60"
}

test "another reporter's report moves when the line is what's short" {
  var night = night_with_lines(1)
  ask(edit night, "a", 100, 500, reporter: "omar")
  ask(edit night, "b", 100, 100)
  expect starts(night) == "165 100"
}

test "nothing moves if that wouldn't make room" {
  var night = night_with_lines(1)
  ask(edit night, "a", 100, 160)
  ask(edit night, "b", 100, 500)
  ask(edit night, "c", 100, 100)
  expect starts(night) == "100 170 -"
}

test "a cue with under 30 seconds to go isn't moved" {
  (now, expected) = each((70, "190 120"), (71, "100 -"))
  var night = night_with_lines(1)
  ask(edit night, "a", 100, 900)
  ask(edit night, "b", 120, 120, now: now)
  expect starts(night) == expected
}

test "two reports are merged to make room, however far apart they are in a wide range" {
  var night = night_with_lines(1)
  night.reporters["maya"] = resources.Reporter { switch_seconds: 10, rest_seconds: 0 }
  last = 100 + 70 * 79
  for n in 0..80 {
    ask(edit night, "s{n}", 100, last, if n is 40 | 79 { :shared } else { :exclusive })
  }

  ask(edit night, "new", 100, last)
  expect night.entries.all(entry => entry.shot.cue is not none)
}

// Lays reports end to end with `slack` seconds to spare between them, draws a range around each,
// and asks in a random order. So there's time to serve each alone. Returns how many weren't.
fn count_not_served_alone(seed: Int, count: Int, slack: Int) -> Int {
  var rng = random.new(u64(seed)), wanted = List<(Int, Int, Int)>(), start = 1_000
  for _ in 0..count {
    seconds = 30 * (1 + rng.below(3))
    wanted.push((start - rng.below(200), start + rng.below(200), seconds))
    start += seconds + 10 + slack
  }

  rng.shuffle(edit wanted)
  var night = night_with_lines(1)
  night.reporters["maya"] = resources.Reporter { switch_seconds: 10, rest_seconds: 0 }
  for n, (earliest, latest, seconds) in wanted {
    ask(edit night, "s{n}", earliest, latest, :shared, seconds: seconds)
  }

  night.entries.count(entry => entry.shot.cue?.is_shared != false)
}

// The search is bounded, so it does miss some layouts of a long night with less to spare than this.
test "the search finds time for each on a tight night that has it" {
  set_time_limit(120s)
  (count, slack) = each((4, 0), (6, 5), (40, 15))
  for seed in 0..100 { expect count_not_served_alone(seed, count, slack) == 0 }
}
