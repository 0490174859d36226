import ./nights { ask, night_with_lines, starts }

test "a report moves within its range to make room, and the others stay" {
  var night = night_with_lines(1)
  for station in ["a", "b", "c"] { ask(edit night, station, 100, 900) }
  ask(edit night, "d", 170, 170)
  expect starts(night) == "100 310 240 170"
}

test "a row of reports moves along together" {
  var night = night_with_lines(1)
  for n in 0..8 { ask(edit night, "s{n}", 100 + 70 * n, 130 + 70 * n) }
  ask(edit night, "new", 60, 60)
  expect starts(night) == "130 200 270 340 410 480 550 620 60"
}

test "another reporter's report moves when the line is what's short" {
  var night = night_with_lines(1)
  ask(edit night, "a", 100, 500, reporter: "omar")
  ask(edit night, "b", 100, 100)
  expect starts(night) == "165 100"
}

test "nothing moves if that wouldn't make room" {
  var night = night_with_lines(1)
  ask(edit night, "a", 100, 160)
  ask(edit night, "b", 100, 500)
  ask(edit night, "c", 100, 100)
  expect starts(night) == "100 170 -"
}

test "a cue with under 30 seconds to go isn't moved" {
  (now, expected) = each((70, "190 120"), (71, "100 -"))
  var night = night_with_lines(1)
  ask(edit night, "a", 100, 900)
  ask(edit night, "b", 120, 120, now: now)
  expect starts(night) == expected
}
