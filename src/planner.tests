import ./nights { ask, night_with_lines, starts }
import ./resources { Reporter }

test "requests get the earliest starts that leave the reporter time to switch" {
  var night = night_with_lines(2)
  for station in ["a", "b", "c"] { ask(edit night, station, 100, 170) }
  expect starts(night) == "100 170 -"
}

test "two reporters are on air at once only if there are two lines" {
  (lines, expected) = each((0, "- -"), (1, "100 165"), (2, "100 100"))
  var night = night_with_lines(lines)
  ask(edit night, "a", 100, 500)
  ask(edit night, "b", 100, 500, reporter: "omar")
  expect starts(night) == expected
}

test "a station airs one report at a time" {
  var night = night_with_lines(2)
  ask(edit night, "a", 100, 500)
  ask(edit night, "a", 100, 500, reporter: "omar")
  expect starts(night) == "100 160"
}

test "a reporter rests after a stretch" {
  var night = night_with_lines(1)
  night.reporters["maya"] = Reporter { switch_seconds: 10, stretch_seconds: 130, rest_seconds: 100 }
  for station in ["a", "b", "c", "d"] { ask(edit night, station, 100, 900) }
  expect starts(night) == "100 170 330 400"
}

test "a cue is given with 30 seconds' notice" {
  var night = night_with_lines(1)
  ask(edit night, "a", 0, 500, now: 200)
  expect starts(night) == "230"
}
