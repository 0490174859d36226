import ./nights { ask, cancel, interrupt, night_with_lines, starts }
import ./resources { Reporter }

test "requests get the earliest starts that leave the reporter time to switch" {
  var night = night_with_lines(2)
  for station in ["a", "b", "c"] { ask(edit night, station, 100, 170) }
  expect starts(night) == "100 170 -"
}

test "two reporters are on air at once only if there are two lines" {
  (lines, expected) = each((0, "- -"), (1, "100 165"), (2, "100 100"))
  var night = night_with_lines(lines)
  ask(edit night, "a", 100, 500)
  ask(edit night, "b", 100, 500, reporter: "omar")
  expect starts(night) == expected
}

test "a station airs one report at a time" {
  var night = night_with_lines(2)
  ask(edit night, "a", 100, 500)
  ask(edit night, "a", 100, 500, reporter: "omar")
  expect starts(night) == "100 160"
}

test "a reporter rests after a stretch" {
  var night = night_with_lines(1)
  night.reporters["maya"] = Reporter { switch_seconds: 10, stretch_seconds: 130, rest_seconds: 100 }
  for station in ["a", "b", "c", "d"] { ask(edit night, station, 100, 900) }
  expect starts(night) == "100 170 330 400"
}

test "a cue is given with 30 seconds' notice" {
  var night = night_with_lines(1)
  ask(edit night, "a", 0, 500, now: 200)
  expect starts(night) == "230"
}

test "requests that could share get their own reports while there's time" {
  var night = night_with_lines(1)
  for station in ["a", "b", "c"] { ask(edit night, station, 100, 170, :shared) }
  expect starts(night) == "100* 170 100*"
}

test "moving a report is tried before merging with it" {
  var night = night_with_lines(1)
  ask(edit night, "a", 100, 900, :shared)
  ask(edit night, "b", 100, 100, :shared)
  expect starts(night) == "170 100"
}

test "a shared report moves to a second that's in every station's range" {
  (earliest, expected) = each((120, "120* 120*"), (130, "130* 130*"), (131, "100 -"))
  var night = night_with_lines(1)
  ask(edit night, "a", 100, 130, :shared)
  ask(edit night, "b", earliest, 140, :shared)
  expect starts(night) == expected
}

test "two reports are merged to make room for an exclusive conversation" {
  var night = night_with_lines(1)
  ask(edit night, "a", 100, 170, :shared)
  ask(edit night, "b", 100, 170, :shared)
  ask(edit night, "c", 100, 100)
  expect starts(night) == "170* 170* 100"
}

test "an exclusive request is merged neither when it comes first nor when it comes second" {
  var night = night_with_lines(1)
  ask(edit night, "a", 100, 100, :exclusive)
  ask(edit night, "b", 100, 100, :shared)
  ask(edit night, "c", 200, 200, :shared)
  ask(edit night, "d", 200, 200, :exclusive)
  expect starts(night) == "100 - 200 -"
}

test "requests share only one reporter, one length, and with other stations" {
  var night = night_with_lines(1)
  ask(edit night, "a", 100, 100, :shared)
  ask(edit night, "b", 100, 100, :shared, reporter: "omar")
  ask(edit night, "c", 100, 100, :shared, seconds: 59)
  ask(edit night, "a", 100, 100, :shared)
  expect starts(night) == "100 - - -"
}

test "a station doesn't join a report while it airs another" {
  var night = night_with_lines(2)
  ask(edit night, "a", 100, 100, :shared)
  ask(edit night, "b", 130, 130, reporter: "omar")
  ask(edit night, "b", 100, 100, :shared)
  expect starts(night) == "100 130 -"
}

test "a shared report is split when there's time again, unless someone is waiting for that time" {
  (is_waiting, expected) = each((false, "100 170 -"), (true, "170* 170* - 100"))
  var night = night_with_lines(1)
  ask(edit night, "a", 100, 170, :shared)
  ask(edit night, "b", 100, 170, :shared)
  ask(edit night, "c", 100, 100)
  if is_waiting { ask(edit night, "d", 100, 100) }
  cancel(edit night, 2)
  expect starts(night) == expected
}

test "a request that's longer than the reporter's stretch waits, however wide its range" {
  var night = night_with_lines(1)
  night.reporters["maya"] = Reporter { stretch_seconds: 59 }
  ask(edit night, "a", 100, 30_000_000_000)
  expect starts(night) == "-"
}

test "after a switch, it's the reporter who gave the cut report who needs time to switch" {
  var night = night_with_lines(2)
  night.reporters["maya"] = Reporter { switch_seconds: 100 }
  night.reporters["omar"] = Reporter { switch_seconds: 100 }
  ask(edit night, "a", 100, 100)
  interrupt(edit night, 130, 500, :only([], ["line-1"]), now: 100)
  night.entries[0].shot.set_reporter("omar")

  reporter = each("maya", "omar")
  ask(edit night, "b", 160, 400, reporter: reporter, now: 130)
  expect starts(night) == if reporter == "maya" { "- 230" } else { "- 160" }
}
