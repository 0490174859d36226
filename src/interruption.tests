import ./nights { ask, cancel, interrupt, night_with_lines, starts }

test "displaced stations are rebooked after the switch back, and the rest stay" {
  var night = night_with_lines(1)
  for station in ["a", "b", "c", "d"] { ask(edit night, station, 100, 900) }
  interrupt(edit night, 160, 300)
  expect starts(night) == "100 380 450 310"
}

test "displaced stations share when there's no longer time for each, but not an exclusive one" {
  var night = night_with_lines(1)
  ask(edit night, "a", 100, 400, :shared)
  ask(edit night, "b", 100, 400, :shared)
  ask(edit night, "c", 100, 400)
  interrupt(edit night, 0, 300)
  expect starts(night) == "380* 380* 310"
}

test "nobody is rebooked outside their range, or in the place of a station that's booked" {
  var night = night_with_lines(1)
  ask(edit night, "a", 100, 320)
  ask(edit night, "b", 310, 310)
  interrupt(edit night, 0, 300)
  expect starts(night) == "- 310"
}

test "a displaced station goes ahead of one that has waited longer" {
  var night = night_with_lines(1)
  ask(edit night, "a", 310, 310)
  ask(edit night, "b", 310, 310)
  ask(edit night, "c", 100, 310)
  interrupt(edit night, 0, 300)
  cancel(edit night, 0)
  expect starts(night) == "- - 310"
}

test "an interruption of one reporter or one line leaves the others" {
  var night = night_with_lines(3)
  ask(edit night, "a", 100, 900)
  ask(edit night, "b", 100, 900, reporter: "omar")
  interrupt(edit night, 0, 300, :only(["maya"], []))
  expect starts(night) == "310 100"

  interrupt(edit night, 0, 300, :only([], ["line-1", "line-2"]))
  expect starts(night) == "310 100" and night.entries[1].shot.cue?.line == "line-3"
}

test "a report that's on air is cut, again by an earlier interruption, and is rebooked whole" {
  var night = night_with_lines(1)
  ask(edit night, "a", 100, 900)
  interrupt(edit night, 150, 200, now: 110)
  expect night.entries[0].shot.times_on_air().map(cue => (cue.start, cue.end))
    == [(100, 150), (210, 270)]

  interrupt(edit night, 120, 130, now: 120)
  expect night.entries[0].shot.times_on_air().map(cue => (cue.start, cue.end))
    == [(100, 120), (210, 270)]
}
