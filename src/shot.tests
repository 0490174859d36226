fn exclusive_shot() -> Shot {
  Shot(Ask {
    reporter: "maya",
    range: Range { earliest: 100, latest: 200 },
    seconds: 60,
    format: :exclusive,
  })
}

test "a shot waits until there's too little notice for the end of its range" {
  expect exclusive_shot().status(170) == :waiting
  expect exclusive_shot().status(171) == :missed
}

test "a booked shot is on air from its start until just before its end" {
  var shot = exclusive_shot()
  shot.book(Cue { line: "sat-1", start: 200, end: 260, is_shared: false })
  expect [199, 200, 259, 260].map(now => shot.status(now)) == [:booked, :on_air, :on_air, :aired]
}

fn cut_at(edit shot: Shot, start: u16) {
  shot.book(Cue { line: "sat-1", start, end: Int(start) + 60, is_shared: false })
  _ = shot.give_way(Int(start) + 10, start, cue => cue.start == start)
}

fn reporters(shot: Shot) -> Text {
  shot.times_on_air().map(cue => "{shot.reporter_of(cue)}").join(" ")
}

test "each cut report stays with the reporter who gave it, however often the request is switched" {
  var shot = exclusive_shot()
  cut_at(edit shot, 100)
  shot.set_reporter("omar")
  cut_at(edit shot, 150)
  expect reporters(shot) == "maya omar"

  shot.set_reporter("tess")
  shot.book(Cue { line: "sat-1", start: 200, end: 260, is_shared: false })
  expect reporters(shot) == "maya omar tess"
}

// That takes the clock being put back, and an interruption from before the first one.
test "a report isn't taken for an earlier one that had the same start" {
  var shot = exclusive_shot()
  cut_at(edit shot, 100)
  shot.set_reporter("omar")
  _ = shot.give_way(50, 50, _ => true)
  cut_at(edit shot, 100)
  expect reporters(shot) == "omar"
}
