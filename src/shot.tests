fn exclusive_shot() -> Shot {
  Shot(Ask {
    reporter: "maya",
    range: Range { earliest: 100, latest: 200 },
    seconds: 60,
    format: :exclusive,
  })
}

test "a shot waits until there's too little notice for the end of its range" {
  expect exclusive_shot().status(170) == :waiting
  expect exclusive_shot().status(171) == :missed
}

test "a booked shot is on air from its start until just before its end" {
  var shot = exclusive_shot()
  shot.book(Cue { line: "sat-1", start: 200, end: 260, is_shared: false })
  expect [199, 200, 259, 260].map(now => shot.status(now)) == [:booked, :on_air, :on_air, :aired]
}
