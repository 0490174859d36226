// These tests break the rules in `State.rules` on purpose. The routes never do, so nothing else
// would notice if one were weakened or removed.
import ./shot { Ask, Range }

fn shot_at(start: u16, line: Str = "sat-1") -> Shot {
  range = Range { earliest: 0, latest: 1_000 }
  var shot = Shot(Ask { reporter: "maya", range, seconds: 60, format: :exclusive })
  shot.book(Cue { line, start, end: Int(start) + 60, is_shared: false })
  shot
}

fn sharing_at(start: u16) -> Shot {
  var shot = shot_at(start)
  shot.set_consent(true)
  shot.book(Cue { line: "sat-1", start, end: Int(start) + 60, is_shared: true })
  shot
}

// WXYZ has a cue at 100.
fn usual_state() -> State {
  var state = State {}
  state.reporters.put("maya", Reporter { switch_seconds: 10, stretch_seconds: 150 })
  for name in ["sat-1", "spare"] { state.lines.put(name, Line {}) }
  state.shots.put(("wxyz", "1"), shot_at(100))
  state
}

// Returns whether the rules let this user make the edit at `now`.
fn allows(before: State, user_id: Str, now: Int, make_edit: fn(edit State)) -> Bool {
  role = if user_id.starts_with("desk:") { access.desk_role } else { 0 }
  var after = copy before, tx = saved_state.fake_tx(user_id, Moment.from_seconds(now), role)
  make_edit(edit after)
  saved_state.run_rules(before, after, edit tx)
  tx.broken_rule is none
}

fn is_allowed(user_id: Str, now: u16 = 0, make_edit: fn(edit State)) -> Bool {
  allows(usual_state(), user_id, now, make_edit)
}

test "a station can't change the setup" {
  expect not is_allowed("station:wxyz", state => state.reporters.put("omar", Reporter {}))
  expect not is_allowed("station:wxyz", state => state.lines.put("sat-2", Line {}))
  expect not is_allowed("station:wxyz", state => state.stations.put("a", Station { key_hash: "" }))
}

test "nobody can ask for another station" {
  expect is_allowed("station:kabc", state => state.shots.put(("kabc", "2"), shot_at(500)))
  expect not is_allowed("station:wxyz", state => state.shots.put(("kabc", "2"), shot_at(500)))
  expect not is_allowed("desk:kabc", state => state.shots.put(("kabc", "2"), shot_at(500)))
}

test "a schedule with a clash, or without rest, isn't saved" {
  expect is_allowed("station:kabc", state => state.shots.put(("kabc", "2"), shot_at(170)))
  expect not is_allowed("station:kabc", state => state.shots.put(("kabc", "2"), shot_at(169)))
  expect not is_allowed("station:kabc", state => state.shots.put(("kabc", "2"), shot_at(191)))
}

test "another station can't take a booking away, or move it with under 30 seconds' notice" {
  unbooked = Shot(shot_at(100).ask)
  expect is_allowed("station:wxyz", state => state.shots.put(("wxyz", "1"), unbooked))
  expect not is_allowed("station:kabc", state => state.shots.put(("wxyz", "1"), unbooked))

  expect is_allowed("station:kabc", now: 70, state => state.shots.put(("wxyz", "1"), shot_at(200)))
  expect not is_allowed(
    "station:kabc",
    now: 71,
    state => state.shots.put(("wxyz", "1"), shot_at(200)),
  )
  expect not is_allowed(
    "station:kabc",
    now: 70,
    state => state.shots.put(("wxyz", "1"), shot_at(99)),
  )
}

test "only the desk interrupts, and nobody stays booked during an interruption" {
  later = Interruption { reason: "a speech", start: 160, end: 200, scope: :everyone }
  expect is_allowed("desk:dana", state => state.interruptions.put("1", later))
  expect not is_allowed("station:wxyz", state => state.interruptions.put("1", later))

  sooner = Interruption { ..later, start: 159 }
  expect not is_allowed("desk:dana", state => state.interruptions.put("1", sooner))
  expect is_allowed("desk:dana", state => { _ = state.interrupt("1", sooner, 0) })
}

test "a station stores at most 10,000 requests, and the night has at most 1,000 interruptions" {
  extra = each(0, 1)
  var canceled = shot_at(500)
  canceled.cancel()
  expect (extra == 0) == is_allowed("station:kabc", state => {
    for n in 0..10_000 + extra { state.shots.put(("kabc", "{n}"), canceled) }
  })

  speech = Interruption { reason: "a speech", start: 500, end: 600, scope: :everyone }
  expect (extra == 0) == is_allowed("desk:dana", state => {
    for n in 0..1_000 + extra { state.interruptions.put("{n}", speech) }
  })
}

test "nobody can consent or cancel for another station" {
  var consenting = shot_at(100), canceled = shot_at(100)
  consenting.set_consent(true)
  canceled.cancel()
  shot = each(consenting, canceled)
  user = each("station:wxyz", "station:kabc", "desk:dana")
  expect is_allowed(user, state => state.shots.put(("wxyz", "1"), shot)) == (user == "station:wxyz")
}

test "a first cue needs 30 seconds' notice, whoever's change gives it" {
  var before = usual_state()
  before.shots.put(("kabc", "2"), Shot(shot_at(500).ask))
  (user, id) = each(("station:kabc", "new"), ("station:kabc", "2"), ("desk:dana", "2"))
  now = each(470, 471, 600)
  expect allows(before, user, now, state => state.shots.put(("kabc", id), shot_at(500)))
    == (now == 470)
}

test "so does the cue of a station that the desk has displaced" {
  result = Interruption { reason: "a result", start: 90, end: 100, scope: :only([], ["sat-1"]) }
  start = each(u16(100), 119, 120)
  expect (start == 120) == is_allowed("desk:dana", now: 90, state => {
    state.interruptions.put("1", result)
    state.shots.put(("wxyz", "1"), shot_at(start, "spare"))
  })
}

test "nobody joins a firm report, whether or not it's already shared" {
  var before = usual_state()
  if each(true, false) {
    for station in ["wxyz", "ktop"] { before.shots.put((station, "1"), sharing_at(100)) }
  } else {
    _ = before.shots.update(("wxyz", "1"), shot => shot.set_consent(true))
  }

  now = each(70, 71)
  expect (now == 70) == allows(before, "station:kabc", now, state => {
    for station in ["wxyz", "kabc"] { state.shots.put((station, "1"), sharing_at(100)) }
  })
}
