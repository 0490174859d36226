// These tests break the rules in `State.rules` on purpose. The routes never do, so nothing else
// would notice if one were weakened or removed.
import ./shot { Ask, Cue, Range }

fn shot_at(start: u16, line: Str = "sat-1") -> Shot {
  range = Range { earliest: 0, latest: 1_000 }
  var shot = Shot(Ask { reporter: "maya", range, seconds: 60, format: :exclusive })
  shot.book(Cue { line, start, end: Int(start) + 60, is_shared: false })
  shot
}

fn sharing_at(start: u16) -> Shot {
  var shot = shot_at(start)
  shot.set_consent(true)
  shot.book(Cue { line: "sat-1", start, end: Int(start) + 60, is_shared: true })
  shot
}

// WXYZ has a cue at 100.
fn usual_state() -> State {
  var state = State {}
  state.reporters.put("maya", Reporter { switch_seconds: 10, stretch_seconds: 150 })
  state.reporters.put("omar", Reporter {})
  for name in ["sat-1", "spare"] { state.lines.put(name, Line {}) }
  state.shots.put(("wxyz", "1"), shot_at(100))
  state
}

// Returns whether the rules let this user make the edit at `now`.
fn allows(before: State, user_id: Str, now: Int, make_edit: fn(edit State)) -> Bool {
  role = if user_id.starts_with("desk:") { access.desk_role } else { 0 }
  var after = copy before, tx = saved_state.fake_tx(user_id, Moment.from_seconds(now), role)
  make_edit(edit after)
  saved_state.run_rules(before, after, edit tx)
  tx.broken_rule is none
}

fn is_allowed(user_id: Str, now: u16 = 0, make_edit: fn(edit State)) -> Bool {
  allows(usual_state(), user_id, now, make_edit)
}

test "a station can't change the setup" {
  expect not is_allowed("station:wxyz", state => state.reporters.put("tess", Reporter {}))
  expect not is_allowed("station:wxyz", state => state.lines.put("sat-2", Line {}))
  expect not is_allowed("station:wxyz", state => state.stations.put("a", Station { key_hash: "" }))
}

test "nobody can ask for another station" {
  expect is_allowed("station:kabc", state => state.shots.put(("kabc", "2"), shot_at(500)))
  expect not is_allowed("station:wxyz", state => state.shots.put(("kabc", "2"), shot_at(500)))
  expect not is_allowed("desk:kabc", state => state.shots.put(("kabc", "2"), shot_at(500)))
}

test "a schedule with a clash, or without rest, isn't saved" {
  expect is_allowed("station:kabc", state => state.shots.put(("kabc", "2"), shot_at(170)))
  expect not is_allowed("station:kabc", state => state.shots.put(("kabc", "2"), shot_at(169)))
  expect not is_allowed("station:kabc", state => state.shots.put(("kabc", "2"), shot_at(191)))
}

test "nobody's call takes a booking away, or moves it with under 30 seconds' notice" {
  user = each("station:wxyz", "station:kabc", "desk:dana")
  expect not is_allowed(user, state => state.shots.put(("wxyz", "1"), Shot(shot_at(100).ask)))

  (now, moved, expected) = each(
    (u16(70), shot_at(200), true),
    (u16(71), shot_at(200), false),
    (u16(70), shot_at(99), false),
    (u16(70), shot_at(100, "spare"), true),
    (u16(71), shot_at(100, "spare"), false),
  )
  expect is_allowed(user, now, state => state.shots.put(("wxyz", "1"), moved)) == expected
}

test "making room for a station's new request can't cost it another booking, or a firm cue" {
  var canceled = shot_at(100), elsewhere = shot_at(100)
  canceled.cancel()
  elsewhere.set_range(Range { earliest: 500, latest: 600 })
  other = each(Shot(shot_at(100).ask), shot_at(500), canceled, elsewhere)
  expect not is_allowed("station:wxyz", now: 71, state => {
    state.shots.put(("wxyz", "1"), other)
    state.shots.put(("wxyz", "2"), shot_at(110))
  })
}

test "a station gives up a cue by canceling, or by its range or consent, until the report starts" {
  var before = usual_state(), shot = sharing_at(100)
  before.shots.put(("wxyz", "1"), shot)
  match each(0..3) {
    0 => shot.cancel()
    1 => shot.set_range(Range { earliest: 101, latest: 900 })
    else => shot.set_consent(false)
  }

  now = each(0, 99, 100)
  expect allows(before, "station:wxyz", now, state => state.shots.put(("wxyz", "1"), shot))
    == (now < 100)
}

test "a new length gives up a cue that's too short, or too long and shared, unless it's firm" {
  (booked, seconds, spare, gives_up) = each(
    (shot_at(100), 61, 0, true),
    (shot_at(100), 61, 1, false),
    (shot_at(100), 59, 0, false),
    (sharing_at(100), 59, 0, true),
    (sharing_at(100), 60, 30, false),
  )
  var before = usual_state(), shot = Shot(Ask { ..booked.ask, seconds, spare_seconds: spare })
  before.shots.put(("wxyz", "1"), booked)
  shot.set_consent(booked.has_consented)
  now = each(70, 71)
  expect allows(before, "station:wxyz", now, state => state.shots.put(("wxyz", "1"), shot))
    == (gives_up and now == 70)
}

test "only its own station switches a request's reporter, and not once its cue is firm" {
  var shot = shot_at(100)
  shot.set_reporter("omar")
  if each(false, true) {
    shot.book(Cue { line: "sat-1", start: 100, end: 160, is_shared: false })
  }

  (user, now) = (each("station:wxyz", "station:kabc", "desk:dana"), each(u16(70), 71, 100, 160))
  expect is_allowed(user, now, state => state.shots.put(("wxyz", "1"), shot))
    == (user == "station:wxyz" and now == 70)
}

test "nobody's call makes a firm cue longer or shorter" {
  var before = usual_state(), shot = shot_at(100)
  shot.set_length(90, 60)
  before.shots.put(("wxyz", "1"), shot)
  shot.book(Cue { line: "sat-1", start: 100, end: each(159, 161), is_shared: false })
  (user, now) = (each("station:wxyz", "station:kabc", "desk:dana"), each(70, 71, 100))
  expect allows(before, user, now, state => state.shots.put(("wxyz", "1"), shot)) == (now == 70)
}

test "a change that the cue still suits doesn't give it up" {
  var shot = Shot(shot_at(100).ask)
  if each(true, false) {
    shot.set_range(Range { earliest: 100, latest: 100 })
  } else {
    shot.set_consent(true)
  }

  expect not is_allowed("station:wxyz", state => state.shots.put(("wxyz", "1"), shot))
}

test "a request isn't removed, brought back or turned into another" {
  var before = usual_state(), canceled = shot_at(500)
  ask = copy canceled.ask
  canceled.cancel()
  before.shots.put(("wxyz", "2"), Shot(ask))
  before.shots.put(("wxyz", "3"), canceled)
  expect not allows(before, "station:wxyz", 0, state => match each(0..3) {
    0 => state.shots.remove(("wxyz", "2"))
    1 => state.shots.put(("wxyz", "3"), Shot(ask))
    else => state.shots.put(("wxyz", "2"), Shot(Ask { ..ask, format: :shared }))
  })
}

test "only the desk interrupts, and nobody stays booked during an interruption" {
  later = Interruption { reason: "a speech", start: 160, end: 200, scope: :everyone }
  expect is_allowed("desk:dana", state => state.interruptions.put("1", later))
  expect not is_allowed("station:wxyz", state => state.interruptions.put("1", later))

  sooner = Interruption { ..later, start: 159 }
  expect not is_allowed("desk:dana", state => state.interruptions.put("1", sooner))
  expect is_allowed("desk:dana", state => { _ = state.interrupt("1", sooner, 0) })
}

test "a station stores at most 10,000 requests, and the night has at most 1,000 interruptions" {
  extra = each(0, 1)
  var before = usual_state(), canceled = shot_at(500)
  canceled.cancel()
  for n in 1..10_000 + extra { before.shots.put(("kabc", "{n}"), canceled) }
  expect (extra == 0)
    == allows(before, "station:kabc", 0, state => state.shots.put(("kabc", "last"), shot_at(500)))

  speech = Interruption { reason: "a speech", start: 500, end: 600, scope: :everyone }
  expect (extra == 0) == is_allowed("desk:dana", state => {
    for n in 0..1_000 + extra { state.interruptions.put("{n}", speech) }
  })
}

test "nobody can consent or cancel for another station" {
  var consenting = shot_at(100), canceled = shot_at(100)
  consenting.set_consent(true)
  canceled.cancel()
  shot = each(consenting, canceled)
  user = each("station:wxyz", "station:kabc", "desk:dana")
  expect is_allowed(user, state => state.shots.put(("wxyz", "1"), shot)) == (user == "station:wxyz")
}

test "a first cue needs 30 seconds' notice, whoever's change gives it" {
  var before = usual_state()
  before.shots.put(("kabc", "2"), Shot(shot_at(500).ask))
  (user, id) = each(("station:kabc", "new"), ("station:kabc", "2"), ("desk:dana", "2"))
  now = each(470, 471, 600)
  expect allows(before, user, now, state => state.shots.put(("kabc", id), shot_at(500)))
    == (now == 470)
}

test "so does the cue of a station that the desk has displaced" {
  result = Interruption { reason: "a result", start: 90, end: 100, scope: :only([], ["sat-1"]) }
  start = each(u16(100), 119, 120)
  expect (start == 120) == is_allowed("desk:dana", now: 90, state => {
    state.interruptions.put("1", result)
    state.shots.put(("wxyz", "1"), shot_at(start, "spare"))
  })
}

test "nobody joins a firm report, whether or not it's already shared" {
  var before = usual_state()
  if each(true, false) {
    for station in ["wxyz", "ktop"] { before.shots.put((station, "1"), sharing_at(100)) }
  } else {
    _ = before.shots.update(("wxyz", "1"), shot => shot.set_consent(true))
  }

  now = each(70, 71)
  expect (now == 70) == allows(before, "station:kabc", now, state => {
    for station in ["wxyz", "kabc"] { state.shots.put((station, "1"), sharing_at(100)) }
  })
}

test "an interruption leaves a firm cue all that's before it, if that's the station's minimum" {
  var before = usual_state(), shot = shot_at(100)
  shot.set_length(60, 30)
  before.shots.put(("wxyz", "1"), shot)
  (start, line, cue, expected) = each<(Int, Text, (Text, Int, Int)?, Bool)>(
    (140, "sat-1", ("sat-1", 100, 140), true),
    (140, "sat-1", ("sat-1", 100, 139), false),
    (140, "sat-1", ("spare", 100, 140), false),
    (140, "sat-1", ("sat-1", 500, 560), false),
    (140, "spare", ("sat-1", 100, 140), false),
    (130, "sat-1", none, false),
    (129, "sat-1", none, true),
  )
  var left = Shot(shot.ask)
  if cue is some((own_line, from, until)) {
    left.book(Cue { line: own_line, start: from, end: until, is_shared: false })
  }

  result = Interruption { reason: "a result", start, end: 200, scope: :only([], [line]) }
  expect expected == allows(before, "desk:dana", each(71, 99), state => {
    state.interruptions.put("1", result)
    state.shots.put(("wxyz", "1"), left)
  })
}

test "a longer time to switch back from an interruption displaces nobody" {
  var before = usual_state()
  result = Interruption { reason: "a result", start: 80, end: 90, scope: :everyone }
  before.interruptions.put("1", result)
  is_overrun = each(true, false)
  expect is_overrun == allows(before, "desk:dana", 0, state => {
    if is_overrun {
      state.interruptions.put("1", Interruption { ..result, end: 91 })
    } else {
      state.lines.put("sat-1", Line { switch_seconds: 11 })
    }

    state.shots.put(("wxyz", "1"), Shot(shot_at(100).ask))
  })
}

// WXYZ's report from 100 is to be cut at 150, and it has no rebooking.
fn state_with_a_cut() -> State {
  var state = usual_state(), shot = shot_at(100)
  state.interruptions.put("1", Interruption {
    reason: "a result",
    start: 150,
    end: 155,
    scope: :everyone,
  })

  _ = shot.give_way(150, 100, _ => true)
  state.shots.put(("wxyz", "1"), shot)
  state
}

test "a request isn't changed or canceled until its report has been cut" {
  (kind, now) = (each(0..4), each(100, 149, 150))
  expect (now == 150) == allows(state_with_a_cut(), "station:wxyz", now, state => {
    _ = state.shots.update(("wxyz", "1"), shot => match kind {
      0 => shot.cancel()
      1 => shot.set_range(Range { earliest: 500, latest: 900 })
      2 => shot.set_reporter("omar")
      else => shot.set_consent(true)
    })
  })
}

test "a cut report isn't put down to another reporter" {
  var shot = shot_at(100)
  shot.set_reporter("omar")
  shot.book(Cue { line: "sat-1", start: 100, end: 160, is_shared: false })
  _ = shot.give_way(150, 100, _ => true)
  expect not allows(state_with_a_cut(), "station:wxyz", 150, state => {
    state.shots.put(("wxyz", "1"), shot)
  })
}

test "nor does it get its ending back with another" {
  var before = state_with_a_cut()
  reporter = each("maya", "omar")
  _ = before.shots.update(("wxyz", "1"), shot => shot.set_reporter(reporter))
  expect (reporter == "maya") == allows(before, "desk:dana", 149, state => {
    state.interruptions.remove("1")
    _ = state.shots.update(("wxyz", "1"), shot => {
      cut = copy shot.cuts[0]
      shot.run_on(cut, shot.as_booked(cut))
    })
  })
}

test "a cue that has begun is given only to a report on air, as its interruption is called off" {
  var before = state_with_a_cut()
  if each(true, false) {
    _ = before.shots.update(("wxyz", "1"), shot => shot.book(Cue {
      line: "sat-1",
      start: 170,
      end: 230,
      is_shared: false,
    }))
  }

  (now, whole, expected) = each(
    (149, shot_at(100), true),
    (150, shot_at(100), false),
    (149, shot_at(101), false),
    (149, shot_at(100, "spare"), false),
  )
  expect expected == allows(before, "desk:dana", now, state => {
    state.interruptions.remove("1")
    state.shots.put(("wxyz", "1"), whole)
  })

  before.interruptions.put("1", Interruption {
    reason: "a result",
    start: 500,
    end: 505,
    scope: :everyone,
  })

  expect not allows(before, "desk:dana", now, state => {
    state.interruptions.remove("1")
    state.shots.put(("wxyz", "1"), whole)
  })
}

test "a report on air gets back no more than it was booked for" {
  var before = state_with_a_cut(), shot = shot_at(100)
  shot.set_length(90, 35)
  var restored = copy shot
  _ = shot.give_way(150, 100, _ => true)
  before.shots.put(("wxyz", "1"), shot)
  end = each(160, 161)
  restored.book(Cue { line: "sat-1", start: 100, end, is_shared: false })
  expect (end == 160) == allows(before, "desk:dana", 120, state => {
    state.interruptions.remove("1")
    state.shots.put(("wxyz", "1"), restored)
  })
}

test "a rebooking goes for a longer cut only if that reaches the station's minimum" {
  var before = state_with_a_cut(), shot = shot_at(100)
  shot.set_length(60, 5)
  _ = shot.give_way(150, 100, _ => true)
  var longer = copy shot
  shot.book(Cue { line: "sat-1", start: 500, end: 560, is_shared: false })
  before.shots.put(("wxyz", "1"), shot)
  end = each(154, 155)
  longer.run_on(shot.cuts[0], Cue { ..shot.cuts[0], end })
  expect (end == 155) == allows(before, "desk:dana", 120, state => {
    state.interruptions.remove("1")
    state.shots.put(("wxyz", "1"), longer)
  })
}

test "revisions that were saved before counts skipped are still known, and no later one is" {
  var state = usual_state()
  state.revisions.put(("wxyz", "1"), 3)
  state.add_revision(("wxyz", "1"))
  last = state.last_revision("wxyz")
  expect [0, 1, 2, 3, last].all(revision => state.knows_revision("wxyz", revision))
  expect not [4, last - 1, last + 1].any(revision => state.knows_revision("wxyz", revision))
  expect state.knows_revision("kabc", 0) and not state.knows_revision("kabc", last)
}

test "a count stays below 2^53, however often the server starts" {
  set_time_limit(120s)
  var state = State {}
  for _ in 0..200_000 {
    state.has_skipped = store.Table()
    state.add_revision(("wxyz", "1"))
  }

  expect state.last_revision("wxyz") < 1 << 53
}
