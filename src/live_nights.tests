// Plays random nights through the routes, and has the slow models judge each step.
import random
import server/scenarios
import ./interruption { Interruption, Scope }
import ./layouts { check_clusters_are_served, check_handfuls_are_served, check_is_served }
import ./live { LiveNight }
import ./model { Appearance, asks_for_the_same, check_rules, is_interrupted_in_model }
import ./night { Entry, Night }
import ./resources { Reporter }
import ./scenes { new_station, with_server }
import ./shot { Ask, Cue, Range }

with scenarios

fn draw_reporter(edit rng: random.Rng) -> Reporter {
  Reporter {
    switch_seconds: rng.below(6),
    stretch_seconds: 20 + rng.below(80),
    rest_seconds: rng.below(25),
  }
}

fn draw_range(edit rng: random.Rng, now: Int) -> Range {
  earliest = now + 20 + rng.below(60)
  Range { earliest, latest: earliest + 10 + rng.below(50) }
}

fn draw_scope(edit rng: random.Rng, reporter: Str) -> Scope {
  match rng.below(3) {
    0 => :everyone
    1 => :only([reporter], [])
    else => :only([], ["line-0"])
  }
}

// Picks one of the last few of a list.
fn draw_recent(edit rng: random.Rng, size: Size, few: Size) -> Size {
  size - 1 - rng.below(min(size, few))
}

fn take_step(edit live: LiveNight, edit rng: random.Rng, now: Int) {
  reporter = if rng.below(3) == 0 { "omar" } else { "maya" }
  (requests, interruptions) = (live.night.entries.size, live.night.interruptions.size)
  match rng.below(20) {
    0 => live.put_reporter(reporter, draw_reporter(edit rng))
    1 => live.put_line("line-{rng.below(2)}", rng.below(8))
    2 | 3 => {
      start = now + rng.below(2) * rng.below(30)
      live.interrupt(Interruption {
        reason: "a result",
        start,
        end: start + 1 + rng.below(60),
        scope: draw_scope(edit rng, reporter),
      })
    }
    4 | 5 if interruptions > 0 => live.resize(interruptions - 1, 1 + rng.below(90))
    6 if interruptions > 0 => live.end_interruption(draw_recent(edit rng, interruptions, 2))
    7 if requests > 0 => live.cancel(draw_recent(edit rng, requests, 6))
    8 | 9 if requests > 0 =>
      live.set_range(draw_recent(edit rng, requests, 6), draw_range(edit rng, now))
    10 | 11 if requests > 0 => live.turn_consent(draw_recent(edit rng, requests, 6))
    else => live.ask("s{rng.below(4)}", Ask {
      reporter,
      range: draw_range(edit rng, now),
      seconds: if rng.below(4) == 0 { 25 } else { 15 },
      format: if rng.below(2) == 0 { :exclusive } else { :shared },
    })
  }
}

// Asks for a range of lengths, or sets a new one.
fn take_flexible_step(edit live: LiveNight, edit rng: random.Rng, now: Int, longest: Int) {
  seconds = 5 + rng.below(longest)
  (spare_seconds, requests) = (rng.below(seconds), live.night.entries.size)
  if requests > 0 and rng.below(3) == 0 {
    return live.set_length(draw_recent(edit rng, requests, 6), seconds, spare_seconds)
  }

  live.ask("s{rng.below(5)}", Ask {
    reporter: if rng.below(3) == 0 { "omar" } else { "maya" },
    range: draw_range(edit rng, now),
    seconds,
    format: if rng.below(3) == 0 { :exclusive } else { :shared },
    spare_seconds,
  })
}

// Whatever is on air runs until an interruption starts, and stays on record.
fn expected_cuts(night: Night, entry: Entry, now: Int) -> List<Cue> {
  Entry { station, shot, .. } = entry
  var cuts = List<Cue>()
  for cue in shot.times_on_air() {
    appearance = Appearance { station, reporter: shot.reporter_of(cue), cue }
    first = night.interruptions.first_where(
      each => is_interrupted_in_model(Night { ..night, interruptions: [each] }, appearance)
    )
    match first {
      none => if shot.cue != cue { cuts.push(cue) }
      some(Interruption { start, .. }) => if cue.start <= now and cue.start < start {
        cuts.push(Cue { ..cue, end: start })
      }
    }
  }

  cuts
}

// The night had this many `requests` before the step.
fn check_step(edit live: LiveNight, requests: Size) {
  (asked, now) = (copy live.night, live.now())
  live.catch_up()
  check_rules(asked, live.night, -1, now)
  for at, entry in asked.entries {
    expect live.night.entries[at].shot.cuts == expected_cuts(asked, entry, now)
  }

  // If there was no room for a new request, nobody's cue has changed. There was room if it went to
  // one that was waiting for the same.
  if live.night.entries.get(requests) is some(new) and new.shot.cue is none {
    expect live.night.entries == asked.entries or any at in 0..requests {
      earlier = live.night.entries[at].shot
      asks_for_the_same(earlier, new.shot)
        and asked.entries[at].shot.cue is none
        and earlier.cue is not none
    }
  }
}

test "on any night that's played through the routes, every valid call works and the rules hold" (
  seed: u32,
) {
  set_time_limit(120s)
  var rng = random.new(seed)
  with_server(() => {
    var live = LiveNight(unit: 1)
    for name in ["maya", "omar"] { live.put_reporter(name, draw_reporter(edit rng)) }
    live.put_line("line-0", rng.below(8))
    for _ in 0..50 {
      live.wait(rng.below(2) * rng.below(25))
      (now, requests) = (live.now(), live.night.entries.size)
      take_step(edit live, edit rng, now)
      expect live.now() == now
      check_step(edit live, requests)
    }
  })
}

// Reports are long, and the desk's interruptions are brief and still to come.
fn take_step_on_air(edit live: LiveNight, edit rng: random.Rng, now: Int) {
  reporter = ["maya", "omar", "tess"][rng.below(3)]
  (requests, interruptions) = (live.night.entries.size, live.night.interruptions.size)
  match rng.below(12) {
    0..=3 => {
      start = now + 1 + rng.below(45)
      live.interrupt(Interruption {
        reason: "a result",
        start,
        end: start + 1 + rng.below(15),
        scope: draw_scope(edit rng, reporter),
      })
    }
    4..=7 if interruptions > 0 => live.end_interruption(draw_recent(edit rng, interruptions, 2))
    8 if requests > 0 =>
      live.set_range(draw_recent(edit rng, requests, 6), draw_range(edit rng, now))
    else => {
      earliest = now + 30 + rng.below(10)
      live.ask("s{rng.below(5)}", Ask {
        reporter,
        range: Range { earliest, latest: earliest + rng.below(2) * rng.below(150) },
        seconds: if rng.below(3) == 0 { 5 } else { 80 },
        format: if rng.below(3) == 0 { :exclusive } else { :shared },
      })
    }
  }
}

test "they hold too when the desk keeps scheduling interruptions over what's on air" {
  set_time_limit(120s)
  var rng = random.new(each(0..20))
  with_server(() => {
    var live = LiveNight(unit: 1)
    for name in ["maya", "omar", "tess"] {
      live.put_reporter(name, Reporter { ..draw_reporter(edit rng), stretch_seconds: 130 })
    }

    for n in 0..=rng.below(3) { live.put_line("line-{n}", rng.below(8)) }
    for _ in 0..60 {
      live.wait(rng.below(2) * rng.below(15))
      (now, requests) = (live.now(), live.night.entries.size)
      take_step_on_air(edit live, edit rng, now)
      expect live.now() == now
      check_step(edit live, requests)
    }
  })
}

test "they hold when stations would take less, and set new lengths" {
  set_time_limit(120s)
  is_on_air = each(false, true)
  var rng = random.new(each(0..15))
  with_server(() => {
    var live = LiveNight(unit: 1)
    for name in ["maya", "omar", "tess"] {
      live.put_reporter(name, Reporter {
        ..draw_reporter(edit rng),
        stretch_seconds: 60 + rng.below(70),
      })
    }

    for n in 0..=rng.below(2) { live.put_line("line-{n}", rng.below(8)) }
    for _ in 0..60 {
      live.wait(rng.below(2) * rng.below(15))
      (now, requests) = (live.now(), live.night.entries.size)
      if rng.below(3) == 0 {
        take_flexible_step(edit live, edit rng, now, longest: if is_on_air { 80 } else { 40 })
      } else if is_on_air {
        take_step_on_air(edit live, edit rng, now)
      } else {
        take_step(edit live, edit rng, now)
      }

      expect live.now() == now
      check_step(edit live, requests)
    }
  })
}

// Half the time it picks a request with a cut report, if there is one, and may give it a new range.
fn take_switch_step(edit live: LiveNight, edit rng: random.Rng, now: Int) {
  if live.night.entries.is_empty() { return }

  at = if rng.below(2) == 0
      and live.night.entries.find_last_where(entry => not entry.shot.cuts.is_empty()) is some(cut) {
    cut
  } else {
    draw_recent(edit rng, live.night.entries.size, 6)
  }

  names = live.night.reporters.keys()
  if rng.below(4) == 0 {
    live.set_range(at, draw_range(edit rng, now))
  } else {
    live.set_reporter(at, names[rng.below(names.size)])
  }
}

test "they hold when stations switch reporters, before or after a cut" {
  set_time_limit(120s)
  is_on_air = each(false, true)
  var rng = random.new(each(0..10))
  with_server(() => {
    var live = LiveNight(unit: 1)
    for name in ["maya", "omar", "tess"] {
      live.put_reporter(name, Reporter {
        ..draw_reporter(edit rng),
        stretch_seconds: 60 + rng.below(70),
      })
    }

    for n in 0..=rng.below(3) { live.put_line("line-{n}", rng.below(8)) }
    for _ in 0..70 {
      live.wait(rng.below(2) * rng.below(15))
      (now, requests) = (live.now(), live.night.entries.size)
      match rng.below(6) {
        0 | 1 => take_switch_step(edit live, edit rng, now)
        2 => take_flexible_step(edit live, edit rng, now, longest: 80)
        _ if is_on_air => take_step_on_air(edit live, edit rng, now)
        else => take_step(edit live, edit rng, now)
      }

      expect live.now() == now
      check_step(edit live, requests)
    }
  })
}

// The store's time stands still through a step back of up to a minute, and follows a larger one.
test "every valid call still works when the clock is put back" (seed: u32) {
  set_time_limit(120s)
  play_with_the_clock_put_back(seed, is_flexible: false)
}

test "that's so when stations would take less, too" (seed: u32) {
  set_time_limit(120s)
  play_with_the_clock_put_back(seed, is_flexible: true)
}

test "and when they switch reporters" (seed: u32) {
  set_time_limit(120s)
  play_with_the_clock_put_back(seed, is_flexible: true, switches: true)
}

test "the clock can be put back after a run of refused switches" {
  play_with_the_clock_put_back(362, is_flexible: true, switches: true)
}

test "a cut that didn't serve doesn't when it moves, after a lower minimum and the clock going back" {
  play_with_the_clock_put_back(432, is_flexible: true)
}

fn play_with_the_clock_put_back(seed: u32, is_flexible: Bool, switches: Bool = false) {
  var rng = random.new(seed)
  with_server(() => {
    var live = LiveNight(unit: 1)
    for name in ["maya", "omar"] { live.put_reporter(name, draw_reporter(edit rng)) }
    live.put_line("line-0", rng.below(8))
    live.wait(1_000)
    for step in 0..50 {
      live.wait(rng.below(2) * rng.below(25))
      if step % 20 == 15 {
        _ = new_station("at-{step}")  // The store measures the step from its last change.
        scenarios.move_clock(Duration.from_seconds(-90 - rng.below(200)))
      }

      now = live.now()
      if switches and rng.below(4) == 0 {
        take_switch_step(edit live, edit rng, now)
      } else if is_flexible and rng.below(3) == 0 {
        take_flexible_step(edit live, edit rng, now, longest: 60)
      } else {
        take_step(edit live, edit rng, now)
      }

      live.catch_up()
    }
  })
}

// The planner searches only for those who are near what a route has changed. So these nights count
// in units of five minutes, and their requests are spread over hours.
const five_minutes = 300

// A few are on their own, so that a new range can bring a request in from far away.
fn draw_far_range(edit rng: random.Rng) -> Range {
  earliest = if rng.below(6) == 0 { 120 } else { 40 + rng.below(20) }
  Range { earliest, latest: earliest + rng.below(12) }
}

fn draw_tireless_reporter(edit rng: random.Rng) -> Reporter {
  Reporter { switch_seconds: rng.below(3), stretch_seconds: 12, rest_seconds: 0 }
}

// The night has up to `most` requests at a time, and a new one is for this reporter.
fn take_far_step(
  edit live: LiveNight,
  edit rng: random.Rng,
  reporter: Str = "maya",
  most: Int = 6,
) {
  open = live.night.entries.count(entry => not entry.shot.is_canceled)
  (requests, interruptions) = (live.night.entries.size, live.night.interruptions.size)
  if open < most - 4 + rng.below(5) + rng.below(2) and open < most {
    return live.ask("s{rng.below(8)}", Ask {
      reporter,
      range: draw_far_range(edit rng),
      seconds: if rng.below(3) == 0 { 1 + rng.below(12) } else { 4 },
      format: if rng.below(2) == 0 { :exclusive } else { :shared },
    })
  }

  match rng.below(12) {
    0 => live.put_reporter("maya", draw_tireless_reporter(edit rng))
    1 => live.put_line("line-{rng.below(5) / 4}", rng.below(3))
    2 | 3 => live.cancel(draw_recent(edit rng, requests, 6))
    4 | 5 => live.set_range(draw_recent(edit rng, requests, 6), draw_far_range(edit rng))
    6 => live.turn_consent(draw_recent(edit rng, requests, 6))
    7 | 8 if interruptions > 0 => live.resize(rng.below(interruptions), 1 + rng.below(15))
    9 | 10 if interruptions > 0 => live.end_interruption(rng.below(interruptions))
    else => {
      start = 40 + rng.below(30)
      live.interrupt(Interruption {
        reason: "a speech",
        start,
        end: start + 1 + rng.below(15),
        scope: draw_scope(edit rng, "maya"),
      })
    }
  }
}

test "whichever route makes room for one of a handful, however far off, that one is served" (
  seed: u32,
) {
  set_time_limit(120s)
  var rng = random.new(seed)
  with_server(() => {
    var live = LiveNight(unit: five_minutes)
    live.put_reporter("maya", draw_tireless_reporter(edit rng))
    live.put_line("line-0", rng.below(3))
    for _ in 0..40 {
      take_far_step(edit live, edit rng)
      asked = copy live.night
      live.catch_up()
      check_rules(asked, live.night, -1, 0)
      for at in 0..asked.entries.size { check_is_served(live.night, at, 0) }
    }
  })
}

test "that holds whichever reporters they want, and when a seventh leaves them" {
  set_time_limit(120s)
  var rng = random.new(each(0..20))
  with_server(() => {
    var live = LiveNight(unit: five_minutes)
    names = ["maya", "omar", "tess"]
    for name in names { live.put_reporter(name, draw_tireless_reporter(edit rng)) }
    live.put_line("line-0", rng.below(3))
    for _ in 0..60 {
      take_far_step(edit live, edit rng, names[rng.below(3)], most: 8)
      asked = copy live.night
      live.catch_up()
      check_rules(asked, live.night, -1, 0)
      check_clusters_are_served(live.night, 0)
    }
  })
}

test "and when a switch makes the room, or needs it" {
  set_time_limit(120s)
  var rng = random.new(each(0..15))
  with_server(() => {
    var live = LiveNight(unit: five_minutes)
    names = ["maya", "omar", "tess"]
    for name in names { live.put_reporter(name, draw_tireless_reporter(edit rng)) }
    for n in 0..=rng.below(2) { live.put_line("line-{n}", rng.below(3)) }
    for _ in 0..60 {
      (requests, reporter) = (live.night.entries.size, names[rng.below(3)])
      if requests > 0 and rng.below(3) == 0 {
        live.set_reporter(draw_recent(edit rng, requests, 8), reporter)
      } else {
        take_far_step(edit live, edit rng, reporter, most: 8)
      }

      asked = copy live.night
      live.catch_up()
      check_rules(asked, live.night, -1, 0)
      check_clusters_are_served(live.night, 0)
    }
  })
}

// Only one request is flexible at a time, since two could give up half a unit each.
test "and when one would take less, so that a far-off change can make it whole" {
  set_time_limit(120s)
  var rng = random.new(each(0..20))
  with_server(() => {
    var live = LiveNight(unit: five_minutes)
    names = ["maya", "maya", "omar"]
    for name in names[1..] { live.put_reporter(name, draw_tireless_reporter(edit rng)) }
    live.put_line("line-0", rng.below(3))
    for _ in 0..60 {
      (requests, seconds) = (live.night.entries.size, 2 + rng.below(11))
      if requests > 0 and rng.below(3) == 0 {
        at = live.night.entries.find_where(
          Entry { shot, .. } => shot.ask.spare_seconds > 0 and not shot.is_canceled
        ) else draw_recent(edit rng, requests, 6)
        live.set_length(at, seconds, rng.below(seconds))
      } else {
        take_far_step(edit live, edit rng, names[rng.below(3)], most: 7)
      }

      asked = copy live.night
      live.catch_up()
      check_rules(asked, live.night, -1, 0)
      check_clusters_are_served(live.night, 0)
    }
  })
}

// The first request is on air for most of the time that the others want, until the desk cuts it.
test "and when the desk cuts a report on air, moves the cut or calls it off" {
  set_time_limit(120s)
  var rng = random.new(each(0..60))
  with_server(() => {
    var live = LiveNight(unit: five_minutes)
    names = ["maya", "omar"]
    for name in names {
      live.put_reporter(name, Reporter { switch_seconds: 0, stretch_seconds: 12, rest_seconds: 0 })
    }

    live.put_line("line-0", rng.below(2))
    range = Range { earliest: 1, latest: 1 + rng.below(2) * rng.below(20) }
    live.ask("long", Ask { reporter: "maya", range, seconds: 12, format: :exclusive })
    live.catch_up()
    live.wait(five_minutes)
    for _ in 0..20 {
      (requests, interruptions) = (live.night.entries.size, live.night.interruptions.size)
      match rng.below(8) {
        0 | 1 => {
          start = if rng.below(2) == 0 { 2 + rng.below(3) } else { 10 + rng.below(3) }
          scope = draw_scope(edit rng, "maya")
          live.interrupt(Interruption { reason: "a result", start, end: start + 1, scope })
        }
        2 if interruptions > 0 => live.end_interruption(rng.below(interruptions))
        _ if live.night.entries.count(entry => not entry.shot.is_canceled) == 6 =>
          live.cancel(draw_recent(edit rng, requests, 5))
        else => {
          latest = 11 + rng.below(5)
          live.ask("s{rng.below(8)}", Ask {
            reporter: names[rng.below(2)],
            range: Range { earliest: latest - rng.below(2) * rng.below(8), latest },
            seconds: 1 + rng.below(2),
            format: if rng.below(2) == 0 { :exclusive } else { :shared },
          })
        }
      }

      live.catch_up()

      // The model gives 30 units of notice, and here the next unit is soon enough.
      check_clusters_are_served(live.night, live.now() + 1 - 30)
    }
  })
}

fn take_step_among_many(edit live: LiveNight, edit rng: random.Rng) {
  open = live.night.entries.count(entry => not entry.shot.is_canceled)
  (requests, interruptions) = (live.night.entries.size, live.night.interruptions.size)
  earliest = 40 + rng.below(40)
  range = Range { earliest, latest: earliest + rng.below(2) * rng.below(10) }
  if open < 6 + rng.below(10) {
    return live.ask("s{rng.below(8)}", Ask {
      reporter: "maya",
      range,
      seconds: if rng.below(3) == 0 { 1 + rng.below(8) } else { 3 },
      format: if rng.below(2) == 0 { :exclusive } else { :shared },
    })
  }

  match rng.below(8) {
    0 | 1 => live.set_range(draw_recent(edit rng, requests, 14), range)
    2 => live.interrupt(Interruption {
      reason: "a result",
      start: earliest,
      end: earliest + 1,
      scope: :everyone,
    })
    3 if interruptions > 0 => live.end_interruption(rng.below(interruptions))
    else => live.cancel(draw_recent(edit rng, requests, 14))
  }
}

test "so is each handful of a long night, when it's the reporter's rest that was in the way" (
  seed: u32,
) {
  set_time_limit(120s)
  var rng = random.new(seed)
  with_server(() => {
    var live = LiveNight(unit: five_minutes)
    live.put_reporter("maya", Reporter {
      switch_seconds: rng.below(2),
      stretch_seconds: 8 + rng.below(16),
      rest_seconds: 2 + rng.below(5),
    })

    live.put_line("line-0", rng.below(2))
    for _ in 0..50 {
      before = copy live.night
      take_step_among_many(edit live, edit rng)
      asked = copy live.night
      live.catch_up()
      check_rules(asked, live.night, -1, 0)
      check_handfuls_are_served(before, live.night, 0)
    }
  })
}

// Every unit has a report, and a new request wants the first of a few that are drawn. The report in
// each of those could move to the next, so canceling the last makes room. No other can move.
test "a handful is served by a chain of moves, wherever its cues are in a full night" (seed: u32) {
  set_time_limit(120s)
  var rng = random.new(seed), units = List.filled_by(24, n => Size(n))
  rng.shuffle(edit units)
  chain = units.first_items(3 + rng.below(4))
  with_server(() => {
    var live = LiveNight(unit: five_minutes)
    live.put_reporter("maya", Reporter { switch_seconds: 0, rest_seconds: 0, stretch_seconds: 1 })
    live.put_line("line-0", 0)
    for unit in units.sorted() + [chain[0]] {
      range = Range { earliest: 40 + unit, latest: 40 + unit }
      live.ask("s{rng.below(8)}", Ask { reporter: "maya", range, seconds: 1, format: :exclusive })
    }

    // Each range takes in the new request's unit, so that they compete.
    for n in 1..chain.size {
      reached = [chain[0], chain[n - 1], chain[n]].sorted()
      live.set_range(chain[n - 1], Range { earliest: 40 + reached[0], latest: 40 + reached[2] })
    }

    live.cancel(chain[chain.size - 1])
    live.catch_up()
    expect live.night.entries.all(entry => entry.shot.is_canceled or entry.shot.cue is not none)
  })
}
