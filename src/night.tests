// Plays random nights, and compares the planner's work with a slow model of the spec. The model
// tries each second in turn, and calls none of the planner's code or the safety check's.
import random
import ./interruption { Scope }
import ./model { Appearance, appearances, can_add, is_interrupted_in_model, is_willing, is_within }
import ./planner
import ./shot { Ask, Range }

fn has_time_alone(night: Night, at: Size, now: Int) -> Bool {
  Entry { station, shot, .. } = night.entries[at]
  others = appearances(night, except: at)
  for start in max(shot.ask.range.earliest, now + 30)..=shot.ask.range.latest {
    for line, _ in night.lines {
      cue = Cue { line, start, end: start + shot.ask.seconds, is_shared: false }
      if can_add(night, others, Appearance { station, reporter: shot.ask.reporter, cue }) {
        return true
      }
    }
  }

  false
}

fn could_join(night: Night, at: Size, now: Int) -> Bool {
  Entry { station, shot, .. } = night.entries[at]
  is_willing(shot) and night.entries.any(host => {
    cue = host.shot.cue else return false
    is_willing(host.shot)
      and host.shot.ask.reporter == shot.ask.reporter
      and host.shot.ask.seconds == shot.ask.seconds
      and max(shot.ask.range.earliest, now + 30) <= cue.start <= shot.ask.range.latest
      and not appearances(night).any(own => own.station == station and is_within(own.cue, cue, 0))
  })
}

// `changed` is the entry that its own station has just changed, or -1.
fn check_rules(before: Night, night: Night, changed: Int, now: Int) {
  expect night.is_safe()
  for at, Entry { station, shot, .. } in night.entries {
    reporter = shot.ask.reporter
    if at != changed
        and before.entries[at].shot.cue is some(promised)
        and not is_interrupted_in_model(night, Appearance { station, reporter, cue: promised }) {
      expect shot.cue is some(cue)
        and (promised.start >= now + 30 or (cue.start, cue.line) == (promised.start, promised.line))
    }

    cue = shot.cue else {
      expect shot.is_canceled or not (has_time_alone(night, at, now) or could_join(night, at, now))
      continue
    }

    others = appearances(night, except: at)
    expect shot.ask.range.earliest <= cue.start <= shot.ask.range.latest
    expect cue.end == cue.start + shot.ask.seconds
    expect can_add(night, others, Appearance { station, reporter, cue })
    expect cue.start >= now + 30 or before.entries.get(at)?.shot.cue?.start == cue.start

    has_company = others.any(other => other.reporter == reporter and other.cue.start == cue.start)
    expect has_company == cue.is_shared
    if has_company {
      expect is_willing(shot)
      expect cue.start < now + 30 or not has_time_alone(night, at, now)
    }
  }
}

fn draw_range(edit rng: random.Rng, now: Int) -> Range {
  earliest = now + 20 + rng.below(100)
  Range { earliest, latest: earliest + 10 + rng.below(50) }
}

// Takes a random step as the routes would, and returns the entry that it changed, or -1.
fn take_step(edit night: Night, edit rng: random.Rng, now: Int) -> Int {
  reporter = if rng.below(3) == 0 { "omar" } else { "maya" }
  kind = rng.below(12)
  if kind == 0 {
    start = now + rng.below(2) * rng.below(60)
    scope: Scope = match rng.below(3) {
      0 => :everyone
      1 => :only([reporter], [])
      else => :only([], ["line-0"])
    }

    interruption = Interruption { reason: "a result", start, end: start + 1 + rng.below(40), scope }
    night.interruptions.push(interruption)
    _ = night.displace(interruption, now)
    return -1
  }

  if kind > 4 or night.entries.is_empty() {
    shot = Shot(Ask {
      reporter,
      range: draw_range(edit rng, now),
      seconds: if rng.below(4) == 0 { 25 } else { 15 },
      format: if rng.below(3) == 0 { :exclusive } else { :shared },
    })

    night.entries.push(Entry {
      station: "s{rng.below(6)}",
      id: night.entries.size.zero_pad(3),
      shot,
    })

    return night.entries.size - 1
  }

  at = night.entries.size - 1 - rng.below(min(night.entries.size, 10))
  edit shot = night.entries[at].shot
  if shot.status(now) is :on_air | :aired | :canceled { return -1 }
  match kind {
    1 => shot.cancel()
    2 => shot.set_range(draw_range(edit rng, now))
    else => shot.set_consent(not shot.has_consented)
  }

  at
}

test "on any night the rules hold, and nobody waits or shares while there's free time for them" (
  seed: u32,
) {
  set_time_limit(120s)
  var rng = random.new(seed), night = Night { reporters: Map(), lines: Map() }, now = 0
  for name in ["maya", "omar"] {
    night.reporters[name] = Reporter {
      switch_seconds: rng.below(6),
      stretch_seconds: 25 + rng.below(80),
      rest_seconds: rng.below(25),
    }
  }

  for n in 0..=rng.below(2) {
    night.lines["line-{n}"] = Line { switch_seconds: rng.below(8) }
  }

  for _ in 0..40 {
    now += rng.below(2) * rng.below(25)
    before = copy night
    changed = take_step(edit night, edit rng, now)
    is_searched = rng.below(4) > 0
    planner.replan(edit night, now, _ => is_searched)
    check_rules(before, night, changed, now)
  }
}
