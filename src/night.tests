// Plays random nights, and compares the planner's work with a slow model of the spec. The model
// tries each second in turn, and calls none of the planner's code or the safety check's.
import random
import ./interruption { Scope }
import ./model { check_nobody_jumps_the_queue, check_rules }
import ./nights { night_with_lines }
import ./planner
import ./shot { Ask, Range }

fn draw_range(edit rng: random.Rng, now: Int) -> Range {
  earliest = now + 20 + rng.below(100)
  Range { earliest, latest: earliest + 10 + rng.below(50) }
}

fn set_any_length(edit shot: Shot, edit rng: random.Rng) {
  seconds = 10 + rng.below(30)
  shot.set_length(seconds, rng.below(seconds))
}

// Takes a random step as the routes would, and returns the entry that it changed, or -1.
fn take_step(edit night: Night, edit rng: random.Rng, now: Int, is_flexible: Bool) -> Int {
  reporter = if rng.below(3) == 0 { "omar" } else { "maya" }
  kind = rng.below(12)
  if kind == 0 {
    start = now + rng.below(2) * rng.below(60)
    scope: Scope = match rng.below(3) {
      0 => :everyone
      1 => :only([reporter], [])
      else => :only([], ["line-0"])
    }

    interruption = Interruption { reason: "a result", start, end: start + 1 + rng.below(40), scope }
    night.interruptions.push(interruption)
    _ = night.displace(interruption, now)
    return -1
  }

  if kind > 4 or night.entries.is_empty() {
    var shot = Shot(Ask {
      reporter,
      range: draw_range(edit rng, now),
      seconds: if rng.below(4) == 0 { 25 } else { 15 },
      format: if rng.below(3) == 0 { :exclusive } else { :shared },
    })

    if is_flexible { set_any_length(edit shot, edit rng) }
    night.entries.push(Entry {
      station: "s{rng.below(6)}",
      id: night.entries.size.zero_pad(3),
      shot,
    })

    return night.entries.size - 1
  }

  at = night.entries.size - 1 - rng.below(min(night.entries.size, 10))
  edit shot = night.entries[at].shot
  if shot.status(now) is :on_air | :aired | :canceled { return -1 }
  match kind {
    1 => shot.cancel()
    2 => shot.set_range(draw_range(edit rng, now))
    3 if is_flexible => if (shot.cue?.start else now + 30) >= now + 30 {
      set_any_length(edit shot, edit rng)
    }
    else => shot.set_consent(not shot.has_consented)
  }

  at
}

fn play(seed: u32, is_flexible: Bool) {
  var rng = random.new(seed), night = Night { reporters: Map(), lines: Map() }, now = 0
  for name in ["maya", "omar"] {
    night.reporters[name] = Reporter {
      switch_seconds: rng.below(6),
      stretch_seconds: 25 + rng.below(80),
      rest_seconds: rng.below(25),
    }
  }

  for n in 0..=rng.below(2) {
    night.lines["line-{n}"] = Line { switch_seconds: rng.below(8) }
  }

  for _ in 0..40 {
    now += rng.below(2) * rng.below(25)
    before = copy night
    changed = take_step(edit night, edit rng, now, is_flexible)
    is_searched = rng.below(4) > 0
    planner.replan(edit night, now, _ => is_searched)
    expect night.is_safe()
    check_rules(before, night, changed, now)
  }
}

test "on any night the rules hold, and nobody waits or shares while there's free time for them" (
  seed: u32,
) {
  set_time_limit(120s)
  play(seed, is_flexible: false)
}

test "nor is anyone short while there's free time for more, or a longer report to join" (
  seed: u32,
) {
  set_time_limit(120s)
  play(seed, is_flexible: true)
}

// Half of the requests are the same as an earlier one, and most calls search only for their own.
test "in a crowd, nobody is booked for just what a station ahead of it waits for, and could take" {
  set_time_limit(120s)
  var rng = random.new(each(0..10))
  for _ in 0..20 {
    var night = night_with_lines(1 + rng.below(2))
    for _ in 0..50 {
      before = copy night
      changed = if night.entries.is_empty() or rng.below(2) == 0 {
        take_step(edit night, edit rng, 0, is_flexible: rng.below(2) == 0)
      } else {
        shot = Shot(night.entries[rng.below(night.entries.size)].shot.ask)
        id = night.entries.size.zero_pad(3)
        night.entries.push(Entry { station: "s{rng.below(6)}", id, shot })
        night.entries.size - 1
      }

      asked = copy night
      is_searched = rng.below(8)
      planner.replan(edit night, 0, entry => match is_searched {
        0 => true
        1 | 2 => false
        else => entry.id == changed.zero_pad(3)
      })

      expect night.is_safe()
      check_rules(before, night, changed, 0)
      check_nobody_jumps_the_queue(asked, night)
    }
  }
}
