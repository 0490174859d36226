// A slow model of the spec's rules. It calls none of the planner's code or the safety check's.
import ./interruption { Interruption }
import ./night { Entry, Night }
import ./shot { Ask, Cue, Range, Shot }

pub data Appearance { station: Text, reporter: Text, cue: Cue }

// Leaves out the cue of the entry at `except`.
pub fn appearances(night: Night, except: Int = -1) -> List<Appearance> {
  var found = List<Appearance>()
  for at, Entry { station, shot, .. } in night.entries {
    for cue in shot.cuts {
      found.push(Appearance { station, reporter: shot.ask.reporter, cue })
    }

    if at != except and shot.cue is some(cue) {
      found.push(Appearance { station, reporter: shot.ask.reporter, cue })
    }
  }

  found
}

pub fn is_within(a: Cue, b: Cue, gap: Int) -> Bool {
  a.start < b.end + gap and b.start < a.end + gap
}

pub fn is_interrupted_in_model(night: Night, new: Appearance) -> Bool {
  night.interruptions.any(Interruption { start, end, scope, .. } => {
    (reporters, lines) = match scope {
      :everyone => (night.reporters.keys(), night.lines.keys())
      :only(some_reporters, some_lines) => (some_reporters, some_lines)
    }

    var until = 0
    if reporters.has(new.reporter) { until = end + night.reporter(new.reporter).switch_seconds }
    if lines.has(new.cue.line) {
      until = max(until, end + night.line(new.cue.line).switch_seconds)
    }

    start < new.cue.end and new.cue.start < until
  })
}

pub fn can_add(night: Night, others: [Appearance], new: Appearance) -> Bool {
  reporter = night.reporter(new.reporter)
  for other in others {
    if other.station == new.station and is_within(other.cue, new.cue, 0) { return false }
    if other.reporter == new.reporter and other.cue == new.cue and new.cue.is_shared { continue }
    if other.reporter == new.reporter and is_within(other.cue, new.cue, reporter.switch_seconds) {
      return false
    }

    if other.cue.line == new.cue.line
        and is_within(other.cue, new.cue, night.line(new.cue.line).switch_seconds) {
      return false
    }
  }

  // Grows the new report into the whole stretch that it's part of.
  var stretch = copy new.cue
  loop {
    next = others.first_where(other => {
      other.reporter == new.reporter
        and is_within(other.cue, stretch, reporter.rest_seconds)
        and (other.cue.start < stretch.start or stretch.end < other.cue.end)
    }) else break

    stretch = Cue {
      ..stretch,
      start: min(stretch.start, next.cue.start),
      end: max(stretch.end, next.cue.end),
    }
  }

  stretch.end - stretch.start <= reporter.stretch_seconds
    and not is_interrupted_in_model(night, new)
}

pub fn keeps_the_rules(night: Night) -> Bool {
  all = appearances(night)
  every at in 0..all.size { can_add(night, all[..at] + all[at + 1..], all[at]) }
}

// Returns a shot that asks for the same, and has this cue and these cuts.
pub fn shot_with(asked: Shot, cue: Cue?, cuts: [Cue]) -> Shot {
  // Only giving way adds a cut, which may have had another range or consent.
  var shot = Shot(Ask { ..asked.ask, range: Range { earliest: 0, latest: 1 << 30 } })
  shot.set_consent(true)
  for cut in cuts {
    whole = Cue { ..cut, end: cut.start + asked.ask.seconds }
    shot.book(whole)
    _ = shot.give_way(cut.end, cut.start, each => each == whole)
  }

  shot.set_range(asked.ask.range)
  shot.set_consent(asked.has_consented)
  if asked.is_canceled { shot.cancel() }
  if cue is some(given) { shot.book(given) }
  shot
}

// A canceled request has a report to come only if the clock has been put back.
pub fn is_on_air(shot: Shot, now: Int) -> Bool {
  not shot.is_canceled
    and (shot.cuts.any(cut => cut.start <= now < cut.end)
      or (shot.cue is some(cue) and cue.start <= now < cue.end))
}

pub fn is_willing(shot: Shot) -> Bool { shot.ask.format is :shared or shot.has_consented }

fn has_time_alone(night: Night, at: Size, now: Int) -> Bool {
  Entry { station, shot, .. } = night.entries[at]
  others = appearances(night, except: at)
  for start in max(shot.ask.range.earliest, now + 30)..=shot.ask.range.latest {
    for line, _ in night.lines {
      cue = Cue { line, start, end: start + shot.ask.seconds, is_shared: false }
      if can_add(night, others, Appearance { station, reporter: shot.ask.reporter, cue }) {
        return true
      }
    }
  }

  false
}

fn could_join(night: Night, at: Size, now: Int) -> Bool {
  Entry { station, shot, .. } = night.entries[at]
  is_willing(shot) and night.entries.any(host => {
    cue = host.shot.cue else return false
    is_willing(host.shot)
      and host.shot.ask.reporter == shot.ask.reporter
      and host.shot.ask.seconds == shot.ask.seconds
      and max(shot.ask.range.earliest, now + 30) <= cue.start <= shot.ask.range.latest
      and not appearances(night).any(own => own.station == station and is_within(own.cue, cue, 0))
  })
}

// `changed` is the entry that its own station has just changed, or -1.
pub fn check_rules(before: Night, night: Night, changed: Int, now: Int) {
  for at, Entry { station, shot, .. } in night.entries {
    reporter = shot.ask.reporter
    if at != changed
        and before.entries[at].shot.cue is some(promised)
        and not is_interrupted_in_model(night, Appearance { station, reporter, cue: promised }) {
      expect shot.cue is some(cue)
        and (promised.start >= now + 30 or (cue.start, cue.line) == (promised.start, promised.line))
    }

    cue = shot.cue else {
      expect shot.is_canceled or not (has_time_alone(night, at, now) or could_join(night, at, now))
      continue
    }

    others = appearances(night, except: at)
    expect shot.ask.range.earliest <= cue.start <= shot.ask.range.latest
    expect cue.end == cue.start + shot.ask.seconds
    expect can_add(night, others, Appearance { station, reporter, cue })
    expect cue.start >= now + 30 or before.entries.get(at)?.shot.cue?.start == cue.start

    has_company = others.any(other => other.reporter == reporter and other.cue.start == cue.start)
    expect has_company == cue.is_shared
    if has_company {
      expect is_willing(shot)
      expect cue.start < now + 30 or not has_time_alone(night, at, now)
    }
  }
}
