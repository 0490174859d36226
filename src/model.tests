// A slow model of the spec's rules. It calls none of the planner's code or the safety check's.
import ./interruption { Interruption }
import ./night { Entry, Night }
import ./shot { Ask, Cue, Range, Shot }

pub data Appearance { station: Text, reporter: Text, cue: Cue }

// Leaves out the cue of the entry at `except`.
pub fn appearances(night: Night, except: Int = -1) -> List<Appearance> {
  var found = List<Appearance>()
  for at, Entry { station, shot, .. } in night.entries {
    for cue in shot.cuts {
      found.push(Appearance { station, reporter: shot.reporter_of(cue), cue })
    }

    if at != except and shot.cue is some(cue) {
      found.push(Appearance { station, reporter: shot.ask.reporter, cue })
    }
  }

  found
}

pub fn is_within(a: Cue, b: Cue, gap: Int) -> Bool {
  a.start < b.end + gap and b.start < a.end + gap
}

pub fn is_interrupted_in_model(night: Night, new: Appearance) -> Bool {
  night.interruptions.any(Interruption { start, end, scope, .. } => {
    (reporters, lines) = match scope {
      :everyone => (night.reporters.keys(), night.lines.keys())
      :only(some_reporters, some_lines) => (some_reporters, some_lines)
    }

    var until = 0
    if reporters.has(new.reporter) { until = end + night.reporter(new.reporter).switch_seconds }
    if lines.has(new.cue.line) {
      until = max(until, end + night.line(new.cue.line).switch_seconds)
    }

    start < new.cue.end and new.cue.start < until
  })
}

pub fn can_add(night: Night, others: [Appearance], new: Appearance) -> Bool {
  reporter = night.reporter(new.reporter)
  for other in others {
    if other.station == new.station and is_within(other.cue, new.cue, 0) { return false }
    if other.reporter == new.reporter and other.cue == new.cue and new.cue.is_shared { continue }
    if other.reporter == new.reporter and is_within(other.cue, new.cue, reporter.switch_seconds) {
      return false
    }

    if other.cue.line == new.cue.line
        and is_within(other.cue, new.cue, night.line(new.cue.line).switch_seconds) {
      return false
    }
  }

  // Grows the new report into the whole stretch that it's part of.
  var stretch = copy new.cue
  loop {
    next = others.first_where(other => {
      other.reporter == new.reporter
        and is_within(other.cue, stretch, reporter.rest_seconds)
        and (other.cue.start < stretch.start or stretch.end < other.cue.end)
    }) else break

    stretch = Cue {
      ..stretch,
      start: min(stretch.start, next.cue.start),
      end: max(stretch.end, next.cue.end),
    }
  }

  stretch.end - stretch.start <= reporter.stretch_seconds
    and not is_interrupted_in_model(night, new)
}

pub fn keeps_the_rules(night: Night) -> Bool {
  all = appearances(night)
  every at in 0..all.size { can_add(night, all[..at] + all[at + 1..], all[at]) }
}

pub fn minimum(shot: Shot) -> Int { shot.ask.seconds - shot.ask.spare_seconds }

// Returns a shot that asks for the same, and has this cue and these cuts. A cut that's new, or has
// moved, serves it if that's at least its minimum, unless a longer run of it didn't.
pub fn shot_with(asked: Shot, cue: Cue?, cuts: [Cue]) -> Shot {
  is_served = if cuts == asked.cuts[..] {
    asked.is_served
  } else {
    cuts.any(cut => {
      was_longer = asked.cuts.any(was => was.start == cut.start and was.end > cut.end)
      not asked.cuts.has(cut)
        and cut.end - cut.start >= minimum(asked)
        and (asked.is_served or not was_longer)
    })
  }

  // Only giving way adds a cut, which may have had another range, length, reporter or consent.
  var shot = Shot(Ask { ..asked.ask, range: Range { earliest: 0, latest: 1 << 30 } })
  shot.set_consent(true)
  for cut in cuts {
    (whole, reporter) = if asked.cue is some(own) and own.start == cut.start {
      (own, asked.ask.reporter[..])
    } else {
      (asked.as_booked(cut), asked.reporter_of(cut))
    }

    shot.set_reporter(reporter)
    shot.set_length(whole.end - whole.start, 0)
    shot.book(whole)
    _ = shot.give_way(cut.end, cut.start, each => each == whole)
  }

  shot.set_reporter(asked.ask.reporter)
  shot.set_length(asked.ask.seconds, asked.ask.spare_seconds)
  if is_served {
    for cut in cuts { shot.run_on(cut, cut) }
  }

  expect shot.is_served == is_served and not (is_served and cue is not none)
  shot.set_range(asked.ask.range)
  shot.set_consent(asked.has_consented)
  if asked.is_canceled { shot.cancel() }
  if cue is some(given) { shot.book(given) }
  shot
}

// A canceled request has a report to come only if the clock has been put back.
pub fn is_on_air(shot: Shot, now: Int) -> Bool {
  not shot.is_canceled
    and (shot.cuts.any(cut => cut.start <= now < cut.end)
      or (shot.cue is some(cue) and cue.start <= now < cue.end))
}

pub fn is_willing(shot: Shot) -> Bool { shot.ask.format is :shared or shot.has_consented }

// Whether these entries could have one report of this length at some start that `is_wanted`, with
// every other cue where it is.
fn has_free_time(
  night: Night,
  members: [Size],
  seconds: Int,
  now: Int,
  is_wanted: fn(Int) -> Bool,
) -> Bool {
  asks = members.map(at => night.entries[at].shot.ask)
  if asks.any(ask => ask.seconds < seconds) { return false }

  var rest = copy night
  for at in members { rest.entries[at].shot.cancel() }
  others = appearances(rest)
  for start in max(asks[0].range.earliest, now + 30)..=asks[0].range.latest {
    if not (is_wanted(start) and asks.all(ask => ask.range.has(start))) { continue }

    for line, _ in night.lines {
      cue = Cue { line, start, end: start + seconds, is_shared: false }
      if members.all(at => {
        can_add(night, others, Appearance {
          station: night.entries[at].station,
          reporter: asks[0].reporter,
          cue,
        })
      }) {
        return true
      }
    }
  }

  false
}

fn has_time_alone(night: Night, at: Size, seconds: Int, now: Int) -> Bool {
  has_free_time(night, [at], seconds, now, _ => true)
}

// Returns the entries that are in the same report as this one.
fn report_of(night: Night, at: Size) -> List<Size> {
  List
    .filled_by(night.entries.size, n => Size(n))
    .filter(n => night.entries[n].shot.cue == night.entries[at].shot.cue)
}

// Whether it could have at least `least` in another's report, as that stands or if it
// `may_end_sooner`.
fn could_join(night: Night, at: Size, least: Int, now: Int, may_end_sooner: Bool) -> Bool {
  Entry { station, shot, .. } = night.entries[at]
  is_willing(shot) and any n in 0..night.entries.size {
    host = night.entries[n].shot
    host.cue is some(cue)
      and is_willing(host)
      and host.ask.reporter == shot.ask.reporter
      and max(shot.ask.range.earliest, now + 30) <= cue.start <= shot.ask.range.latest
      and any seconds in least..=min(shot.ask.seconds, cue.end - cue.start) {
        shorter = Cue { ..cue, end: cue.start + seconds }
        (may_end_sooner or shorter == cue)
          and report_of(night, n).all(member => minimum(night.entries[member].shot) <= seconds)
          and not appearances(night)
            .any(own => own.station == station and is_within(own.cue, shorter, 0))
      }
  }
}

// For a cue that isn't firm. One that has grown, and was `told` alone, has moved only if it had to.
fn check_is_not_short_for_nothing(night: Night, at: Size, told: Cue?, cue: Cue, now: Int) {
  seconds = cue.end - cue.start
  if told is some(was)
      and not (was.is_shared or cue.is_shared)
      and was.start != cue.start
      and was.end - was.start < seconds {
    expect not has_free_time(night, [at], seconds, now, start => start == was.start)
  }

  if seconds == night.entries[at].shot.ask.seconds { return }

  expect not has_time_alone(night, at, seconds + 1, now)
  expect not has_free_time(night, report_of(night, at), seconds + 1, now, _ => true)
  expect not could_join(night, at, seconds + 1, now, may_end_sooner: false)
}

// Returns the cue that the entry had, unless it has just been displaced. A firm one that's still to
// start keeps as many of its first seconds as are free, if they're its minimum.
fn promised_cue(before: Night, night: Night, at: Size, now: Int) -> Cue? {
  Entry { station, shot, .. } = try before.entries.get(at)
  had = try shot.cue
  least = if now < had.start < now + 30 { minimum(shot) } else { had.end - had.start }
  for end in reverse had.start + least..=had.end {
    appearance = Appearance { station, reporter: shot.ask.reporter, cue: Cue { ..had, end } }
    if not is_interrupted_in_model(night, appearance) { return appearance.cue }
  }

  none
}

pub fn asks_for_the_same(a: Shot, b: Shot) -> Bool {
  Ask { ..a.ask, format: b.ask.format } == b.ask and is_willing(a) == is_willing(b)
}

// For two with the same range.
fn is_ahead(a: Entry, b: Entry) -> Bool {
  if a.shot.was_displaced == b.shot.was_displaced { a.id < b.id } else { a.shot.was_displaced }
}

// Nobody who had no cue when the night was `asked` for has one that a station ahead of it is
// waiting for, and could take.
pub fn check_nobody_jumps_the_queue(asked: Night, night: Night) {
  for at, booked in night.entries {
    cue = booked.shot.cue else continue
    if asked.entries[at].shot.cue is not none { continue }

    others = appearances(night, except: at)
    for waiting in night.entries {
      if not (waiting.shot.is_unbooked() and asks_for_the_same(waiting.shot, booked.shot)) {
        continue
      }

      expect not is_ahead(waiting, booked)
        or others.any(own => own.station == waiting.station and is_within(own.cue, cue, 0))
    }
  }
}

// `changed` is the entry that its own station has just changed, or -1.
pub fn check_rules(before: Night, night: Night, changed: Int, now: Int) {
  is_anyone_newly_booked = any at in 0..night.entries.size {
    night.entries[at].shot.cue is not none
      and (at == changed or promised_cue(before, night, at, now) is none)
  }

  for at, Entry { station, shot, .. } in night.entries {
    reporter = shot.ask.reporter
    told = if at == changed { none } else { promised_cue(before, night, at, now) }
    if told is some(promised) {
      expect shot.cue is some(cue)
        and (promised.start >= now + 30
          or (cue.start, cue.end, cue.line) == (promised.start, promised.end, promised.line))
        and (is_anyone_newly_booked or cue.end - cue.start >= promised.end - promised.start)
    }

    cue = shot.cue else {
      expect shot.is_canceled
        or shot.is_served
        or not (has_time_alone(night, at, minimum(shot), now)
          or could_join(night, at, minimum(shot), now, may_end_sooner: true))
      continue
    }

    others = appearances(night, except: at)
    expect shot.ask.range.earliest <= cue.start <= shot.ask.range.latest
    expect minimum(shot) <= cue.end - cue.start <= shot.ask.seconds
    expect can_add(night, others, Appearance { station, reporter, cue })
    expect cue.start >= now + 30 or before.entries.get(at)?.shot.cue?.start == cue.start

    has_company = others.any(other => other.reporter == reporter and other.cue.start == cue.start)
    expect has_company == cue.is_shared
    if has_company {
      expect is_willing(shot)
      expect cue.start < now + 30 or not has_time_alone(night, at, cue.end - cue.start, now)
    }

    if cue.start >= now + 30 { check_is_not_short_for_nothing(night, at, told, cue, now) }
  }
}
