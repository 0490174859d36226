// A slow model of the spec's rules. It calls none of the planner's code or the safety check's.
import ./interruption { Interruption }
import ./night { Entry, Night }
import ./shot { Cue, Shot }

pub data Appearance { station: Text, reporter: Text, cue: Cue }

// Leaves out the cue of the entry at `except`.
pub fn appearances(night: Night, except: Int = -1) -> List<Appearance> {
  var found = List<Appearance>()
  for at, Entry { station, shot, .. } in night.entries {
    for cue in shot.cuts {
      found.push(Appearance { station, reporter: shot.ask.reporter, cue })
    }

    if at != except and shot.cue is some(cue) {
      found.push(Appearance { station, reporter: shot.ask.reporter, cue })
    }
  }

  found
}

pub fn is_within(a: Cue, b: Cue, gap: Int) -> Bool {
  a.start < b.end + gap and b.start < a.end + gap
}

pub fn is_interrupted_in_model(night: Night, new: Appearance) -> Bool {
  night.interruptions.any(Interruption { start, end, scope, .. } => {
    (reporters, lines) = match scope {
      :everyone => (night.reporters.keys(), night.lines.keys())
      :only(some_reporters, some_lines) => (some_reporters, some_lines)
    }

    var until = 0
    if reporters.has(new.reporter) { until = end + night.reporter(new.reporter).switch_seconds }
    if lines.has(new.cue.line) {
      until = max(until, end + night.line(new.cue.line).switch_seconds)
    }

    start < new.cue.end and new.cue.start < until
  })
}

pub fn can_add(night: Night, others: [Appearance], new: Appearance) -> Bool {
  reporter = night.reporter(new.reporter)
  for other in others {
    if other.station == new.station and is_within(other.cue, new.cue, 0) { return false }
    if other.reporter == new.reporter and other.cue == new.cue and new.cue.is_shared { continue }
    if other.reporter == new.reporter and is_within(other.cue, new.cue, reporter.switch_seconds) {
      return false
    }

    if other.cue.line == new.cue.line
        and is_within(other.cue, new.cue, night.line(new.cue.line).switch_seconds) {
      return false
    }
  }

  // Grows the new report into the whole stretch that it's part of.
  var stretch = copy new.cue
  loop {
    next = others.first_where(other => {
      other.reporter == new.reporter
        and is_within(other.cue, stretch, reporter.rest_seconds)
        and (other.cue.start < stretch.start or stretch.end < other.cue.end)
    }) else break

    stretch = Cue {
      ..stretch,
      start: min(stretch.start, next.cue.start),
      end: max(stretch.end, next.cue.end),
    }
  }

  stretch.end - stretch.start <= reporter.stretch_seconds
    and not is_interrupted_in_model(night, new)
}

pub fn is_willing(shot: Shot) -> Bool { shot.ask.format is :shared or shot.has_consented }
