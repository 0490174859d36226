// Helpers for the tests that plan a night without a server. Their times are small numbers.
import ./interruption { Interruption, Scope }
import ./night { Entry, Night }
import ./planner
import ./resources { Line, Reporter }
import ./shot { Ask, Format, Range, Shot }

// Maya and Omar need 10 seconds to switch, and each line needs 5.
pub fn night_with_lines(count: Int) -> Night {
  reporter = Reporter { switch_seconds: 10 }
  var night = Night {
    reporters: Map.of_pairs([("maya", reporter), ("omar", reporter)]),
    lines: Map(),
  }

  for n in 1..=count { night.lines["line-{n}"] = Line { switch_seconds: 5 } }
  night
}

// Adds a request, and plans the night again.
pub fn ask(
  edit night: Night,
  station: Str,
  earliest: Int,
  latest: Int,
  format: Format = :exclusive,
  reporter: Str = "maya",
  seconds: Int = 60,
  now: Int = 0,
  spare: Size = 0,
) {
  range = Range { earliest, latest }
  shot = Shot(Ask { reporter, range, seconds, format, spare_seconds: spare })
  id = night.entries.size.zero_pad(6)
  night.entries.push(Entry { station, id, shot })
  planner.replan(edit night, now, entry => entry.id == id)
  expect night.is_safe()
}

// Returns each request's start, with * if it's shared, or - if it has no cue.
pub fn starts(night: Night) -> Text {
  night.entries
    .map(entry => match entry.shot.cue {
      none => "-"
      some(cue) => if cue.is_shared { "{cue.start}*" } else { "{cue.start}" }
    })
    .join(" ")
}

// The same, with each cue's length after its start.
pub fn cues(night: Night) -> Text {
  night.entries
    .map(entry => match entry.shot.cue {
      none => "-"
      some(cue) => "{cue.start}+{cue.seconds()}{if cue.is_shared { "*" } else { "" }}"
    })
    .join(" ")
}

// Cancels the request that was added at this position, and plans the night again.
pub fn cancel(edit night: Night, at: Size, now: Int = 0) {
  night.entries[at].shot.cancel()
  planner.replan(edit night, now, _ => true)
  expect night.is_safe()
}

pub fn interrupt(
  edit night: Night,
  start: Int,
  end: Int,
  take scope: Scope = :everyone,
  now: Int = 0,
) {
  interruption = Interruption { reason: "a result", start, end, scope }
  night.interruptions.push(interruption)
  _ = night.displace(interruption, now)
  planner.replan(edit night, now, _ => true)
  expect night.is_safe()
}
