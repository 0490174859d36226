// Everything that the schedule depends on, as one plain value.
import ./interruption { Interruption }
import ./resources { Line, Reporter }
import ./safety { Airing }
import ./shot { Cue, Shot }

pub data Entry { station: Text, id: Text, shot: Shot }

// It has every report that starts from `since` on, and may have just some of the earlier ones.
pub data Night {
  since: Int = 0,
  reporters: Map<Text, Reporter>,
  lines: Map<Text, Line>,
  interruptions: List<Interruption> = [],
  entries: List<Entry> = [],
}

pub fn Night.reporter(self, name: Str) -> Reporter {
  @reporters.get(name) else panic("a request names a reporter who was never added")
}

pub fn Night.line(self, name: Str) -> Line {
  @lines.get(name) else panic("a cue names a line that was never added")
}

pub fn Night.count_requests(self, station: Str) -> Size {
  @entries.count(entry => entry.station == station)
}

fn Night.airing(self, entry: Entry, take cue: Cue) -> Airing {
  Airing {
    station: entry.station,
    reporter: entry.shot.ask.reporter,
    reporter_switch: @reporter(entry.shot.ask.reporter).switch_seconds,
    line_switch: @line(cue.line).switch_seconds,
    cue,
  }
}

// Leaves out the earlier reports, since the desk may have changed the times that they had to allow.
fn Night.airings(self) -> List<Airing> {
  var found = List<Airing>()
  for entry in @entries {
    for cue in entry.shot.times_on_air() {
      if cue.start >= @since { found.push(@airing(entry, cue)) }
    }
  }

  found
}

pub fn Night.is_interrupted(self, entry: Entry, cue: Cue) -> Bool {
  airing = @airing(entry, cue)
  @interruptions.any(interruption => safety.runs_into(airing, interruption))
}

// Takes away the cues that are in the way of this interruption, and returns where their entries
// are.
pub fn Night.displace(edit self, interruption: Interruption, now: Int) -> List<Size> {
  var displaced = List<Size>()
  for at in 0..@entries.size {
    var shot = copy @entries[at].shot
    has_lost_cue = shot.give_way(
      interruption.start,
      now,
      cue => safety.runs_into(@airing(@entries[at], cue), interruption),
    )
    if has_lost_cue { displaced.push(at) }
    @entries[at].shot = shot
  }

  displaced
}

pub fn Night.is_safe(self) -> Bool {
  var airings = @airings()
  airings.sort_by(airing => airing.cue.start)
  for name, reporter in @reporters {
    if not safety.is_rested(airings.filter(airing => airing.reporter == name), reporter) {
      return false
    }
  }

  safety.has_no_clash(airings)
    and airings.all(airing => not @interruptions.any(each => safety.runs_into(airing, each)))
}
