// Everything that the schedule depends on, as one plain value.
import ./interruption { Interruption }
import ./resources { Line, Reporter }
import ./safety { Airing }
import ./shot { Cue, Shot }

pub data Entry { station: Text, id: Text, shot: Shot }

// It has every report that starts from `since` on, and may have just some of the earlier ones.
pub data Night {
  since: Int = 0,
  reporters: Map<Text, Reporter>,
  lines: Map<Text, Line>,
  interruptions: List<Interruption> = [],
  entries: List<Entry> = [],
}

pub fn Night.reporter(self, name: Str) -> Reporter {
  @reporters.get(name) else panic("a request names a reporter who was never added")
}

pub fn Night.line(self, name: Str) -> Line {
  @lines.get(name) else panic("a cue names a line that was never added")
}

pub fn Night.count_requests(self, station: Str) -> Size {
  @entries.count(entry => entry.station == station)
}

pub fn Night.airing(self, entry: Entry, take cue: Cue) -> Airing {
  reporter = entry.shot.reporter_of(cue)
  Airing {
    station: entry.station,
    id: entry.id,
    reporter,
    reporter_switch: @reporter(reporter).switch_seconds,
    line_switch: @line(cue.line).switch_seconds,
    cue,
  }
}

pub spec fn Night.is_airing_of(self, entry: Entry, airing: Airing) -> Bool {
  entry.station == airing.station
    and entry.id == airing.id
    and entry.shot.reporter_of(airing.cue) == airing.reporter
    and entry.shot.airs(airing.cue)
    and airing.cue.start >= @since
    and @reporters.get(airing.reporter)?.switch_seconds == some(airing.reporter_switch)
    and @lines.get(airing.cue.line)?.switch_seconds == some(airing.line_switch)
}

pub spec fn Night.has_airing(self, airing: Airing) -> Bool {
  any entry in @entries { @is_airing_of(entry, airing) }
}

pub spec fn Night.knows_the_names_in(self, entry: Entry) -> Bool {
  every cue: Cue {
    if entry.shot.airs(cue) and cue.start >= @since {
      @reporters.has(entry.shot.reporter_of(cue)) and @lines.has(cue.line)
    }
  }
}

// Leaves out the earlier reports, since the desk may have changed the times that they had to allow.
pub fn Night.airings(self) -> List<Airing> {
  claim safety.is_in_order(result)
  claim every airing: Airing { result.has(airing) == @has_airing(airing) }
  claim every entry in @entries { @knows_the_names_in(entry) }

  var found = List<Airing>()
  for at, entry in @entries {
    // Without this, the proof takes a long search.
    invariant every i in 0..at { @knows_the_names_in(@entries[i]) }
    invariant every airing in found { @has_airing(airing) }
    invariant every airing: Airing {
      every i in 0..at {
        if @is_airing_of(@entries[i], airing) { found.has(airing) }
      }
    }

    cues = entry.shot.times_on_air()
    for done, cue in cues {
      // `airing` panics at a name that it doesn't know.
      invariant every i in 0..done {
        if cues[i].start >= @since {
          @reporters.has(entry.shot.reporter_of(cues[i])) and @lines.has(cues[i].line)
        }
      }

      invariant every airing in found { @has_airing(airing) }
      invariant every airing: Airing {
        every i in 0..at {
          if @is_airing_of(@entries[i], airing) { found.has(airing) }
        }
      }

      invariant every airing: Airing {
        every i in 0..done {
          if @is_airing_of(entry, airing) and airing.cue == cues[i] { found.has(airing) }
        }
      }

      if cue.start >= @since { found.push(@airing(entry, cue)) }
    }
  }

  found.sort_by(airing => airing.cue.start)
  found
}

pub fn Night.is_interrupted_by(
  self,
  interruptions: [Interruption],
  entry: Entry,
  cue: Cue,
) -> Bool {
  airing = @airing(entry, cue)
  interruptions.any(interruption => safety.runs_into(airing, interruption))
}

// Takes away the cues that are in the way of this interruption, or their ends, and returns where
// their entries are.
pub fn Night.displace(edit self, interruption: Interruption, now: Int) -> List<Size> {
  var displaced = List<Size>()
  for at in 0..@entries.size {
    var shot = copy @entries[at].shot
    has_lost_cue = shot.give_way(
      interruption.start,
      now,
      cue => safety.runs_into(@airing(@entries[at], cue), interruption),
    )
    if has_lost_cue { displaced.push(at) }
    @entries[at].shot = shot
  }

  displaced
}

pub fn Night.is_safe(self) -> Bool {
  claim every entry in @entries { @knows_the_names_in(entry) }
  claim if result {
    every a: Airing {
      every b: Airing {
        if @has_airing(a) and @has_airing(b) and a != b and a.cue.start <= b.cue.start {
          safety.can_follow(a, b)
        }
      }
    }
  }

  claim if result {
    every a: Airing {
      every interruption in @interruptions {
        every second: Int {
          if @has_airing(a) and safety.is_on_air(a, second) {
            not safety.is_taken(a, interruption, second)
          }
        }
      }
    }
  }

  claim if result {
    every name, reporter in @reporters { safety.has_rests(@airings(), name, reporter) }
  }

  airings = @airings()
  for name, reporter in @reporters {
    if not safety.gets_rest(airings, name, reporter) { return false }
  }

  safety.has_no_clash(airings) and @interruptions.all(each => safety.keep_clear_of(airings, each))
}
