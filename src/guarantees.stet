// What's proved of every change that passes `State.rules`, in terms of the saved rows. The numbers
// are those of the rules in NOTES.md. These spell out their own limits and call none of the checks,
// so that a slip in a check can't be here too.
import ./safety { Airing }
import ./shot { Cue }
import ./state { ShotKey, State }

// Whether this is a saved cue or cut report, from a day ago onward, with the saved times to switch.
pub spec fn is_saved(airing: Airing, state: State, now: Int) -> Bool {
  state.shots.row((airing.station, airing.id)) is some(shot)
    and shot.airs(airing.cue)
    and shot.reporter_of(airing.cue) == airing.reporter
    and airing.cue.start >= now - 86_400
    and state.reporters.row(airing.reporter)?.switch_seconds == some(airing.reporter_switch)
    and state.lines.row(airing.cue.line)?.switch_seconds == some(airing.line_switch)
}

// So no report escapes the rules below for want of an Airing.
pub spec fn knows_every_reporter_and_line(state: State, now: Int) -> Bool {
  every key: ShotKey {
    every cue: Cue {
      if state.shots.row(key) is some(shot) and shot.airs(cue) and cue.start >= now - 86_400 {
        state.reporters.row(shot.reporter_of(cue)) is not none
          and state.lines.row(cue.line) is not none
      }
    }
  }
}

// Rule 3. Two requests have a reporter or a line at once only in one shared report, and never if
// they're one station's.
pub spec fn nothing_carries_two_reports(state: State, now: Int) -> Bool {
  every a: Airing {
    every b: Airing {
      if is_saved(a, state, now)
          and is_saved(b, state, now)
          and a != b
          and a.cue.start < b.cue.end
          and b.cue.start < a.cue.end {
        a.station != b.station
          and if a.reporter == b.reporter or a.cue.line == b.cue.line {
            a.reporter == b.reporter and a.cue == b.cue and a.cue.is_shared
          }
      }
    }
  }
}

// Rule 4.
pub spec fn leaves_time_to_switch(state: State, now: Int) -> Bool {
  every a: Airing {
    every b: Airing {
      if is_saved(a, state, now) and is_saved(b, state, now) and a.cue.start < b.cue.start {
        (a.reporter != b.reporter or a.cue.end + a.reporter_switch <= b.cue.start)
          and (a.cue.line != b.cue.line or a.cue.end + a.line_switch <= b.cue.start)
      }
    }
  }
}

// Rule 4. If two of a reporter's reports span more than a stretch, a whole rest lies between them.
pub spec fn leaves_time_to_rest(state: State, now: Int) -> Bool {
  every a: Airing {
    every b: Airing {
      if is_saved(a, state, now)
          and is_saved(b, state, now)
          and a.reporter == b.reporter
          and state.reporters.row(a.reporter) is some(needs)
          and b.cue.end - a.cue.start > needs.stretch_seconds {
        any last: Airing {
          is_saved(last, state, now)
            and last.reporter == a.reporter
            and a.cue.start <= last.cue.start < b.cue.start
            and every other: Airing {
              if is_saved(other, state, now) and other.reporter == a.reporter {
                safety.keeps_out_of_rest(other, last, needs)
              }
            }
        }
      }
    }
  }
}

pub proof fn rests_are_saved(airings: [Airing], state: State, now: Int) {
  require every airing: Airing { airings.has(airing) == is_saved(airing, state, now) }
  require every name: Text {
    if state.reporters.row(name) is some(needs) { safety.has_rests(airings, name, needs) }
  }

  claim leaves_time_to_rest(state, now)
}

// Rule 5. What the desk took has its time to switch back too.
pub spec fn stays_off_what_is_taken(state: State, now: Int) -> Bool {
  every airing: Airing {
    every id: Text {
      every second: Int {
        if is_saved(airing, state, now)
            and state.interruptions.row(id) is some(interruption)
            and interruption.end >= now - 86_400
            and safety.is_on_air(airing, second) {
          not safety.is_taken(airing, interruption, second)
        }
      }
    }
  }
}
