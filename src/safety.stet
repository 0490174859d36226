// The check that a schedule has to pass before it's saved. It shares no code with the planner, so
// that one slip can't be in both.
import ./interruption { Interruption }
import ./resources { Reporter, SwitchSeconds }
import ./shot { Cue }

// One station's time on air. A shared report has an airing for each of its stations.
pub data Airing {
  station: Text,
  id: Text,
  reporter: Text,
  cue: Cue,
  reporter_switch: SwitchSeconds,
  line_switch: SwitchSeconds,
}

pub spec fn is_in_order(airings: [Airing]) -> Bool {
  every i in 0..airings.size {
    every j in i..airings.size { airings[i].cue.start <= airings[j].cue.start }
  }
}

spec fn is_one_report(a: Airing, b: Airing) -> Bool {
  a.reporter == b.reporter and a.cue == b.cue and a.cue.is_shared and a.station != b.station
}

pub spec fn can_follow(earlier: Airing, later: Airing) -> Bool {
  gap = later.cue.start - earlier.cue.end
  is_one_report(earlier, later)
    or ((earlier.station != later.station or gap >= 0)
      and (earlier.reporter != later.reporter or gap >= earlier.reporter_switch)
      and (earlier.cue.line != later.cue.line or gap >= earlier.line_switch))
}

pub spec fn is_on_air(airing: Airing, second: Int) -> Bool {
  airing.cue.start <= second < airing.cue.end
}

pub fn has_no_clash(airings: [Airing]) -> Bool {
  proved require is_in_order(airings)
  claim result == every i in 0..airings.size {
    every j in i + 1..airings.size { can_follow(airings[i], airings[j]) }
  }

  for i, earlier in airings {
    for j in i + 1..airings.size {
      later = airings[j]
      gap = later.cue.start - earlier.cue.end
      if gap >= max(earlier.reporter_switch, earlier.line_switch) { break }
      if earlier.station == later.station and gap < 0 { return false }

      has_same_reporter = earlier.reporter == later.reporter
      if has_same_reporter and earlier.cue == later.cue and earlier.cue.is_shared { continue }
      if has_same_reporter and gap < earlier.reporter_switch { return false }
      if earlier.cue.line == later.cue.line and gap < earlier.line_switch { return false }
    }
  }

  true
}

// The harm that the check is there to stop: at no second is a reporter, a line or a station in two
// different reports, and nobody else is in a conversation that isn't marked as shared.
pub proof fn nothing_carries_two_reports(airings: [Airing], i: Size, j: Size, second: Int) {
  require is_in_order(airings), has_no_clash(airings)
  require i < airings.size, j < airings.size, i != j
  require is_on_air(airings[i], second), is_on_air(airings[j], second)
  claim airings[i].station != airings[j].station
  claim if airings[i].reporter == airings[j].reporter
      or airings[i].cue.line == airings[j].cue.line {
    airings[i].reporter == airings[j].reporter
      and airings[i].cue == airings[j].cue
      and airings[i].cue.is_shared
  }
}

spec fn is_stretch(airings: [Airing], first: Int, last: Int, reporter: Reporter) -> Bool {
  0 <= first <= last < airings.size and every k in first..last {
    airings[k + 1].cue.start - airings[k].cue.end < reporter.rest_seconds
  }
}

// `airings` are this reporter's.
pub fn is_rested(airings: [Airing], reporter: Reporter) -> Bool {
  proved require is_in_order(airings)
  claim result == every last in 0..airings.size {
    every first in 0..=last {
      if is_stretch(airings, first, last, reporter) {
        airings[last].cue.end - airings[first].cue.start <= reporter.stretch_seconds
      }
    }
  }

  var first = 0
  for last, airing in airings {
    // `first` begins the stretch so far.
    invariant if last == 0 { first == 0 } else { is_stretch(airings, first, last - 1, reporter) }
    invariant first == 0
      or airings[first].cue.start - airings[first - 1].cue.end >= reporter.rest_seconds

    if last > 0 and airing.cue.start - airings[last - 1].cue.end >= reporter.rest_seconds {
      first = last
    }

    if airing.cue.end - airings[first].cue.start > reporter.stretch_seconds { return false }
  }

  true
}

pub spec fn keeps_out_of_rest(other: Airing, last: Airing, reporter: Reporter) -> Bool {
  other.cue.start <= last.cue.start or last.cue.end + reporter.rest_seconds <= other.cue.start
}

// Whether one of this reporter's reports, from `a` until before `b`, is followed by a whole rest.
pub spec fn rests_between(airings: [Airing], a: Airing, b: Airing, reporter: Reporter) -> Bool {
  any last in airings {
    last.reporter == a.reporter
      and a.cue.start <= last.cue.start < b.cue.start
      and every other in airings {
        if other.reporter == a.reporter { keeps_out_of_rest(other, last, reporter) }
      }
  }
}

pub spec fn has_rests(airings: [Airing], name: Str, reporter: Reporter) -> Bool {
  every a in airings {
    every b in airings {
      if a.reporter == name
          and b.reporter == name
          and b.cue.end - a.cue.start > reporter.stretch_seconds {
        rests_between(airings, a, b, reporter)
      }
    }
  }
}

// `airings` are everyone's.
pub fn gets_rest(airings: [Airing], name: Str, reporter: Reporter) -> Bool {
  proved require is_in_order(airings)
  claim if result { has_rests(airings, name, reporter) }

  own = airings.filter(airing => airing.reporter == name)
  if not is_rested(own, reporter) { return false }

  // Two that span more than a stretch aren't in one, so some gap between them is a whole rest.
  prove every i in 0..own.size {
    every j in 0..own.size {
      if own[j].cue.end - own[i].cue.start > reporter.stretch_seconds {
        rests_between(own, own[i], own[j], reporter)
      }
    }
  }

  true
}

pub spec fn is_taken(airing: Airing, interruption: Interruption, second: Int) -> Bool {
  (is_reporter, is_line) = match interruption.scope {
    :everyone => (true, true)
    :only(reporters, lines) => (reporters.has(airing.reporter), lines.has(airing.cue.line))
  }

  interruption.start <= second
    and ((is_reporter and second < interruption.end + airing.reporter_switch)
      or (is_line and second < interruption.end + airing.line_switch))
}

pub fn runs_into(airing: Airing, interruption: Interruption) -> Bool {
  claim result == any second: Int {
    is_on_air(airing, second) and is_taken(airing, interruption, second)
  }

  spec first = max(airing.cue.start, interruption.start)
  since_end = airing.cue.start - interruption.end
  does = interruption.start < airing.cue.end
    and ((since_end < airing.reporter_switch and interruption.takes_reporter(airing.reporter))
      or (since_end < airing.line_switch and interruption.takes_line(airing.cue.line)))
  prove if does {
    is_on_air(airing, first) and is_taken(airing, interruption, first)
  }

  does
}

// With a thousand interruptions, it takes seconds to search their lists of names for every airing.
pub fn keep_clear_of(airings: [Airing], interruption: Interruption) -> Bool {
  claim result == every airing in airings { not runs_into(airing, interruption) }

  :only(reporter_list, line_list) =
    interruption.scope else return not airings.any(airing => runs_into(airing, interruption))

  (reporters, lines) = (Set.of(reporter_list), Set.of(line_list))
  not airings.any(airing => {
    since_end = airing.cue.start - interruption.end
    interruption.start < airing.cue.end
      and ((since_end < airing.reporter_switch and reporters.has(airing.reporter))
        or (since_end < airing.line_switch and lines.has(airing.cue.line)))
  })
}
