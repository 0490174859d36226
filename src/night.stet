// Everything that the schedule depends on, as one plain value.
import ./resources { Line, Reporter }
import ./safety { Airing }
import ./shot { Shot }

pub data Entry { station: Text, id: Text, shot: Shot }

pub data Night { reporters: Map<Text, Reporter>, lines: Map<Text, Line>, entries: List<Entry> = [] }

pub fn Night.reporter(self, name: Str) -> Reporter {
  @reporters.get(name) else panic("a request names a reporter who was never added")
}

pub fn Night.line(self, name: Str) -> Line {
  @lines.get(name) else panic("a cue names a line that was never added")
}

fn Night.airings(self) -> List<Airing> {
  var airings = List<Airing>()
  for Entry { station, shot, .. } in @entries {
    cue = shot.cue else continue
    airings.push(Airing {
      station,
      reporter: shot.ask.reporter,
      cue,
      reporter_switch: @reporter(shot.ask.reporter).switch_seconds,
      line_switch: @line(cue.line).switch_seconds,
    })
  }

  airings
}

pub fn Night.is_safe(self) -> Bool {
  var airings = @airings()
  airings.sort_by(airing => airing.cue.start)
  for name, reporter in @reporters {
    if not safety.is_rested(airings.filter(airing => airing.reporter == name), reporter) {
      return false
    }
  }

  safety.has_no_clash(airings)
}
