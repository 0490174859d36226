// The desk's view of the night: every report in order, and who has none.
import error
import json { Json }
import time { Timestamp }
import server/http { Request }
import server/verbs { Verbs }
import ./access { Desk }
import ./night { Entry, Night }
import ./state { database }
import ./times { second_of, timestamp }
import ./views { StationShotView }

pub fn add_routes(edit router: http.Router<Text>) { router.read("GET /rundown", show) }

data ReportView {
  start: Timestamp,
  end: Timestamp,
  reporter: Text,
  line: Text,
  stations: List<Text> = [],
  cut_short: Bool,
}

data Rundown is Json { reports: List<ReportView>, unbooked: List<StationShotView> }

// `from` is now unless it's given.
data Filter is http.Query { from: Timestamp? = none, reporter: Text? = none }

fn show(_: Desk, request: Request, filter: Filter) -> Rundown {
  now = second_of(Clock.now())
  from = filter.from.map(at => times.round_down(at)) else now
  database.read(request, state => {
    night = state.night(from)
    if filter.reporter is some(name) {
      _ = error.check_field("reporter", night.reporters.get(name), "isn't a reporter")
    }

    Rundown {
      reports: reports(night, from, filter.reporter),
      unbooked: unbooked(night, from, now, filter.reporter),
    }
  })
}

fn reports(night: Night, from: Int, only: Str?) -> List<ReportView> {
  var found = Map<(Int, Text), ReportView>()  // by start and line
  for Entry { station, shot, .. } in night.entries {
    for cue in shot.times_on_air() {
      reporter = shot.reporter_of(cue)
      if cue.end <= from or (only is some(name) and name != reporter) { continue }

      edit report = found.get_or_insert((cue.start, cue.line), ReportView {
        start: timestamp(cue.start),
        end: timestamp(cue.end),
        reporter,
        line: cue.line,
        cut_short: shot.cuts.has(cue),
      })

      report.stations.push(station)
    }
  }

  var all = found.values()
  all.sort_by(report => (report.start, report.line[..]))
  for edit report in all { report.stations.sort() }
  all
}

// These are in the order that their ranges end.
fn unbooked(night: Night, from: Int, now: Int, only: Str?) -> List<StationShotView> {
  night.entries.filter_map(Entry { station, id, shot } => {
    if only is some(name) and name != shot.ask.reporter { return none }

    is_current =
      from <= shot.ask.range.latest or (shot.cut_on_air(now) is some(cut) and from < cut.end)
    if not (shot.is_unbooked() and is_current) { return none }
    views.of_station_shot((station, id), shot, now)
  })
}
