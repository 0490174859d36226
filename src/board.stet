// The planner's working copy of the night, which knows when each reporter, line and station is
// free. Reports that start before `opens` are firm: they take up time here, but can't be lifted.
import ./group { Group, Want }
import ./night { Night }
import ./resources { Line, Reporter }
import ./shot { Cue }
import ./timeline { Span, Timeline }
import ./times

pub data Slot { start: Int, line: Size }
pub data Report { group: Group, slot: Slot }

pub fn Report.span(self) -> Span {
  Span { start: @slot.start, end: @slot.start + @group.seconds }
}

type ReporterTime { needs: Reporter, busy: Timeline = Timeline() }
type LineTime { name: Text, needs: Line, busy: Timeline = Timeline() }

pub type Board {
  opens: Int,
  reporters: List<ReporterTime>,
  lines: List<LineTime>,
  stations: List<Timeline>,
  // The requests that are waiting, or whose cues aren't firm.
  pub readonly wants: List<Want> = [],
  // Where each of the night's entries is, if it's one of those and is booked.
  slots: List<Slot?>,
}

fn positions(names: [Text]) -> Map<Text, Size> {
  var found = Map<Text, Size>()
  for name in names { _ = found.get_or_insert(name, found.size) }
  found
}

fn position(names: Map<Text, Size>, name: Str) -> Size {
  names.get(name) else panic("the night uses a name that was never added")
}

pub fn Board.new(night: Night, now: Int) -> Board {
  reporters = positions(night.reporters.keys())
  lines = positions(night.lines.keys())
  stations = positions(night.entries.map(entry => entry.station))
  var board = Board {
    opens: now + times.notice,
    reporters: night.reporters.map((_, needs) => ReporterTime { needs }),
    lines: night.lines.map((name, needs) => LineTime { name, needs }),
    stations: List.filled(stations.size, Timeline()),
    slots: List.filled(night.entries.size, none),
  }

  for at, entry in night.entries {
    shot = entry.shot
    want = Want {
      entry: at,
      station: position(stations, entry.station),
      reporter: position(reporters, shot.ask.reporter),
      range: shot.ask.range,
      seconds: shot.ask.seconds,
      may_share: shot.may_share(),
    }

    if shot.status(now) is :waiting { board.wants.push(want) }
    cue = shot.cue else continue
    slot = Slot { start: cue.start, line: position(lines, cue.line) }
    if cue.start < board.opens {
      board.occupy(want, slot.line, Span { start: cue.start, end: cue.end })
    } else {
      board.wants.push(want)
      board.place(Report { group: Group(want), slot })
    }
  }

  board
}

fn Board.occupy(edit self, want: Want, line: Size, span: Span) {
  @reporters[want.reporter].busy.add(span)
  @lines[line].busy.add(span)
  @stations[want.station].add(span)
}

// The slot has to be one that a search gave, or that the report was lifted from.
pub fn Board.place(edit self, take report: Report) {
  for want in report.group.members {
    @occupy(want, report.slot.line, report.span())
    @slots[want.entry] = report.slot
  }
}

pub fn Board.slot_of(self, want: Want) -> Slot? { @slots[want.entry] }

pub fn Board.cue_of(self, want: Want) -> Cue? {
  Slot { start, line } = try @slot_of(want)
  Cue { line: @lines[line].name, start, end: start + want.seconds, is_shared: false }
}

// Returns the earliest slot that's free for the group, with nothing else moved.
pub fn Board.first_slot(self, group: Group) -> Slot? {
  @search(group, group.range.earliest, group.range.latest)
}

// Each step skips only the starts that it rules out, so the first that no step skips is the answer.
fn Board.search(self, group: Group, from: Int, latest: Int) -> Slot? {
  reporter = @reporters[group.reporter]
  var start = max(from, @opens)
  while start <= latest {
    var next = reporter.busy.first_free(start, latest, group.seconds, reporter.needs.switch_seconds)
    for want in group.members {
      next = @stations[want.station].first_free(next, latest, group.seconds)
    }

    if next == start {
      next = reporter.busy.next_rested(Span { start, end: start + group.seconds }, reporter.needs)
    }

    if next == start {
      next = latest + 1
      for at, line in @lines {
        next = min(next, line.first_free(start, next - 1, group.seconds))
        if next == start { return Slot { start, line: at } }
      }
    }

    start = next
  }

  none
}

fn LineTime.first_free(self, from: Int, latest: Int, seconds: Int) -> Int {
  @busy.first_free(from, latest, seconds, @needs.switch_seconds)
}
