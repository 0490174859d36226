// The planner's working copy of the night, which knows when each reporter, line and station is
// free. Reports that start before `opens` are firm: they take up time here, but can't be lifted.
import ./clusters { Clusters }
import ./effort { Limits }
import ./group { Group, Want }
import ./interruption { Interruption }
import ./night { Night }
import ./resources { Line, Reporter }
import ./shot { Cue, Length }
import ./timeline { Span, Timeline }
import ./times

pub data Slot { start: Int, line: Size }
pub data Report { group: Group, slot: Slot }

pub fn Report.span(self) -> Span {
  Span { start: @slot.start, end: @slot.start + @group.seconds }
}

// What a search has done: it lifted the reports `before`, and placed those `after`.
pub data Change { before: List<Report>, after: List<Report> }

// Returns the times of the slots that it left empty.
pub fn Change.vacated(self) -> List<Span> {
  @before.filter(was => not @after.any(new => new.slot == was.slot)).map(was => was.span())
}

// `taken` is when the desk has it, and the switch back. `movable` has the reports that aren't firm,
// by their start. A cut report is never there, even if the clock has been put back to before it.
type ReporterTime {
  needs: Reporter,
  busy: Timeline = Timeline(),
  taken: Timeline = Timeline(),
  movable: Map<Int, Report> = Map(),
}

type LineTime { name: Text, needs: Line, busy: Timeline = Timeline(), taken: Timeline = Timeline() }

pub type Board {
  opens: Int,
  reporters: List<ReporterTime>,
  lines: List<LineTime>,
  longest_line_switch: Int,
  stations: List<Timeline>,
  // The requests that are waiting, or whose cues aren't firm.
  pub readonly wants: List<Want> = [],
  // Those requests' clusters if only the time to switch links them, and then if rest does too.
  pub readonly clusters: List<Clusters> = [],
  // Where each of the night's entries is, if it's one of those and is booked.
  slots: List<Slot?>,
  // The same, before the planner moved anything.
  original_slots: List<Slot?> = [],
  // How long the cues in those slots were.
  original_lengths: List<Int>,
  // How many times the planner has placed a station, which is what most of its time goes on.
  pub readonly placements: Int = 0,
  // How many times a search has had to pass over a start for the reporter's rest.
  pub readonly delays_for_rest: Int = 0,
  // The work that's been done, in nanoseconds or so. A loop that can be long has to add to it.
  pub steps: Int = 0,
  pub readonly limits: Limits,
}

fn positions(names: [Text]) -> Map<Text, Size> {
  var found = Map<Text, Size>()
  for name in names { _ = found.get_or_insert(name, found.size) }
  found
}

fn position(names: Map<Text, Size>, name: Str) -> Size {
  names.get(name) else panic("the night uses a name that was never added")
}

fn time_taken(interruption: Interruption, switch_seconds: Int) -> Span {
  Span { start: interruption.start, end: interruption.end + switch_seconds }
}

pub fn Board.new(night: Night, now: Int, limits: Limits) -> Board {
  reporters = positions(night.reporters.keys())
  lines = positions(night.lines.keys())
  stations = positions(night.entries.map(entry => entry.station))
  var board = Board {
    opens: now + times.notice,
    reporters: night.reporters.map((_, needs) => ReporterTime { needs }),
    lines: night.lines.map((name, needs) => LineTime { name, needs }),
    longest_line_switch: night.lines.map((_, needs) => needs.switch_seconds).max() else 0,
    stations: List.filled(stations.size, Timeline()),
    slots: List.filled(night.entries.size, none),
    original_lengths: night.entries.map(entry => entry.shot.cue?.seconds() else 0),
    limits,
  }

  for interruption in night.interruptions {
    for at, name in reporters.keys() {
      edit reporter = board.reporters[at]
      if interruption.takes_reporter(name) {
        reporter.taken.add(time_taken(interruption, reporter.needs.switch_seconds))
      }
    }

    for edit line in board.lines {
      if interruption.takes_line(line.name) {
        line.taken.add(time_taken(interruption, line.needs.switch_seconds))
      }
    }
  }

  var reports = Map<(Size, Int), Report>()  // by reporter and start
  for at, entry in night.entries {
    shot = entry.shot
    want = Want {
      entry: at,
      station: position(stations, entry.station),
      reporter: position(reporters, shot.ask.reporter),
      range: shot.ask.range,
      min_seconds: shot.ask.min_seconds(),
      seconds: shot.ask.seconds,
      may_share: shot.may_share(),
    }

    for cut in shot.cuts {
      as_it_aired = Want { ..want, reporter: position(reporters, shot.reporter_of(cut)) }
      board.occupy(as_it_aired, position(lines, cut.line), Span { start: cut.start, end: cut.end })
    }

    if shot.is_waiting(now) { board.wants.push(want) }
    cue = shot.cue else continue
    slot = Slot { start: cue.start, line: position(lines, cue.line) }
    if cue.start < board.opens {
      board.occupy(want, slot.line, Span { start: cue.start, end: cue.end })
    } else {
      board.wants.push(want)
      alone = Group(want, cue.seconds())
      if edit reports.get((want.reporter, slot.start)) is some(report) {
        report.group = report.group.merged(alone) else panic("a saved report can't be shared")
      } else {
        reports.put((want.reporter, slot.start), Report { group: alone, slot })
      }
    }
  }

  for _, report in reports { board.place(report) }
  board.clusters = board.find_clusters()
  board.original_slots = board.slots
  board.placements = 0
  board.steps = 0
  board
}

// Rest can join a handful to a crowd, or to the one report that has to move, so both are kept.
fn Board.find_clusters(self) -> List<Clusters> {
  var wants = copy @wants
  wants.sort_by_int(want => want.range.earliest)
  to_switch: List<Int> = @reporters.map(each => each.needs.switch_seconds)
  to_rest: List<Int> =
    @reporters.map(each => max(each.needs.switch_seconds, each.needs.rest_seconds))
  [to_switch, to_rest].map(gaps => Clusters(wants, @slots.size, @longest_line_switch, gaps))
}

// Returns the request's widest cluster, including itself, or nobody if it isn't in one.
pub fn Board.widest_cluster(self, want: Want) -> List<Want> {
  @clusters.map(each => copy each.of(want)).max_by(cluster => cluster.size) else []
}

pub fn Board.may_search(self) -> Bool { @steps < @limits.steps }

fn Board.occupy(edit self, want: Want, line: Size, span: Span) {
  @reporters[want.reporter].busy.add(span)
  @lines[line].busy.add(span)
  @stations[want.station].add(span)
}

// Takes up the report's time without booking anyone, to see what else would then fit.
pub fn Board.hold(edit self, report: Report) {
  @steps += @reporters[report.group.reporter].busy.steps_to_edit(report.span())
    + @lines[report.slot.line].busy.steps_to_edit(report.span())
  @reporters[report.group.reporter].busy.add(report.span())
  @lines[report.slot.line].busy.add(report.span())
  for want in report.group.members { @stations[want.station].add(report.span()) }
}

pub fn Board.release(edit self, report: Report) {
  @reporters[report.group.reporter].busy.remove(report.span())
  @lines[report.slot.line].busy.remove(report.span())
  for want in report.group.members { @stations[want.station].remove(report.span()) }
}

// The slot has to be one that a search gave, or that the report was lifted from.
pub fn Board.place(edit self, take report: Report) {
  @hold(report)
  for want in report.group.members { @slots[want.entry] = report.slot }
  @placements += report.group.members.size
  @reporters[report.group.reporter].movable.put(report.slot.start, report)
}

pub fn Board.lift(edit self, report: Report) {
  edit reporter = @reporters[report.group.reporter]
  _ = reporter.movable.swap_remove(report.slot.start) else panic("that report can't be moved")
  @release(report)
  for want in report.group.members { @slots[want.entry] = none }
}

pub fn Board.replace(edit self, before: [Report], after: [Report]) {
  for report in before { @lift(report) }
  for report in after { @place(report) }
}

// Puts the request in this report, which takes the place of any `host`. If it's leaving a shared
// one, that stays for the others.
pub fn Board.seat(edit self, want: Want, take report: Report, take host: Report? = none) -> Change {
  var change = Change { before: [], after: [] }
  if @report_of(want) is some(own) {
    change.before.push(own)
    if own.group.without(want) is some(group) {
      change.after.push(Report { group, slot: own.slot })
    }
  }

  if take host is some(joined) { change.before.push(joined) }
  change.after.push(report)
  @replace(change.before, change.after)
  change
}

// Gives the `holder`'s cue to the first of these whose station is free for it, and returns where
// that one is among them. They all have the holder's terms.
pub fn Board.hand_over(edit self, holder: Want, waiting: [Want]) -> Size? {
  report = copy try @report_of(holder)
  @steps += 16 * waiting.size
  at = try waiting.find_where(want => {
    want.station == holder.station or @stations[want.station].during(report.span()).is_empty()
  })

  var group = Group(waiting[at], report.group.seconds)
  @steps += report.group.members.size * (report.group.members.size + 64)
  if report.group.without(holder) is some(rest) {
    group = group.merged(rest) else panic("it can share with whoever the holder could")
  }

  @replace([report], [Report { group, slot: report.slot }])
  at
}

// Returns up to `count` movable reports of the chosen reporters, those nearest to the group's range
// first.
pub fn Board.reports_near(
  self,
  group: Group,
  count: Size,
  is_chosen: fn(Size) -> Bool,
) -> List<Report> {
  from = max(group.range.earliest, @opens)
  until = group.range.latest + group.seconds
  var found = List<(Int, Int, Size)>()  // each one's distance, start and reporter
  for index, reporter in @reporters {
    if not is_chosen(index) { continue }

    at = reporter.busy.position(from)
    for span in reporter.busy.spans[max(at - count, 0)..].first_items(2 * count) {
      distance = max(max(from - span.end, span.start - until), 0)
      if reporter.movable.has(span.start) { found.push((distance, span.start, index)) }
    }
  }

  found.sort()
  found.first_items(count).map(((_, start, reporter)) => @report_at(reporter, start))
}

// Returns up to `count` movable reports of the group's reporter that start within its range and may
// be shared, those with the fewest stations first.
pub fn Board.shareable_reports(self, group: Group, count: Size) -> List<Report> {
  var found = List<(Size, Int)>()  // each one's stations and start
  for start, report in @reporters[group.reporter].movable {
    if group.range.has(start) and report.group.members.all(want => want.may_share) {
      found.push((report.group.members.size, start))
    }
  }

  found.sort()
  found.first_items(count).map(((_, start)) => @report_at(group.reporter, start))
}

// The time in which a movable report of its reporter could be in the way of a start in its range.
fn Board.reach(self, want: Want) -> Span {
  gap = max(@reporters[want.reporter].needs.switch_seconds, @longest_line_switch)
  Span {
    start: max(want.range.earliest - gap, @opens),
    end: want.range.latest + want.seconds + gap,
  }
}

// Returns the times that the planner has moved requests out of, or shortened them in.
pub fn Board.vacated(self) -> Timeline {
  Timeline.of(@wants.filter_map(want => {
    before = try @original_slot_of(want)
    is_shortened = want.is_flexible() and (try @length_of(want)) < @original_lengths[want.entry]
    if @slot_of(want) == before and not is_shortened { return none }
    Span { start: before.start, end: before.start + want.seconds }
  }))
}

// The time in which anything could keep the request from a start in its range.
pub fn Board.around(self, want: Want) -> Span {
  horizon = @reporters[want.reporter].needs.horizon()
  Span { start: want.range.earliest - horizon, end: want.last_end() + horizon }
}

// Marks the entries that anything in the `freed` time could have kept from a start in their range,
// and the others in their clusters.
pub fn Board.mark_near(edit self, freed: Timeline, edit marks: [Bool]) {
  @steps += 64 * @wants.size
  for want in @wants {
    if not freed.during(@around(want)).is_empty() { marks[want.entry] = true }
  }

  for each in @clusters { each.spread(edit marks) }
}

// Whether the two want the same reporter, and could clash somewhere in their ranges.
pub fn Board.compete(self, a: Want, b: Want) -> Bool {
  a.reporter == b.reporter
    and @reach(a).overlaps(Span { start: b.range.earliest, end: b.range.latest + b.seconds })
}

// Returns the booked requests that compete with this one, and any that share their reports, or none
// if there are over `count`.
pub fn Board.rivals_by_range(edit self, want: Want, count: Size) -> List<Want>? {
  var found = List<Want>()
  for _, report in @reporters[want.reporter].movable {
    @steps += 8 * report.group.members.size
    competes = report.group.members.any(member => @compete(want, member))
    if competes and not add_rivals(edit found, report, want, count) { return none }
  }

  found.sorted_by(rival => rival.entry)
}

// Returns the other requests whose cues are in this one's way, or none if there are over `count`.
// It fills the list with the nearest whose cues are in the way of any that it already has.
pub fn Board.rivals_by_cue(self, want: Want, count: Size) -> List<Want>? {
  ReporterTime { busy, movable, .. } = @reporters[want.reporter]
  own = @reach(want)
  var found = List<Want>()
  for Span { start, .. } in busy.during(own) {
    if movable.get(start) is some(report) and not add_rivals(edit found, report, want, count) {
      return none
    }
  }

  var nearby = busy.spans[max(busy.position(own.start) - count, 0)..].first_items(2 * count + 1)
    .filter(span => movable.has(span.start) and not span.overlaps(own))
  nearby.sort_by(span => max(own.start - span.end, span.start - own.end))
  while nearby.find_where(span => found.any(rival => @reach(rival).overlaps(span))) is some(at) {
    report = @report_at(want.reporter, nearby.remove(at).start)
    if not add_rivals(edit found, report, want, count) { break }
  }

  found
}

// Adds all of the report's requests but `want`, unless that would make over `count`.
fn add_rivals(edit rivals: List<Want>, report: Report, want: Want, count: Size) -> Bool {
  members = report.group.members
  if rivals.size + members.count(member => member != want) > count { return false }

  rivals += members.filter(member => member != want)
  true
}

fn Board.report_at(self, reporter: Size, start: Int) -> read Report {
  @reporters[reporter].movable.get(start) else panic("no movable report starts then")
}

pub fn Board.slot_of(self, want: Want) -> Slot? { @slots[want.entry] }

pub fn Board.original_slot_of(self, want: Want) -> Slot? { @original_slots[want.entry] }

// It's 0 for a request that had no cue.
pub fn Board.original_length_of(self, want: Want) -> Int { @original_lengths[want.entry] }

pub fn Board.report_of(self, want: Want) -> read Report? {
  @report_at(want.reporter, (try @slot_of(want)).start)
}

pub fn Board.length_of(self, want: Want) -> Length? { @report_of(want)?.group.seconds }

pub fn Board.cue_of(self, want: Want) -> Cue? {
  Report { group, slot: Slot { start, line } } = try @report_of(want)
  Cue {
    line: @lines[line].name,
    start,
    end: start + group.seconds,
    is_shared: group.members.size > 1,
  }
}

// Adds the request to the earliest report that can give it at least `seconds` without moving. That
// report ends up to `trim` seconds sooner.
pub fn Board.join(edit self, want: Want, seconds: Length, trim: Size = 0) -> Change? {
  if not want.may_share { return none }

  group = Group(want, seconds)
  host = copy @report_at(want.reporter, try @first_to_join(group, want.station, trim))
  merged = host.group.shortened(trim).merged(group) else panic("it was just found to be compatible")
  @seat(want, Report { group: merged, slot: host.slot }, host)
}

fn Board.first_to_join(edit self, group: Group, station: Size, trim: Size) -> Int? {
  busy = @reporters[group.reporter].busy
  from = max(group.range.earliest, @opens)
  for Span { start, end } in busy.spans[busy.position(from)..] {
    if start > group.range.latest { break }
    @steps += 1
    if start < from or not (group.seconds <= end - start <= group.max_seconds + trim) { continue }

    host = (@reporters[group.reporter].movable.get(start) else continue).group
    seconds = max(host.length_less(trim), group.seconds)
    can_merge = seconds <= group.max_seconds and host.is_compatible(group)
    stations = host.members.size
    @steps += 16 + stations
    if can_merge and @stations[station].first_free(edit @steps, start, start, seconds) == start {
      return start
    }
  }

  none
}

// Returns the earliest slot that's free for the group, with nothing else moved.
pub fn Board.first_slot(edit self, group: Group, from: Int = 0) -> Slot? {
  @search(group, max(from, group.range.earliest), group.range.latest)
}

// The soonest that the reporter could start again, after a report in this slot.
pub fn Board.next_start(self, group: Group, slot: Slot) -> Int {
  line_switch = if @lines is [only] { only.needs.switch_seconds } else { 0 }
  slot.start + group.seconds + max(@reporters[group.reporter].needs.switch_seconds, line_switch)
}

// Returns the group's earliest start on each line, or none where there isn't one.
pub fn Board.starts_by_line(edit self, group: Group, from: Int) -> List<Int?> {
  earliest = max(from, group.range.earliest)
  List.filled_by(
    @lines.size,
    line => @search(group, earliest, group.range.latest, only_line: line)?.start,
  )
}

// Returns the group's earliest slot on each line that may be the best one for it, if up to `later`
// more reports have to start no sooner, and end by `until`. `is_one_reporter` says that those all
// have its reporter.
pub fn Board.slots_to_try(
  edit self,
  group: Group,
  from: Int,
  later: Size,
  until: Int,
  is_one_reporter: Bool = true,
) -> List<Slot> {
  var slots = List<Slot>()
  for line, start in @starts_by_line(group, from) {
    if start is some(second) { slots.push(Slot { start: second, line }) }
  }

  own_line = @original_slot_of(group.members[0])?.line
  slots.sort_by(slot => (slot.start, slot.line != own_line))

  // Those that follow can't need all of these lines.
  var found = List<Slot>()
  for slot in slots.first_items(later + 1) {
    line = @lines[slot.line]
    if found.any(sooner => @lines[sooner.line].is_like(line, slot.start, until)) { continue }

    found.push(slot)

    // This line is ready as soon as the reporter is, so using it holds nobody up.
    if is_one_reporter
        and line.needs.switch_seconds <= @reporters[group.reporter].needs.switch_seconds {
      break
    }
  }

  found
}

// Returns a free slot with the same start as `before`, on the same line if that's free too.
pub fn Board.slot_like(edit self, group: Group, before: Slot) -> Slot? {
  if not group.range.has(before.start) { return none }

  slot = try @search(group, before.start, before.start)
  keeps_line =
    @lines[before.line].next_free(edit @steps, slot.start, slot.start, group.seconds) == slot.start
  if keeps_line { before } else { slot }
}

// Each test skips only the starts that it rules out, so the first that no test skips is the answer.
// It finds nothing once the last step has been taken.
fn Board.search(edit self, group: Group, from: Int, latest: Int, only_line: Size? = none) -> Slot? {
  reporter = @reporters[group.reporter]
  if group.seconds > reporter.needs.stretch_seconds { return none }

  var start = max(from, @opens)
  while start <= latest and @steps < @limits.last_step {
    var next = reporter.busy.first_free(
      edit @steps,
      start,
      latest,
      group.seconds,
      reporter.needs.switch_seconds,
    )
    next = reporter.taken.first_free(edit @steps, next, latest, group.seconds)
    for want in group.members {
      next = @stations[want.station].first_free(edit @steps, next, latest, group.seconds)
    }

    if next == start {
      next = reporter.busy.next_rested(
        edit @steps,
        Span { start, end: start + group.seconds },
        reporter.needs,
      )
      if next != start { @delays_for_rest += 1 }
    }

    if next == start {
      next = latest + 1
      for at, line in @lines {
        if only_line is some(only) and at != only { continue }
        next = min(next, line.next_free(edit @steps, start, next - 1, group.seconds))
        if next == start { return Slot { start, line: at } }
      }
    }

    start = next
  }

  none
}

// Returns `from` if the line is free then, or else a later start to try.
fn LineTime.next_free(self, edit steps: Int, from: Int, latest: Int, seconds: Int) -> Int {
  idle = @busy.first_free(edit steps, from, latest, seconds, @needs.switch_seconds)
  @taken.first_free(edit steps, idle, latest, seconds)
}

// Whether the two lines could trade any reports between these times.
fn LineTime.is_like(self, other: LineTime, from: Int, until: Int) -> Bool {
  time = Span { start: from, end: until + @needs.switch_seconds }
  @needs == other.needs
    and @busy.during(time) == other.busy.during(time)
    and @taken.during(time) == other.taken.during(time)
}
