// Makes room for a request that only a few others could be in the way of, by trying every order and
// grouping of them. All other reports stay where they are. Each report starts as soon as it can
// after the one before, which loses no layout unless one has to be held back for the reporter's
// rest.
import ./board { Board, Change, Report }
import ./clusters
import ./group { Group, Want }
import ./rearrange { Goal }

const max_rivals = clusters.max_size - 1

// The booked requests that may be moved or merged to make room for one.
pub type Rivals = List<Want> where it.size <= max_rivals

// A subset of a request and its rivals, with one bit for each, or for each part that stays
// together.
type Subset = Int where 0 <= it < 2 << max_rivals

// A report that a layout could have.
data Choice { serves: Subset, group: Group }

fn Choice.is_among(self, requests: Subset) -> Bool { @serves & requests == @serves }

fn Choice.is_one_part(self) -> Bool { @serves.count_ones() == 1 }

// The searches of one change.
pub type Searches {
  // This has an answer for each of the night's entries.
  is_affected: List<Bool>,
  affected_bookings: List<Want>,
  // The requests that a search has left waiting.
  unserved: List<Want> = [],
  dead_ends: Int = 0,
  // These are counted apart, so that they can't cut short a search among one reporter's requests.
  cluster_dead_ends: Int = 0,
}

pub fn Searches.new(board: Board, take is_affected: List<Bool>) -> Searches {
  affected_bookings =
    board.wants.filter(want => is_affected[want.entry] and board.slot_of(want) is not none)
  Searches { is_affected, affected_bookings }
}

// Once reports have moved, a search that failed may work. The dead ends still count.
pub fn Searches.start_again(edit self, board: Board, take is_affected: List<Bool>) {
  self = Searches {
    ..Searches(board, is_affected),
    dead_ends: @dead_ends,
    cluster_dead_ends: @cluster_dead_ends,
  }
}

// Whether the two share a report now, and may go on doing so. A request that's searched for at the
// length that it already has is to be split off.
fn may_stay_together(board: Board, goal: Goal, first: Group, later: Group) -> Bool {
  want = first.members[0]
  board.slot_of(want) == board.slot_of(later.members[0])
    and not (want == goal.want and board.length_of(want) == goal.seconds)
}

// Books the request and keeps its rivals booked, or returns none and changes nothing. By moving,
// nobody gets new company.
pub fn Searches.make_room(edit self, edit board: Board, goal: Goal) -> Change? {
  want = goal.want
  handfuls = @rivals_of(edit board, want)
  for rivals in handfuls {
    if @make_room_among(edit board, goal, rivals, :one_reporter) is some(change) { return change }
  }

  if @is_affected[want.entry]
      and @make_room_in_cluster(edit board, goal, handfuls) is some(change) {
    return change
  }

  // A request may be tried at several lengths in a row.
  if goal.means is :moving_and_merging and not handfuls.is_empty() and @unserved.last() != want {
    @unserved.push(want)
  }

  none
}

// The same among the request's clusters alone, whether or not the change affected it.
pub fn Searches.make_room_in_cluster(
  edit self,
  edit board: Board,
  goal: Goal,
  tried: [Rivals] = [],
) -> Change? {
  for rivals in clusters_of(board, goal.want, tried) {
    if @make_room_among(edit board, goal, rivals, :cluster) is some(change) { return change }
  }

  none
}

// Returns the sets of rivals to try. There are none if the request is in a crowd, or if the change
// affected neither it nor any rival.
fn Searches.rivals_of(self, edit board: Board, want: Want) -> List<Rivals> {
  if not board.may_search() { return [] }

  by_cue = board.rivals_by_cue(want, max_rivals) else return []
  if not (@is_affected[want.entry] or by_cue.any(rival => @is_affected[rival.entry])) {
    board.steps += @affected_bookings.size
    if not @affected_bookings.any(other => board.compete(want, other)) { return [] }
  }

  // Or else thousands could each search the same five bookings.
  board.steps += @unserved.size
  if @unserved.count(other => other.entry != want.entry and board.compete(want, other))
      > max_rivals {
    return []
  }

  by_range = board.rivals_by_range(want, max_rivals) else return [by_cue]

  // A search among more doesn't cover one among fewer, since starting a report sooner can bring the
  // reporter's rest to a worse time.
  if by_range == by_cue.sorted_by(rival => rival.entry) { [by_cue] } else { [by_cue, by_range] }
}

// Returns those who are booked in each of the request's clusters, unless they've been `tried`.
fn clusters_of(board: Board, want: Want, tried: [Rivals]) -> List<Rivals> {
  var found = List<Rivals>()
  if not board.may_search() { return found }

  for each in board.clusters {
    rivals = each.of(want).filter(other => other != want and board.slot_of(other) is not none)
    is_tried = tried.any(set => set.size == rivals.size and rivals.all(rival => set.has(rival)))
    if not (rivals.is_empty() or is_tried) { found.push_unique(rivals) }
  }

  found
}

type Among = one_reporter | cluster

fn Searches.make_room_among(
  edit self,
  edit board: Board,
  goal: Goal,
  rivals: Rivals,
  among: Among,
) -> Change? {
  var before = List<Report>()
  for rival in rivals {
    before.push_unique(board.report_of(rival) else panic("a rival has no cue"))
  }

  if board.report_of(goal.want) is some(own) { before.push_unique(own) }

  var parts: List<Group> = [Group(goal.want, goal.seconds)]
  for rival in rivals {
    seconds = board.length_of(rival) else panic("a rival has no cue")
    parts.push(Group(rival, if rival == goal.newcomer { rival.min_seconds } else { seconds }))
  }

  if goal.trim > 0 {
    if parts.all(part => part.seconds == part.min_seconds) { return none }
    parts = parts.map(part => part.shortened(goal.trim))
  }

  for report in before { board.release(report) }
  var layout = @arrange(edit board, goal, parts, among)
  if layout is not none and parts.any(part => part.min_seconds < part.max_seconds) {
    layout = @keep_together(edit board, goal, parts, among) else layout
  }

  for report in before { board.hold(report) }

  after = try layout
  board.replace(before, after)
  Change { before, after }
}

// A layout splits every report that it can. That could cost a station seconds, or take time that a
// short request needs, so this returns one that keeps as many together as it can, if it can any.
fn Searches.keep_together(
  edit self,
  edit board: Board,
  goal: Goal,
  singles: [Group],
  among: Among,
) -> List<Report>? {
  var parts = List<Group>(), layout: List<Report>? = none
  for at, single in singles {
    parts.push(single)
    for n in 0..parts.size - 1 {
      if not may_stay_together(board, goal, parts[n], single) { continue }

      var fewer = copy parts[..parts.size - 1]
      fewer[n] = (copy parts[n]).merged(single) else continue
      layout = @arrange(edit board, goal, fewer + singles[at + 1..], among) else continue
      parts = fewer
      break
    }
  }

  layout
}

// Returns a layout in which each of the `parts` is in one report. Their reports have been released.
fn Searches.arrange(
  edit self,
  edit board: Board,
  goal: Goal,
  parts: [Group],
  among: Among,
) -> List<Report>? {
  choices = list_choices(board, goal, parts)
  everyone = (1 << parts.size) - 1
  var hopeless = Hopeless()
  match among {
    :one_reporter => @lay_out(edit board, choices, everyone, from: 0)
    :cluster => @lay_out_cluster(edit board, choices, everyone, from: 0, edit hopeless)
  }
}

// Reports of fewer stations come first, and otherwise they're in the order that they have now.
fn list_choices(board: Board, goal: Goal, parts: [Group]) -> List<Choice> {
  var choices = List<Choice>()
  for at, part in parts {
    alone = Choice { serves: 1 << at, group: part }
    choices += choices.filter_map(Choice { serves, group } => {
      if goal.means is :moving and not may_stay_together(board, goal, group, part) { return none }
      Choice { serves: serves | alone.serves, group: try (copy group).merged(part) }
    })

    choices.push(alone)
  }

  choices.sorted_by(Choice { group, .. } => {
    (group.members.size, board.slot_of(group.members[0])?.start else group.range.latest)
  })
}

// Returns reports for those who are `left`, starting no sooner than `from`. It leaves the board as
// it was.
fn Searches.lay_out(
  edit self,
  edit board: Board,
  choices: [Choice],
  left: Subset,
  from: Int,
) -> List<Report>? {
  if left == 0 { return [] }
  if not might_fit(edit board, choices, left, from) { return none }

  until = choices.map(choice => choice.group.range.latest + choice.group.seconds).max() else from
  dead_ends_before = @dead_ends
  for choice in choices {
    if not choice.is_among(left) { continue }

    others = left ^ choice.serves
    for slot in board.slots_to_try(choice.group, from, others.count_ones(), until) {
      report = Report { group: choice.group, slot }
      board.hold(report)

      // allow(may-not-terminate): each call has fewer left, so it's at most seven deep.
      after = @lay_out(edit board, choices, others, board.next_start(report.group, slot))
      board.release(report)
      if after is some(reports) { return [report] + reports }

      // Past the limit, a search still runs until it meets a dead end of its own.
      if @dead_ends > max(dead_ends_before, board.limits.dead_ends) or not board.may_search() {
        return none
      }
    }
  }

  @dead_ends += 1
  none
}

// Whether there's a layout if these reports needed no rest from each other, and only the least time
// to switch. Then all that matters about the first few is when they end, so this visits each subset
// once, and spares `lay_out` nearly every order.
fn might_fit(edit board: Board, choices: [Choice], left: Subset, from: Int) -> Bool {
  // The soonest that the next report can start, by who doesn't have one yet.
  var soonest: [Int?; 2 << max_rivals] = [none; 2 << max_rivals]
  soonest[left] = from
  for waiting in reverse 1..=left {
    start = soonest[waiting] else continue
    board.steps += choices.size
    for choice in choices {
      if not choice.is_among(waiting) { continue }

      slot = board.first_slot(choice.group, from: start) else {
        if choice.is_one_part() { break }  // It's too late for that request.
        continue
      }

      next = board.next_start(choice.group, slot)
      edit known = soonest[waiting ^ choice.serves]
      known = min(known else next, next)
    }
  }

  soonest[0] is not none
}

// The earliest start on each line, for each request that has no report yet. Apart from rest, that's
// all that a partial layout decides for the reports that follow it.
type Prospects = List<Int?>

// The prospects that have led to no layout, by who had no report yet.
type Hopeless = Map<Subset, List<Prospects>>

// Returns none if it's too late for one of those who are `left`.
fn find_prospects(edit board: Board, choices: [Choice], left: Subset, from: Int) -> Prospects? {
  var prospects = Prospects()
  for choice in choices {
    if not (choice.is_one_part() and choice.is_among(left)) { continue }

    starts = board.starts_by_line(choice.group, from)
    if starts.all(start => start is none) { return none }
    prospects += starts
  }

  prospects
}

// Whether any start is sooner than in `other`.
fn is_better(edit steps: Int, prospects: Prospects, other: Prospects) -> Bool {
  for at, start in prospects {
    steps += 2
    if start is some(own) and (other[at] else own + 1) > own { return true }
  }

  false
}

// As `lay_out`, but for any reporters, so a report may start as soon as the one before it does.
fn Searches.lay_out_cluster(
  edit self,
  edit board: Board,
  choices: [Choice],
  left: Subset,
  from: Int,
  edit hopeless: Hopeless,
) -> List<Report>? {
  if left == 0 { return [] }

  (delays_before, dead_ends_before) = (board.delays_for_rest, @cluster_dead_ends)
  prospects = try find_prospects(edit board, choices, left, from)
  if hopeless.get(left) is some(failed)
      and not failed.all(other => is_better(edit board.steps, prospects, other)) {
    return none
  }

  until = choices.map(choice => choice.group.range.latest + choice.group.seconds).max() else from
  for choice in choices {
    if not choice.is_among(left) { continue }

    others = left ^ choice.serves
    for slot in board.slots_to_try(
      choice.group,
      from,
      others.count_ones(),
      until,
      is_one_reporter: false,
    ) {
      report = Report { group: choice.group, slot }
      board.hold(report)

      // allow(may-not-terminate): each call has fewer left, so it's at most seven deep.
      after = @lay_out_cluster(edit board, choices, others, slot.start, edit hopeless)
      board.release(report)
      if after is some(reports) { return [report] + reports }

      if @cluster_dead_ends > max(dead_ends_before, board.limits.dead_ends)
          or not board.may_search() {
        return none
      }
    }
  }

  // If rest had a part in it, a layout with no better prospects might still be finished.
  if board.delays_for_rest == delays_before {
    hopeless.get_or_insert(left, []).push(prospects)
  } else {
    @cluster_dead_ends += 1
  }

  none
}
