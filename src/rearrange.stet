// Makes room for a request by moving other reports within their ranges, or by merging some. Finding
// the best layout is NP-hard, so this is a search of bounded size, which starts from the layout as
// it is and disturbs only the reports that get in the way.
import ./board { Board, Change, Report }
import ./group { Group, Want }
import ./shot { Length }

const max_nearby = 24
const max_rounds = 20

// The reports that have to find a new time, in the order that they choose, and those that keep
// theirs if they can.
type Layout { movers: List<Group>, stayers: List<Report> }

// Where a report is in a layout.
type Place = mover(Size) | stayer(Size)

pub type Means = moving | moving_and_merging

// A cue of at least `seconds` for this request, for which each other report may give up `trim`.
// Among a handful, a `newcomer` that others were shortened for keeps only its minimum.
pub data Goal { want: Want, seconds: Length, means: Means, trim: Size = 0, newcomer: Want? = none }

// Books the request and keeps every other report booked, or returns none and changes nothing.
pub fn make_room(edit board: Board, goal: Goal) -> Change? {
  group = Group(goal.want, goal.seconds)
  own = board.reports_near(group, max_nearby, reporter => reporter == group.reporter)
  if make_room_among(edit board, goal, own) is some(change) { return change }

  // In a wide range, the reports that could be merged may be far apart.
  if goal.means is :moving_and_merging {
    shareable = board.shareable_reports(group, max_nearby)
    if not shareable.all(report => own.has(report))
        and make_room_among(edit board, goal, shareable) is some(change) {
      return change
    }
  }

  // Other reporters' reports only matter if a line or a station is what's short.
  anyones = board.reports_near(group, max_nearby, _ => true)
  if anyones.all(report => report.group.reporter == group.reporter) { return none }
  make_room_among(edit board, goal, anyones)
}

fn make_room_among(edit board: Board, goal: Goal, nearby: [Report]) -> Change? {
  if goal.trim > 0 and nearby.all(report => report.group.seconds == report.group.min_seconds) {
    return none
  }

  for report in nearby { board.lift(report) }

  stayers = nearby.map(Report { group, slot } => Report { group: group.shortened(goal.trim), slot })
  var layout = Layout { movers: [Group(goal.want, goal.seconds)], stayers }
  for _ in 0..max_rounds {
    var placed = List<Report>()
    stuck = layout.place_until_stuck(edit board, edit placed)
      else return Change { before: nearby, after: placed }

    for report in placed { board.lift(report) }
    if stuck == :mover(0) { break }  // It doesn't fit even by itself.
    if not (goal.means is :moving_and_merging and layout.merge(edit board, stuck)) {
      layout.promote(stuck)
    }
  }

  for report in nearby { board.place(report) }
  none
}

// Places every report, or else says which one found no slot.
fn Layout.place_until_stuck(self, edit board: Board, edit placed: List<Report>) -> Place? {
  for at, group in @movers {
    slot = board.first_slot(group) else return :mover(at)
    placed.push(Report { group, slot })
    board.place(Report { group, slot })
  }

  // All who can stay do so before the others look for a new time.
  var ousted = List<Size>()
  for at, Report { group, slot: before } in @stayers {
    if board.slot_like(group, before) is some(slot) {
      placed.push(Report { group, slot })
      board.place(Report { group, slot })
    } else {
      ousted.push(at)
    }
  }

  for at in ousted.sorted_by(each => @stayers[each].group.range.latest) {
    group = @stayers[at].group
    slot = board.first_slot(group) else return :stayer(at)
    placed.push(Report { group, slot })
    board.place(Report { group, slot })
  }

  none
}

// Merges the report that was stuck with another, if they could go on air together somewhere. It
// prefers one that has to move anyway.
fn Layout.merge(edit self, edit board: Board, stuck: Place) -> Bool {
  group = copy @group_at(stuck)
  places = List.filled_by(@movers.size, at => Place.mover(at))
    + List.filled_by(@stayers.size, at => Place.stayer(at))
  for place in places {
    // It can't merge with itself, which has the same stations.
    merged = (copy group).merged(@group_at(place)) else continue
    if board.first_slot(merged) is none { continue }

    @movers.retain(mover => not merged.members.has(mover.members[0]))
    @stayers.retain(stayer => not merged.members.has(stayer.group.members[0]))
    @add_mover(merged)
    return true
  }

  false
}

// Lets the report that was stuck choose sooner in the next round.
fn Layout.promote(edit self, stuck: Place) {
  match stuck {
    :mover(at) => @movers[..=at].rotate_right(1)
    :stayer(at) => @add_mover(@stayers.remove(at).group)
  }
}

fn Layout.add_mover(edit self, take group: Group) {
  at = @movers.find_where(mover => mover.range.latest > group.range.latest) else @movers.size
  @movers.insert(at, group)
}

fn Layout.group_at(self, place: Place) -> read Group {
  match place {
    :mover(at) => @movers[at]
    :stayer(at) => @stayers[at].group
  }
}
