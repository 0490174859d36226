// Makes room for a request by moving other reports within their ranges. Finding the best layout is
// NP-hard, so this is a search of bounded size, which moves only the reports that are in the way.
import ./board { Board, Report }
import ./group { Group }

const max_nearby = 24
const max_rounds = 20

// The reports that have to find a new time, in the order that they choose, and those that keep
// theirs if they can.
type Layout { movers: List<Group>, stayers: List<Report> }

type Stuck = mover(Size) | stayer(Size)

// Books the group and keeps every other report booked, or returns false and changes nothing.
pub fn make_room(edit board: Board, group: Group) -> Bool {
  // Other reporters' reports only matter if a line or a station is what's short.
  own = board.reports_near(group, max_nearby, reporter => reporter == group.reporter)
  if make_room_among(edit board, group, own) { return true }

  anyones = board.reports_near(group, max_nearby, _ => true)
  anyones.any(report => report.group.reporter != group.reporter)
    and make_room_among(edit board, group, anyones)
}

fn make_room_among(edit board: Board, group: Group, nearby: [Report]) -> Bool {
  for report in nearby { board.lift(report) }

  var layout = Layout { movers: [group], stayers: nearby }
  for _ in 0..max_rounds {
    stuck = layout.try_on(edit board) else return true
    if stuck == :mover(0) { break }  // It doesn't fit even by itself.
    layout.promote(stuck)
  }

  for report in nearby { board.place(report) }
  false
}

// Places every report, or else leaves the board as it was and says which one found no slot.
fn Layout.try_on(self, edit board: Board) -> Stuck? {
  var placed = List<Report>()
  stuck = try @place_until_stuck(edit board, edit placed)
  for report in placed { board.lift(report) }
  stuck
}

fn Layout.place_until_stuck(self, edit board: Board, edit placed: List<Report>) -> Stuck? {
  for at, group in @movers {
    slot = board.first_slot(group) else return :mover(at)
    placed.push(Report { group, slot })
    board.place(Report { group, slot })
  }

  // All who can stay do so before the others look for a new time.
  var ousted = List<Size>()
  for at, Report { group, slot: before } in @stayers {
    if board.slot_like(group, before) is some(slot) {
      placed.push(Report { group, slot })
      board.place(Report { group, slot })
    } else {
      ousted.push(at)
    }
  }

  for at in ousted.sorted_by(each => @stayers[each].group.range.latest) {
    group = @stayers[at].group
    slot = board.first_slot(group) else return :stayer(at)
    placed.push(Report { group, slot })
    board.place(Report { group, slot })
  }

  none
}

// Lets the report that was stuck choose sooner in the next round.
fn Layout.promote(edit self, stuck: Stuck) {
  match stuck {
    :mover(at) => @movers[..=at].rotate_right(1)
    :stayer(at) => {
      group = @stayers.remove(at).group
      place = @movers.find_where(mover => mover.range.latest > group.range.latest) else @movers.size
      @movers.insert(place, group)
    }
  }
}
