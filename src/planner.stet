// Decides who goes on air when. It only proposes: safety.stet checks its answer before it's saved.
import ./board { Board, Change, Report, Slot }
import ./effort { Limits }
import ./group { Group, Want }
import ./handful
import ./lengths
import ./night { Entry, Night }
import ./rearrange { Goal, Means }
import ./shot { Cue, Length }
import ./timeline { Span, Timeline }
import ./times

// No report has more seconds than this to give up.
const most_to_trim = 3_600

// Displaced stations go first, starting with the one whose range ends soonest. The rest go in the
// order that they asked.
fn place_in_queue(entry: Entry) -> (Int, Str) {
  (if entry.shot.was_displaced { entry.shot.ask.range.latest } else { Int.max_value() }, entry.id)
}

fn switched(take entry: Entry, reporter: Str) -> Entry {
  entry.shot.set_reporter(reporter)
  entry
}

// Switching to another reporter costs nobody their place.
pub proof fn switching_keeps_the_place(entry: Entry, reporter: Str) {
  claim place_in_queue(switched(entry, reporter)) == place_in_queue(entry)
}

// Nobody loses a booking, and what each station asked for and agreed to is as it was.
spec fn only_gives_cues(before: [Entry], after: [Entry]) -> Bool {
  after.size == before.size and every at in 0..before.size {
    (was, new) = (before[at], after[at])
    (new.station, new.id, new.shot.ask) == (was.station, was.id, was.shot.ask)
      and new.shot.has_consented == was.shot.has_consented
      and new.shot.is_canceled == was.shot.is_canceled
      and new.shot.cuts == was.shot.cuts
      and (was.shot.cue is none or new.shot.cue is not none)
  }
}

// Books every waiting request that it can. It moves other reports only for those that `is_affected`
// picks, those near time that the caller has `freed` or that it frees itself, and others in their
// handful, since a search for the rest has failed before.
pub fn replan(
  edit night: Night,
  now: Int,
  is_affected: fn(Entry) -> Bool,
  limits: Limits = Limits {},
  freed: Span? = none,
) {
  claim only_gives_cues(old night.entries, night.entries)

  var board = Board(night, now, limits)
  queue = board.wants.sorted_by(want => place_in_queue(night.entries[want.entry]))
  consented_first = queue.sorted_by(want => night.entries[want.entry].shot.ask.format is :shared)
  var affected = night.entries.map(is_affected)
  if freed is some(time) { board.mark_near(Timeline.of([time]), edit affected) }

  // Each of these may open time for another, and those who are waiting get it first. It ends
  // because a step books someone, or else passes a new cue up the queue, or else lengthens a cue,
  // or else adds a report, or else moves one back to its time or its line, and none undoes an
  // earlier kind.
  var handfuls = handful.Searches(board, affected), wide_searches = limits.wide_searches
  while book_waiting(edit board, edit handfuls, affected, queue, wide_searches)
      or pass_up_the_queue(edit board, edit affected, queue)
      or extend_reports(edit board, affected, queue)
      or lengthen_any(edit board, affected, queue, lengths.switch_to_longer)
      or lengthen_any(
        edit board,
        affected,
        queue,
        (same, want) => make_whole(edit same, edit handfuls, want),
      )
      or for_any(
        edit board,
        affected,
        consented_first,
        (same, want) => split_off(edit same, edit handfuls, want),
      )
      or for_any(edit board, affected, queue, move_back)
      or for_any(edit board, affected, queue, return_to_line) {
    if board.may_search() { board.mark_near(board.vacated(), edit affected) }
    handfuls.start_again(board, affected)
    wide_searches = 0  // Only the search among a handful is worth repeating.
  }

  for want in queue {
    if board.cue_of(want) is some(cue) { night.entries[want.entry].shot.book(cue) }
  }

  unmark_lone_reports(edit night, now)
}

// When the steps run short, the last go to those whom the change affects. So a crowd that can't be
// served doesn't keep a new request from time that's free.
fn has_turn(edit board: Board, affected: [Bool], want: Want) -> Bool {
  board.steps += 16
  board.may_search() or (affected[want.entry] and board.steps < board.limits.last_step)
}

fn book_alone(edit board: Board, want: Want) -> Bool {
  group = Group(want, want.seconds)
  slot = board.first_slot(group) else return false
  board.place(Report { group, slot })
  true
}

// Gives each waiting request its turn, and returns whether any was booked.
fn book_waiting(
  edit board: Board,
  edit handfuls: handful.Searches,
  affected: [Bool],
  queue: [Want],
  wide_searches: Int,
) -> Bool {
  var searches = 0
  is_anyone_flexible = queue.any(want => want.is_flexible())
  for_any(edit board, affected, queue, (same, want) => {
    if same.slot_of(want) is not none { return false }
    if book_alone(edit same, want) { return true }

    has_time =
      searches < wide_searches and same.placements < same.limits.placements and same.may_search()
    may_search_widely = has_time and affected[want.entry]
    if may_search_widely { searches += 1 }

    search(edit same, edit handfuls, want, want.seconds, may_search_widely) is not none
      or book_shorter(edit same, edit handfuls, want, may_search_widely)
      or (is_anyone_flexible and shorten_others(edit same, edit handfuls, want, may_search_widely))
  })
}

// A search may find room for one request that it missed, or never looked for, for another that's
// the same. So each cue that this call has given goes to the first who waits for it and can take
// it.
fn pass_up_the_queue(edit board: Board, edit affected: [Bool], queue: [Want]) -> Bool {
  var waiting = Map<Want, List<Want>>(), has_worked = false  // those so far, by their terms
  for want in queue {
    if board.original_slot_of(want) is not none { continue }

    edit ahead = waiting.get_or_insert(want.terms(), [])
    board.steps += 64
    if board.slot_of(want) is not none {
      if ahead.is_empty() or not has_turn(edit board, affected, want) { continue }

      taker = ahead.remove(board.hand_over(want, ahead) else continue)
      if affected[want.entry] { affected[taker.entry] = true }
      has_worked = true
    }

    ahead.push(want)
  }

  has_worked
}

// Nobody is merged until the searches for a report of their own have failed.
fn search(
  edit board: Board,
  edit handfuls: handful.Searches,
  want: Want,
  seconds: Length,
  may_search_widely: Bool,
  trim: Size = 0,
) -> Change? {
  moving = Goal { want, seconds, means: :moving, trim }
  merging = Goal { ..moving, means: :moving_and_merging }
  make_room(edit board, edit handfuls, moving, may_search_widely)
    else board.join(want, seconds, trim)
    else make_room(edit board, edit handfuls, merging, may_search_widely)
}

// The wide search moves fewer reports, and the search among a handful merges fewer.
fn make_room(
  edit board: Board,
  edit handfuls: handful.Searches,
  goal: Goal,
  may_search_widely: Bool,
) -> Change? {
  if not may_search_widely { return handfuls.make_room(edit board, goal) }

  match goal.means {
    :moving => rearrange.make_room(edit board, goal) else handfuls.make_room(edit board, goal)
    :moving_and_merging =>
      handfuls.make_room(edit board, goal) else rearrange.make_room(edit board, goal)
  }
}

// Others are moved only if there's no cue without that, and merged only if moving isn't enough.
fn book_shorter(
  edit board: Board,
  edit handfuls: handful.Searches,
  want: Want,
  may_search_widely: Bool,
) -> Bool {
  if not want.is_flexible() { return false }
  if lengths.take_longest(edit board, want, want.min_seconds) is not none { return true }

  Means.all.any(means => {
    lengths.highest(edit board, want.min_seconds, want.seconds - 1, (same, seconds) => {
      make_room(edit same, edit handfuls, Goal { want, seconds, means }, may_search_widely)
    }) is not none
  })
}

// Books the request at its minimum, so that whoever gives up most gives up as little as can be.
fn shorten_others(
  edit board: Board,
  edit handfuls: handful.Searches,
  want: Want,
  may_search_widely: Bool,
) -> Bool {
  change = lengths.highest(edit board, -most_to_trim, -1, (same, gain) => {
    search(edit same, edit handfuls, want, want.min_seconds, may_search_widely, trim: -gain)
  }) else return false

  // The search shortened all that it looked at. They get back what it didn't need, before anyone
  // else can take that.
  for was in change.before {
    _ = lengths.extend(edit board, was.group.members[0], was.group.seconds)
  }

  for was in change.before {
    for other in was.group.members {
      left = board.length_of(other) else panic("the search dropped a booking")
      _ = lengths.highest(edit board, left + 1, was.group.seconds, (same, seconds) => {
        handfuls.make_room(edit same, Goal { want: other, seconds, means: :moving })
      })
    }
  }

  give_back_in_cluster(edit board, edit handfuls, want, change)
  true
}

// Gives each in the `newcomer`'s cluster as much as any layout can of what this call has taken from
// it. One that gave way to an earlier request may now fit in what another has given up.
fn give_back_in_cluster(
  edit board: Board,
  edit handfuls: handful.Searches,
  newcomer: Want,
  change: Change,
) {
  cluster = board.widest_cluster(newcomer)
  for means in Means.all {
    for want in cluster {
      left = board.length_of(want) else continue
      was = change.before.first_where(report => report.group.members.has(want))
      had = max(was?.group.seconds else 0, board.original_length_of(want))
      _ = lengths.highest(edit board, left + 1, had, (same, seconds) => {
        handfuls.make_room_in_cluster(edit same, Goal { want, seconds, means, newcomer })
      })
    }
  }
}

// Takes the step for every request that has a turn, and returns whether it worked for any.
fn for_any(
  edit board: Board,
  affected: [Bool],
  queue: [Want],
  step: fn(edit Board, Want) -> Bool,
) -> Bool {
  var has_worked = false
  for want in queue {
    if has_turn(edit board, affected, want) and step(edit board, want) { has_worked = true }
  }

  has_worked
}

// Takes the step for every short request that has a turn, and returns whether it worked for any.
// Time that one moves out of is held for those who wait, so that the next can't take it first.
fn lengthen_any(
  edit board: Board,
  affected: [Bool],
  queue: [Want],
  step: fn(edit Board, Want) -> Change?,
) -> Bool {
  short = queue.filter(want => lengths.is_short(board, want))
  if short.is_empty() { return false }

  var waiting = queue.filter(want => board.slot_of(want) is none), held = List<Report>()
  has_worked = for_any(edit board, affected, short, (same, want) => {
    change = step(edit same, want) else return false
    for time in change.vacated() { held += hold_for_waiting(edit same, edit waiting, time) }
    true
  })

  for report in held { board.release(report) }
  has_worked
}

// Holds the least time for each who now has room near this time, and takes them off the list.
fn hold_for_waiting(edit board: Board, edit waiting: List<Want>, time: Span) -> List<Report> {
  var held = List<Report>()
  board.steps += 8 * waiting.size
  waiting.retain(want => {
    if not board.around(want).overlaps(time) { return true }

    group = Group(want, want.min_seconds)
    report = Report { group, slot: board.first_slot(group) else return true }
    board.hold(report)
    held.push(report)
    false
  })

  held
}

// A shared report is tried once, when the first of its stations has its turn.
fn extend_reports(edit board: Board, affected: [Bool], queue: [Want]) -> Bool {
  var tried = Set<Slot?>()
  lengthen_any(edit board, affected, queue, (same, want) => {
    if tried.has(same.slot_of(want)) { return none }

    change = lengths.extend(edit same, want, want.seconds)
    tried.add(same.slot_of(want))
    change
  })
}

// Gives a short request its whole length, if moving a handful of others makes room for that.
fn make_whole(edit board: Board, edit handfuls: handful.Searches, want: Want) -> Change? {
  if not lengths.is_short(board, want) { return none }
  handfuls.make_room(edit board, Goal { want, seconds: want.seconds, means: :moving })
}

// Gives a station that's sharing a report of its own, if there's free time for one, or if moving a
// handful of others makes it. It's as long as the one that it leaves.
fn split_off(edit board: Board, edit handfuls: handful.Searches, want: Want) -> Bool {
  if not (board.report_of(want) is some(current) and current.group.members.size > 1) {
    return false
  }

  seconds = board.length_of(want) else panic("it was just found")
  alone = Group(want, seconds)
  slot = original_slot(edit board, alone)
    else board.first_slot(alone)
    else return handfuls.make_room(edit board, Goal { want, seconds, means: :moving }) is not none

  _ = board.seat(want, Report { group: alone, slot })
  true
}

// A search may move a report out of a time that it then doesn't use.
fn move_back(edit board: Board, want: Want) -> Bool {
  if board.original_slot_of(want) is none or has_original_start(board, want) { return false }

  report = copy board.report_of(want) else panic("the planner dropped a booking")
  if report.group.members.any(member => has_original_start(board, member)) { return false }

  board.lift(report)
  slot = original_slot(edit board, report.group)
  board.place(Report { group: report.group, slot: slot else report.slot })
  slot is not none
}

// A search may also leave a report at its time, but on another line, when its own is free.
fn return_to_line(edit board: Board, want: Want) -> Bool {
  before = board.original_slot_of(want) else return false
  if board.slot_of(want) == before or not has_original_start(board, want) { return false }

  report = copy board.report_of(want) else panic("it has its original start")
  board.lift(report)
  is_free = board.slot_like(report.group, before) == before
  board.place(Report { group: report.group, slot: if is_free { before } else { report.slot } })
  is_free
}

fn has_original_start(board: Board, want: Want) -> Bool {
  board.slot_of(want)?.start == board.original_slot_of(want)?.start
}

// Returns a free slot that starts when one of the group's stations was last told.
fn original_slot(edit board: Board, group: Group) -> Slot? {
  for want in group.members {
    before = board.original_slot_of(want) else continue
    if board.slot_like(group, before) is some(slot) { return slot }
  }

  none
}

// A firm report stays where it is when its other stations drop out, but it's no longer shared.
fn unmark_lone_reports(edit night: Night, now: Int) {
  var stations = Map<(Text, Int), List<Size>>()  // by line and start
  for at, entry in night.entries {
    if entry.shot.cue is some(cue) and cue.is_shared and now < cue.start < now + times.notice {
      stations.get_or_insert((cue.line, cue.start), []).push(at)
    }
  }

  for _, entries in stations {
    if entries is [only] and night.entries[only].shot.cue is some(cue) {
      night.entries[only].shot.book(Cue { ..cue, is_shared: false })
    }
  }
}
