// Decides who goes on air when. It only proposes: safety.stet checks its answer before it's saved.
import ./board { Board, Report }
import ./group { Group, Want }
import ./night { Entry, Night }
import ./rearrange
import ./shot { Cue }
import ./times

// So that one change can't hold up the others for long. The rest still get any time that's free.
const max_searches = 200

// Books every waiting request that it can, the oldest first. It moves other reports only for those
// that `is_affected` picks, since a search for the rest has failed before.
pub fn replan(edit night: Night, now: Int, is_affected: fn(Entry) -> Bool) {
  var board = Board(night, now)
  queue = board.wants.sorted_by(want => night.entries[want.entry].id[..])
  var searches = 0
  for want in queue {
    if board.slot_of(want) is not none or book_alone(edit board, want) { continue }
    if searches < max_searches and is_affected(night.entries[want.entry]) {
      searches += 1
      search(edit board, want)
    } else {
      _ = board.join(want)
    }
  }

  // One booking may open a way in for a request that came before it in the queue.
  while book_what_fits(edit board, queue) {}

  for want in queue {
    if board.cue_of(want) is some(cue) { night.entries[want.entry].shot.book(cue) }
  }

  unmark_lone_reports(edit night, now)
}

fn book_alone(edit board: Board, want: Want) -> Bool {
  group = Group(want)
  slot = board.first_slot(group) else return false
  board.place(Report { group, slot })
  true
}

// Nobody is merged until the search for a report of their own has failed.
fn search(edit board: Board, want: Want) {
  _ = rearrange.make_room(edit board, Group(want), :moving)
    or board.join(want)
    or rearrange.make_room(edit board, Group(want), :moving_and_merging)
}

// Returns whether it booked any.
fn book_what_fits(edit board: Board, queue: [Want]) -> Bool {
  var has_booked = false
  for want in queue {
    if board.slot_of(want) is none and (book_alone(edit board, want) or board.join(want)) {
      has_booked = true
    }
  }

  has_booked
}

// A firm report stays where it is when its other stations drop out, but it's no longer shared.
fn unmark_lone_reports(edit night: Night, now: Int) {
  var stations = Map<(Text, Int), List<Size>>()  // by line and start
  for at, entry in night.entries {
    if entry.shot.cue is some(cue) and cue.is_shared and now < cue.start < now + times.notice {
      stations.get_or_insert((cue.line, cue.start), []).push(at)
    }
  }

  for _, entries in stations {
    if entries is [only] and night.entries[only].shot.cue is some(cue) {
      night.entries[only].shot.book(Cue { ..cue, is_shared: false })
    }
  }
}
