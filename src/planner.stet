// Decides who goes on air when. It only proposes: safety.stet checks its answer before it's saved.
import ./board { Board, Report }
import ./group { Group, Want }
import ./night { Night }

// Books every waiting request that it can, the oldest first.
pub fn replan(edit night: Night, now: Int) {
  var board = Board(night, now)
  queue = board.wants.sorted_by(want => night.entries[want.entry].id[..])
  for want in queue {
    if board.slot_of(want) is none { _ = book_alone(edit board, want) }
  }

  for want in queue {
    if board.cue_of(want) is some(cue) { night.entries[want.entry].shot.book(cue) }
  }
}

fn book_alone(edit board: Board, want: Want) -> Bool {
  group = Group(want)
  slot = board.first_slot(group) else return false
  board.place(Report { group, slot })
  true
}
