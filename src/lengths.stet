// Finds the longest cue that a request can have. A shorter report fits wherever a longer one does,
// so that takes only a few tries.
import ./board { Board, Change, Report }
import ./group { Group, Want }
import ./shot { Length }

// Keeps the change for the highest number, from `low` through `high`, for which the attempt works.
// It gives up at once if `low` doesn't.
pub fn highest(
  edit board: Board,
  low: Int,
  high: Int,
  attempt: fn(edit Board, Int) -> Change?,
) -> Change? {
  if low > high { return none }

  var best = try attempt(edit board, low), works = low, too_high = high + 1
  while too_high - works > 1 {
    // Taking a station out of a shared report compares the rest with each other.
    board.steps += best.before.sum(
      Report { group, .. } => 2 * group.members.size * (group.members.size + 64)
    )

    middle = (works + too_high) / 2
    board.replace(best.after, best.before)
    if attempt(edit board, middle) is some(change) {
      best = change
      works = middle
    } else {
      board.replace(best.before, best.after)
      too_high = middle
    }
  }

  best
}

// Gives the request the longest cue of at least `least` that changes nobody else's time: free time,
// or else a report as it stands.
pub fn take_longest(edit board: Board, want: Want, least: Int) -> Change? {
  highest(edit board, least, want.seconds, (same, seconds) => {
    group = Group(want, seconds)
    slot = same.first_slot(group) else return same.join(want, seconds)
    same.seat(want, Report { group, slot })
  })
}

pub fn is_short(board: Board, want: Want) -> Bool {
  want.is_flexible() and board.length_of(want) is some(seconds) and seconds < want.seconds
}

// Makes the request's report as long as free time allows, up to `most`, for all of its stations. It
// keeps its start if that gives it as much.
pub fn extend(edit board: Board, want: Want, most: Length) -> Change? {
  report = copy try board.report_of(want)
  highest(
    edit board,
    report.group.seconds + 1,
    min(most, report.group.max_seconds),
    (same, seconds) => {
      group = report.group.with_length(seconds)
      same.release(report)
      slot = same.slot_like(group, report.slot) else same.first_slot(group)
      same.hold(report)

      change = Change { before: [report], after: [Report { group, slot: try slot }] }
      same.replace(change.before, change.after)
      change
    },
  )
}

// Takes the request out of its report, if it can have a longer one in free time or by joining.
pub fn switch_to_longer(edit board: Board, want: Want) -> Change? {
  take_longest(edit board, want, (try board.length_of(want)) + 1)
}
