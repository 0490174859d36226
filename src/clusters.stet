// Finds the small sets of requests that could be in each other's way, directly or through one
// another, and in nobody else's. Any two could be on one line, so their reporters needn't match.
import graph
import ./group { Want }

pub const max_size = 6

// `labels` has one for each of the night's entries. `members` leaves out the crowds, and those who
// are on their own.
pub type Clusters { labels: List<Size>, members: Map<Size, List<Want>> }

// Two requests are linked if they could air less than `line_gap` apart, or less than their
// reporter's gap if they want the same one. `wants` are in the order that their ranges begin.
pub fn Clusters.new(wants: [Want], entries: Size, line_gap: Int, reporter_gaps: [Int]) -> Clusters {
  // Of those so far, one that's linked to the next is also linked to the one that can end last.
  var sets = graph.UnionFind(), last_of_all: Want? = none
  var last_by_reporter: List<Want?> = List.filled(reporter_gaps.size, none)
  for want in wants {
    link(edit sets, edit last_of_all, want, line_gap)
    link(edit sets, edit last_by_reporter[want.reporter], want, reporter_gaps[want.reporter])
  }

  labels = sets.labels(entries)
  var sizes = List.filled(entries, 0), members = Map<Size, List<Want>>()
  for label in labels { sizes[label] += 1 }
  for want in wants {
    label = labels[want.entry]
    if 1 < sizes[label] <= max_size { members.get_or_insert(label, []).push(want) }
  }

  Clusters { labels, members }
}

fn link(edit sets: graph.UnionFind, edit last: Want?, want: Want, gap: Int) {
  if last is some(other) {
    if want.range.earliest < other.last_end() + gap { _ = sets.union(other.entry, want.entry) }
    if want.last_end() <= other.last_end() { return }
  }

  last = want
}

// Returns the request's cluster, including itself, or nobody if it isn't in one.
pub fn Clusters.of(self, want: Want) -> [Want] { @members.get(@labels[want.entry]) else [] }

// Marks everyone who is in a cluster with a marked entry.
pub fn Clusters.spread(self, edit marks: [Bool]) {
  for _, cluster in @members {
    if not cluster.any(want => marks[want.entry]) { continue }
    for want in cluster { marks[want.entry] = true }
  }
}
