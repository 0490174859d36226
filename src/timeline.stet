// The times at which one reporter, line or station is busy.
import ./resources { Reporter }

// From `start` until just before `end`.
pub data Span { start: Int, end: Int } where start < end

pub fn Span.overlaps(self, other: Span) -> Bool { @start < other.end and other.start < @end }

// The searches below add to `steps`: one for each span that they walk, and this for finding the
// first.
const steps_to_find = 16

// The spans are in order, and don't overlap.
pub type Timeline { pub readonly spans: List<Span> = [] }

pub fn Timeline.new() -> Timeline { Timeline {} }

pub fn Timeline.of(spans: [Span]) -> Timeline {
  var timeline = Timeline()
  for span in spans.sorted_by(each => each.start) { timeline.add(span) }
  timeline
}

// Returns the position of the first span that ends after this second.
pub fn Timeline.position(self, second: Int) -> Size {
  @spans.partition_point(span => span.end <= second)
}

// Returns the spans that overlap this time.
pub fn Timeline.during(self, time: Span) -> [Span] {
  @spans[@position(time.start)..@spans.partition_point(span => span.start < time.end)]
}

// Joins the span to any that it overlaps.
pub fn Timeline.add(edit self, span: Span) {
  at = @position(span.start)
  var whole = span
  while @spans.get(at) is some(next) and next.start < whole.end {
    whole = Span { start: min(whole.start, next.start), end: max(whole.end, next.end) }
    _ = @spans.remove(at)
  }

  @spans.insert(at, whole)
}

pub fn Timeline.remove(edit self, span: Span) {
  if @spans.remove(@position(span.start)) != span { panic("that span isn't on the timeline") }
}

// Adding a span, and removing it again, moves all that come after it.
pub fn Timeline.steps_to_edit(self, span: Span) -> Int {
  steps_to_find + (@spans.size - @position(span.start)) / 2
}

// Returns the first start, from `from` on, that leaves `gap` seconds on each side of a report. If
// there's none through `latest`, it returns some later second.
pub fn Timeline.first_free(
  self,
  edit steps: Int,
  from: Int,
  latest: Int,
  seconds: Int,
  gap: Int = 0,
) -> Int {
  var start = from, walked: Size = 0
  for span in @spans[@position(from - gap)..] {
    if start > latest or start + seconds + gap <= span.start { break }
    start = span.end + gap
    walked += 1
  }

  steps += steps_to_find + walked
  start
}

// Returns `report.start` if a report in this free time would leave the reporter their rest.
// Otherwise it returns a later start to try, and none before that would do.
pub fn Timeline.next_rested(self, edit steps: Int, report: Span, reporter: Reporter) -> Int {
  at = @position(report.start)
  var first = report.start, last = report.end, walked: Size = 0
  for span in reverse @spans[..at] {
    if first - span.end >= reporter.rest_seconds { break }
    first = span.start
    walked += 1
  }

  for span in @spans[at..] {
    if span.start - last >= reporter.rest_seconds { break }
    last = span.end
    walked += 1
  }

  steps += steps_to_find + walked
  if last - first <= reporter.stretch_seconds { return report.start }
  if first < report.start {
    @spans[at - 1].end + reporter.rest_seconds
  } else {
    last - reporter.stretch_seconds
  }
}
