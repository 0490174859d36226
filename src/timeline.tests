type Start = Int where 0 <= it <= 60
type Few = Int where 0 <= it <= 8

fn timeline_of(spans: [(Start, Few)]) -> Timeline {
  var timeline = Timeline()
  for (start, more) in spans { timeline.add(Span { start, end: start + 1 + more }) }
  timeline
}

test "spans that overlap are joined, and those that only touch can be removed alone" {
  var timeline = timeline_of([(20, 4), (0, 4), (8, 1), (3, 5), (10, 4)])
  timeline.remove(Span { start: 10, end: 15 })
  expect timeline.spans == [Span { start: 0, end: 10 }, Span { start: 20, end: 25 }]
}

test "the first free start is the one that trying each second finds" (
  spans: List<(Start, Few)>,
  from: Start,
  more: Few,
  gap: Few,
) {
  var expected: Int = from
  while spans.any(
    ((start, extra)) => start < expected + 1 + more + gap and expected - gap < start + 1 + extra
  ) {
    expected += 1
  }

  var steps = 0
  found = timeline_of(spans).first_free(edit steps, from, 60, 1 + more, gap)
  expect if expected <= 60 { found == expected } else { found > 60 }
}

fn is_rested_with(timeline: Timeline, report: Span, reporter: Reporter) -> Bool {
  var first = -100, last = -100
  for span in (timeline.spans + [report]).sorted_by(each => each.start) {
    if span.start - last >= reporter.rest_seconds { first = span.start }
    last = span.end
    if last - first > reporter.stretch_seconds { return false }
  }

  true
}

test "the search for rest accepts just the starts that leave it, and skips none of them" (
  spans: List<(Start, Few)>,
  stretch: Start,
  rest: Few,
) {
  reporter = Reporter { stretch_seconds: 9 + stretch / 3, rest_seconds: rest }
  var timeline = Timeline(), steps = 0
  for (start, more) in spans {
    if timeline.first_free(edit steps, start, start, 1 + more) != start { continue }

    report = Span { start, end: start + 1 + more }
    next = timeline.next_rested(edit steps, report, reporter)
    expect next >= start and (next == start) == is_rested_with(timeline, report, reporter)
    for skipped in start..next {
      is_free = timeline.first_free(edit steps, skipped, skipped, 1 + more) == skipped
      later = Span { start: skipped, end: skipped + 1 + more }
      expect not (is_free and is_rested_with(timeline, later, reporter))
    }

    if next == start { timeline.add(report) }
  }
}
