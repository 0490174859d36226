// A minute on air, after which the reporter needs 10 seconds to switch, and the line 5.
fn minute(station: Str, reporter: Str, line: Str, start: u16, is_shared: Bool = false) -> Airing {
  cue = Cue { line, start, end: Int(start) + 60, is_shared }
  Airing { station, id: "1", reporter, cue, reporter_switch: 10, line_switch: 5 }
}

test "a reporter, a line and a station each need their own gap between reports" {
  first = minute("a", "maya", "one", 0)
  (station, reporter, line, soonest) = each(
    ("b", "maya", "two", u16(70)),
    ("b", "omar", "one", u16(65)),
    ("a", "omar", "two", u16(60)),
  )
  expect has_no_clash([first, minute(station, reporter, line, soonest)])
  expect not has_no_clash([first, minute(station, reporter, line, soonest - 1)])
}

test "only a shared report, on one line, may have several stations" {
  first = minute("a", "maya", "one", 0, is_shared: true)
  expect has_no_clash([first, minute("b", "maya", "one", 0, is_shared: true)])
  expect not has_no_clash([first, minute("b", "maya", "one", 0)])
  expect not has_no_clash([first, minute("b", "maya", "two", 0, is_shared: true)])
  expect not has_no_clash([first, minute("b", "omar", "one", 0, is_shared: true)])
  expect not has_no_clash([first, first])
}

test "a stretch ends only at a whole rest" {
  reporter = Reporter { stretch_seconds: 130, rest_seconds: 100 }
  var airings: List<Airing> = [minute("a", "maya", "one", 0), minute("b", "maya", "one", 70)]
  expect is_rested(airings, reporter)
  expect is_rested(airings + [minute("c", "maya", "one", 230)], reporter)
  expect not is_rested(airings + [minute("c", "maya", "one", 229)], reporter)
}
