// A time for which the desk takes reporters or lines away from the stations.
import ./times { Second }

pub type Scope = everyone | only(reporters: List<Text>, lines: List<Text>)

// From `start` until just before `end`. The desk doesn't wait for anyone to switch, but whatever it
// took needs its usual time to switch back.
pub data Interruption { reason: Text, start: Second, end: Second, scope: Scope } where start < end

pub fn Interruption.takes_reporter(self, name: Str) -> Bool {
  match @scope {
    :everyone => true
    :only(reporters, _) => reporters.has(name)
  }
}

pub fn Interruption.takes_line(self, name: Str) -> Bool {
  match @scope {
    :everyone => true
    :only(_, lines) => lines.has(name)
  }
}
