// The schedule counts in whole seconds since 1970.
import time { Timestamp }

pub type Second = Int where 0 <= it <= 1 << 38

pub const day = 86_400

// No cue is given, and none is moved to suit another station, with less than this to go.
pub const notice = 30

// Returns the second that's running at this moment.
pub fn second_of(moment: Moment) -> Int { moment.round_down(1s).seconds() }

// Returns the first whole second that isn't before this time.
pub fn round_up(at: Timestamp) -> Int {
  (seconds, nanos) = at.to_parts()
  if nanos > 0 { seconds + 1 } else { seconds }
}

pub fn round_down(at: Timestamp) -> Int { at.to_parts().0 }

// Returns none for a time that a caller can't mean: one before 1970, or over a year from now.
pub fn within_reach(second: Int, now: Int) -> Second? {
  if second <= now + 366 * day { Second.of(second) } else { none }
}

pub fn timestamp(second: Int) -> Timestamp { Timestamp.of(Moment.from_seconds(second)) }

expect round_up(Timestamp.parse("1970-01-01T00:00:07.001Z")) == 8
expect round_up(Timestamp.parse("1970-01-01T01:00:07+01:00")) == 7
expect round_down(Timestamp.parse("1970-01-01T00:00:07.999Z")) == 7
expect within_reach(-1, 0) is none and within_reach(367 * day, 0) is none
