// The requests that one report would serve.
import ./shot { Length, Range }

// A request as the planner sees it. `entry`, `station` and `reporter` are positions in its lists.
pub data Want {
  entry: Size,
  station: Size,
  reporter: Size,
  range: Range,
  min_seconds: Length,
  seconds: Length,
  may_share: Bool,
} where min_seconds <= seconds

pub fn Want.is_flexible(self) -> Bool { @min_seconds < @seconds }

pub fn Want.last_end(self) -> Int { @range.latest + @seconds }

// This is equal for two requests that ask for just the same, whoever made them.
pub fn Want.terms(self) -> Want { Want { ..self, entry: 0, station: 0 } }

// `seconds` is the length that's planned for the report, among those that all its stations allow.
pub type Group {
  pub readonly reporter: Size,
  pub readonly range: Range,
  pub readonly min_seconds: Length,
  pub readonly seconds: Length,
  pub readonly max_seconds: Length,
  pub readonly members: List<Want>,
}
  // Wherever in its range the report starts, that's within every station's.
  claim every want in @members {
    want.range.earliest <= @range.earliest and @range.latest <= want.range.latest
  }
  claim every want in @members { want.reporter == @reporter }
  claim @min_seconds <= @seconds <= @max_seconds
  claim every want in @members {
    want.min_seconds <= @min_seconds and @max_seconds <= want.seconds
  }
  claim @members.size <= 1 or every want in @members { want.may_share }

pub fn Group.new(want: Want, seconds: Length) -> Group {
  require want.min_seconds <= seconds <= want.seconds
  claim result.members == [want] and result.range == want.range and result.seconds == seconds

  Group {
    reporter: want.reporter,
    range: want.range,
    min_seconds: want.min_seconds,
    seconds,
    max_seconds: want.seconds,
    members: [want],
  }
}

pub fn Group.with_length(self, seconds: Length) -> Group {
  require @min_seconds <= seconds <= @max_seconds

  Group { ..self, seconds }
}

// The report's length if it gives up as many of these seconds as its stations allow.
pub fn Group.length_less(self, seconds: Size) -> Length { max(@seconds - seconds, @min_seconds) }

pub fn Group.shortened(self, seconds: Size) -> Group { @with_length(@length_less(seconds)) }

pub fn Group.can_merge(self, other: Group) -> Bool {
  max(@seconds, other.seconds) <= min(@max_seconds, other.max_seconds) and @is_compatible(other)
}

// Whether the two could merge, apart from their lengths.
pub fn Group.is_compatible(self, other: Group) -> Bool {
  @reporter == other.reporter
    and max(@range.earliest, other.range.earliest) <= min(@range.latest, other.range.latest)
    and @members.all(want => want.may_share)
    and other.members.all(
      want => want.may_share and @members.all(own => own.station != want.station)
    )
}

pub fn Group.merged(take self, other: Group) -> Group? {
  claim (result is not none) == (old self).can_merge(other)
  claim if result is some(both) { both.members == old @members + other.members }

  // Merging shortens nobody.
  claim if result is some(both) { both.seconds == max(old @seconds, other.seconds) }

  // No start that suits both is given up.
  claim if result is some(both) {
    every second: Int {
      both.range.has(second) == ((old @range).has(second) and other.range.has(second))
    }
  }

  if not @can_merge(other) { return none }

  range = Range {
    earliest: max(@range.earliest, other.range.earliest),
    latest: min(@range.latest, other.range.latest),
  }

  Group {
    reporter: @reporter,
    range,
    min_seconds: max(@min_seconds, other.min_seconds),
    seconds: max(@seconds, other.seconds),
    max_seconds: min(@max_seconds, other.max_seconds),
    members: @members + other.members,
  }
}

// The rest keep their length. Returns none if nobody is left.
pub fn Group.without(self, leaver: Want) -> Group? {
  var rest: Group? = none
  for want in @members {
    if want == leaver { continue }
    rest = match rest.take() {
      none => Group(want, @seconds)
      some(others) => others.merged(Group(want, @seconds)) else panic("they were already together")
    }
  }

  rest
}
