// The requests that one report would serve.
import ./shot { Length, Range }

// A request as the planner sees it. `entry`, `station` and `reporter` are positions in its lists.
pub data Want {
  entry: Size,
  station: Size,
  reporter: Size,
  range: Range,
  seconds: Length,
  may_share: Bool,
}

pub fn Want.last_end(self) -> Int { @range.latest + @seconds }

pub type Group {
  pub readonly reporter: Size,
  pub readonly range: Range,
  pub readonly seconds: Length,
  pub readonly members: List<Want>,
}
  // Wherever in its range the report starts, that's within every station's.
  claim every want in @members {
    want.range.earliest <= @range.earliest and @range.latest <= want.range.latest
  }
  claim every want in @members { want.reporter == @reporter and want.seconds == @seconds }
  claim @members.size <= 1 or every want in @members { want.may_share }

pub fn Group.new(want: Want) -> Group {
  claim result.members == [want] and result.range == want.range

  Group { reporter: want.reporter, range: want.range, seconds: want.seconds, members: [want] }
}

pub fn Group.can_merge(self, other: Group) -> Bool {
  @reporter == other.reporter
    and @seconds == other.seconds
    and max(@range.earliest, other.range.earliest) <= min(@range.latest, other.range.latest)
    and @members.all(want => want.may_share)
    and other.members.all(
      want => want.may_share and @members.all(own => own.station != want.station)
    )
}

pub fn Group.merged(take self, other: Group) -> Group? {
  claim (result is not none) == (old self).can_merge(other)
  claim if result is some(both) { both.members == old @members + other.members }

  // No start that suits both is given up.
  claim if result is some(both) {
    every second: Int {
      both.range.has(second) == ((old @range).has(second) and other.range.has(second))
    }
  }

  if not @can_merge(other) { return none }

  range = Range {
    earliest: max(@range.earliest, other.range.earliest),
    latest: min(@range.latest, other.range.latest),
  }

  Group { reporter: @reporter, range, seconds: @seconds, members: @members + other.members }
}

// Returns none if nobody is left.
pub fn Group.without(self, leaver: Want) -> Group? {
  var rest: Group? = none
  for want in @members {
    if want == leaver { continue }
    rest = match rest.take() {
      none => Group(want)
      some(others) => others.merged(Group(want)) else panic("they were already together")
    }
  }

  rest
}
