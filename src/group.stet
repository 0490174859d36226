// The requests that one report would serve.
import ./shot { Length, Range }

// A request as the planner sees it. `entry`, `station` and `reporter` are positions in its lists.
pub data Want {
  entry: Size,
  station: Size,
  reporter: Size,
  range: Range,
  seconds: Length,
  may_share: Bool,
}

pub type Group {
  pub readonly reporter: Size,
  pub readonly range: Range,
  pub readonly seconds: Length,
  pub readonly members: List<Want>,
}
  // Wherever in its range the report starts, that's within every station's.
  claim every want in @members {
    want.range.earliest <= @range.earliest and @range.latest <= want.range.latest
  }
  claim every want in @members { want.reporter == @reporter and want.seconds == @seconds }

pub fn Group.new(want: Want) -> Group {
  claim result.members == [want] and result.range == want.range

  Group { reporter: want.reporter, range: want.range, seconds: want.seconds, members: [want] }
}
