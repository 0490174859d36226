// Reporters and transmission lines, and the time that each needs off the air.
import json { Json }

pub type SwitchSeconds = Int where 0 <= it <= 600
pub type StretchSeconds = Int where 1 <= it <= 14_400
pub type RestSeconds = Int where 0 <= it <= 7_200

// `switch_seconds` pass between any two of their reports. Reports that are less than `rest_seconds`
// apart form a stretch, which lasts at most `stretch_seconds` from its first start to its last end.
pub data Reporter {
  switch_seconds: SwitchSeconds = 15,
  stretch_seconds: StretchSeconds = 1_200,
  rest_seconds: RestSeconds = 180,
}

pub Reporter is Json

// Nothing that's this far from one of their reports can stand in its way. Another report can do so
// from the far end of a stretch, by making the stretch too long.
pub fn Reporter.horizon(self) -> Int {
  // No reporter or line takes longer to switch.
  claim every switch: SwitchSeconds { switch <= result }

  max(600, if @rest_seconds == 0 { 0 } else { @stretch_seconds + @rest_seconds })
}

// Any line can carry any reporter. `switch_seconds` pass between any two of its reports.
pub data Line { switch_seconds: SwitchSeconds = 10 }
pub Line is Json
