// How hard the planner may work on one change, so that it can't hold up the others for long, or be
// stopped by the server's limit on CPU time. These are counts and not times, so the same night
// always gets the same plan. Tests pass smaller ones.
pub data Limits {
  // Once either is used up, the remaining requests still get any time that's free, a search among a
  // handful, or a report as it stands.
  wide_searches: Int = 500,
  placements: Int = 500_000,
  // Only rest, or a choice of lines that are slower to switch than the reporter, can lead a search
  // among a handful into a dead end. Searches in clusters have as many again.
  dead_ends: Int = 50_000,
  // About five seconds' work. After that there's no more searching, and only the requests that the
  // change affects get time that's free, or a report as it stands. After `last_step`, nobody does.
  steps: Int = 7_000_000_000,
  last_step: Int = 8_000_000_000,
}
