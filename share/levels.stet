// How well a lane separates its waste. Every level is a whole percent, so that each figure on a
// screen can be checked from the others by hand.

pub const days_before_visit = 14

// A week that isn't over needs tallies from this many days before it says where a lane stands.
pub const days_to_count = 3

// A lane that's no more than this many points above its starting level is back where it started.
pub const margin = 2

// `gain` is in points above the starting level.
pub fn is_up(gain: Int) -> Bool { gain > margin }

// Rounds to the nearest, and a half upward.
pub fn rounded(total: Int, count: Int) -> Int {
  require count > 0
  claim -count < 2 * (result * count - total) <= count

  (2 * total + count).floor_div(2 * count)
}

pub fn percent(separated: Int, served: Int) -> Int {
  require 0 <= separated <= served and served > 0
  claim 0 <= result <= 100
  claim -served < 2 * (result * served - 100 * separated) <= served

  rounded(100 * separated, served)
}

// All that a lane's collectors counted over some `days`.
pub data Level { served: Int, separated: Int, days: Int }
  where 0 <= separated <= served and served > 0 and days > 0

// The same as `percent`, for claims. It can't overflow, so they needn't assume that it returns.
pub spec fn Level.exact_percent(self) -> Int {
  opaque

  (200 * @separated + @served).floor_div(2 * @served)
}

pub fn Level.percent(self) -> Int {
  claim result == @exact_percent()
  claim -@served < 2 * (result * @served - 100 * @separated) <= @served

  percent(@separated, @served)
}

expect percent(1, 3) == 33 and percent(2, 3) == 67 and percent(1, 8) == 13
expect rounded(-5, 2) == -2 and rounded(-5, 3) == -2
