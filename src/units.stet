// Times are in nanoseconds, and rates are in parts per billion (ppb).

pub const billion = 1_000_000_000
pub const second = billion
pub const hour = 3600 * second

// Ten percent, which is as far as Linux can change a clock's speed.
pub const max_rate = 100_000_000

pub type Rate = Int where -max_rate <= it <= max_rate
pub type RateLimit = Int where 1 <= it <= max_rate

// The time that the oscillator has counted, without any of our steps or speed adjustments.
// Measurements are kept against it, so that steering the clock doesn't put them out of date.
pub type Uptime = Int where it >= 0

// A time of day less the uptime. A source can send any 64 bits, so this needs a few more.
pub type Offset = i128 where -(1 << 66) <= it <= 1 << 66

// Returns what builds up at `rate` between two uptimes, rounded toward zero.
pub fn gain(rate: Rate, from: Uptime, to: Uptime) -> i128 {
  claim -(1 << 60) <= result <= 1 << 60

  i128(to - from) * rate / billion
}
