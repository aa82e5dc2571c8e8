// Decides whether to step the clock, and how fast to run it.

import ./estimate { ClockError }
import ./settings { Threshold }
import ./units { Rate, RateLimit, second }

// `recording` comes first, so that C's zero is the safe value.
pub type Survey = recording | idle

// An error is worked off over this long, unless the speed limit makes it take longer.
const slew_seconds = 64
pub const slew_time = slew_seconds * second

// Returns how far to step the clock, which reads `now`, or 0 to leave it. A step needs the error to
// be certain, so a slow or lopsided exchange never causes one.
pub fn choose_step(error: ClockError, now: Int, survey: Survey, threshold: Threshold) -> Int {
  claim if survey is :recording { result == 0 }

  claim result == 0 or (result == error.behind and error.behind.abs() - error.margin > threshold)

  // Wherever the truth is within the margin, a step is needed, and goes the right way.
  claim every truth: i128 {
    if result != 0 and error.behind - error.margin <= truth <= error.behind + error.margin {
      (truth > threshold and result > 0) or (truth < -threshold and result < 0)
    }
  }

  if survey is :recording or error.behind.abs() - error.margin <= threshold { return 0 }

  // There's no stepping to a time that the clock can't hold.
  if Int.of(now + error.behind) is none { return 0 }
  Int.of(error.behind) else 0
}

// Returns the speed that cancels the drift and works off the error, or the nearest that's allowed.
pub fn choose_speed(behind: i128, drift: Rate, limit: RateLimit) -> Rate {
  // A nanosecond in each second is one part per billion.
  Rate((drift + behind / slew_seconds).clamp(-limit, limit))
}
