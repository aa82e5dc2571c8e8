// How far the clock may have moved between a save and a restore.

import ./units { billion, hour }

// The most that the clock can have gained or lost on the true time since the save.
pub type Doubt =
  // This comes first, so that C's zero is the safe value.
  | unknown
  // A fixed time, plus a rate over the span between the two readings. Neither can be negative.
  | at_most(fixed_ns: Int, rate_ppb: Int)

export fn known_doubt(fixed_ns: Int, rate_ppb: Int) -> Doubt { :at_most(fixed_ns, rate_ppb) }

const max_doubt = 24 * hour

type Span = i128 where 0 <= it < 1 << 64
type Total = Int where 0 <= it <= max_doubt

// The clock ran on by `span` between the two readings, and so did the true time, give or take
// `doubt`. No uptime passes in the gap, so that's how far every offset moves.
pub data Gap { span: Span, doubt: Total }

// Whether the offsets can have moved by so many billionths of a nanosecond.
pub spec fn Gap.allows(self, moved_by: Int) -> Bool {
  (moved_by - @span * billion).abs() <= @doubt * billion
}

pub fn Doubt.is_negative(self) -> Bool { self is :at_most(fixed, rate) and (fixed < 0 or rate < 0) }

// The most that it comes to over a span, in billionths of a nanosecond.
pub spec fn Doubt.fine_total(self, span: Int) -> Int? {
  :at_most(fixed, rate) = self else return none
  fixed * billion + rate * span
}

// Returns none if the doubt is unknown or too large, or the clock has gone back.
pub fn Doubt.gap(self, saved_at: Int, now: Int) -> Gap? {
  proved require not @is_negative()

  spec total = @fine_total(now - saved_at)
  claim (result is not none)
    == (now >= saved_at and total is some(fine) and fine <= 86_400 * billion * billion)
  claim if result is some(gap) {
    gap.span == now - saved_at and total is some(fine) and 0 <= gap.doubt * billion - fine < billion
  }

  :at_most(fixed, rate) = self else return none
  span = try Span.of(i128(now) - saved_at)
  Gap { span, doubt: try Total.of(fixed + (span * rate + billion - 1) / billion) }
}
