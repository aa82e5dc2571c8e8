// A range of offsets, or of drifts, that's known to hold the true one.

import ./units { Offset }

pub data Range { low: Offset, high: Offset } where low <= high

pub fn Range.has(self, point: i128) -> Bool { @low <= point <= @high }

pub fn Range.overlaps(self, other: Range) -> Bool { @low <= other.high and other.low <= @high }

// Returns the distance from `point` to the further end, which is the most that it can be wrong by.
pub fn Range.worst_error(self, point: Offset) -> i128 {
  claim every truth: i128 {
    if @has(truth) { -result <= truth - point <= result }
  }

  max(@high - point, point - @low)
}
