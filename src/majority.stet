// Finds where enough ranges overlap, and which ranges agree with all such groups.

import ./range { Range }
import ./units { Offset }

pub data Majority {
  // This has every point that's in a majority of the ranges. So if a majority of them are right,
  // it has the truth, whichever they are.
  bounds: Range,
  // There may be several majorities, each with a part that its ranges have in common. These are the
  // highest that any such part starts, and the lowest that any ends.
  last_start: Offset,
  first_end: Offset,
}

// Returns whether `range` overlaps the common part of every majority.
pub fn Majority.agrees_with(self, range: Range) -> Bool {
  range.low <= @first_end and range.high >= @last_start
}

// Returns none if no point is in more than half of `voter_count` ranges. A voter that has no range
// yet still counts toward that total.
pub fn find_majority(ranges: [Range], voter_count: Int) -> Majority? {
  // A common part starts where one of its ranges does, and likewise ends.
  starts = ranges.map(range => range.low).filter(point => has_majority(ranges, voter_count, point))
  ends = ranges.map(range => range.high).filter(point => has_majority(ranges, voter_count, point))

  Majority {
    bounds: Range { low: try starts.min(), high: try ends.max() },
    last_start: try starts.max(),
    first_end: try ends.min(),
  }
}

fn has_majority(ranges: [Range], voter_count: Int, point: i128) -> Bool {
  is_majority(ranges.count(range => range.has(point)), voter_count)
}

pub fn is_majority(count: Int, total: Int) -> Bool { count > total / 2 }
