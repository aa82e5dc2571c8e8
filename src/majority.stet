// Finds where enough ranges overlap, and which ranges agree with all such groups.

part proofs/majority

import ./range { Range }
import ./units { Offset }

pub data Majority {
  // If most of the voters are honest, then at least this many of the ranges are right. It allows
  // for the voters with no range being among the honest ones.
  honest_count: Int,
  // This has every point that's in that many ranges. So it has the truth, whichever they are.
  bounds: Range,
  // There may be several majorities, each with a part that its ranges have in common. These are the
  // highest that any such part starts, and the lowest that any ends.
  last_start: Offset,
  first_end: Offset,
}

// Returns whether `range` overlaps the common part of every majority.
pub fn Majority.agrees_with(self, range: Range) -> Bool {
  range.low <= @first_end and range.high >= @last_start
}

// The count and the bounds are as their comments say.
pub spec fn Majority.allows_for_any_minority(self, ranges: [Range], voter_count: Int) -> Bool {
  @honest_count == voter_count / 2 + 1 - (voter_count - ranges.size)
    and @honest_count >= 1
    and every point: i128 {
      if votes(ranges, point) >= @honest_count { @bounds.low <= point <= @bounds.high }
    }
}

// More than half of the voters share a point, and `range` is clear of one of them.
pub spec fn disagrees(range: Range, ranges: [Range], voter_count: Int) -> Bool {
  any point: i128 {
    2 * votes(ranges, point) > voter_count and any other in ranges {
      other.low <= point <= other.high and (range.high < other.low or other.high < range.low)
    }
  }
}

// Returns none if no point is in more than half of `voter_count` ranges. A voter that has no range
// yet still counts toward that total.
pub fn find_majority(ranges: [Range], voter_count: Size) -> Majority? {
  require ranges.size <= voter_count
  claim (result is none) == every point: i128 { 2 * votes(ranges, point) <= voter_count }
  claim if result is some(majority) {
    every range in ranges {
      majority.agrees_with(range) == not disagrees(range, ranges, voter_count)
    }
  }

  claim if result is some(majority) { majority.allows_for_any_minority(ranges, voter_count) }

  needed = majority_of(voter_count)
  honest_count = needed - (voter_count - ranges.size)
  Majority {
    last_start: try shared_starts(ranges, needed).max(),
    first_end: try shared_ends(ranges, needed).min(),
    honest_count,
    bounds: try shared_bounds(ranges, honest_count),
  }
}

pub fn majority_of(total: Size) -> Int { total / 2 + 1 }

// Returns the smallest range that has every point that's in at least `count` of the ranges.
pub fn shared_bounds(ranges: [Range], count: Int) -> Range? {
  claim if result is some(bounds) {
    ranges.any(range => range.low == bounds.low) and ranges.any(range => range.high == bounds.high)
  }

  claim every point: i128 {
    if votes(ranges, point) >= max(count, 1) {
      result is some(bounds) and bounds.low <= point <= bounds.high
    }
  }

  Range { low: try shared_starts(ranges, count).min(), high: try shared_ends(ranges, count).max() }
}

// The part that some ranges have in common starts where one of them does, and likewise ends.
fn shared_starts(ranges: [Range], count: Int) -> List<Offset> {
  claim every start in result { votes(ranges, start) >= count and votes(ranges, start) >= 1 }
  claim every start in result { ranges.any(range => range.low == start) }
  claim every point: i128 {
    if votes(ranges, point) >= max(count, 1) {
      any start in result { starts_common_part(ranges, point, start) }
    }
  }

  prove every point: i128 {
    votes(ranges, point) == 0
      or (any range in ranges { starts_common_part(ranges, point, range.low) })
  } by {
    common_part_has_ends(ranges, point)
  }

  ranges.map(range => range.low).filter(point => votes_for(ranges, point) >= count)
}

fn shared_ends(ranges: [Range], count: Int) -> List<Offset> {
  claim every end in result { votes(ranges, end) >= count }
  claim every end in result { ranges.any(range => range.high == end) }
  claim every point: i128 {
    if votes(ranges, point) >= max(count, 1) {
      any end in result { ends_common_part(ranges, point, end) }
    }
  }

  prove every point: i128 {
    votes(ranges, point) == 0
      or (any range in ranges { ends_common_part(ranges, point, range.high) })
  } by {
    common_part_has_ends(ranges, point)
  }

  ranges.map(range => range.high).filter(point => votes_for(ranges, point) >= count)
}

fn votes_for(ranges: [Range], point: Offset) -> Int {
  claim result == votes(ranges, point)

  ranges.count(range => range.has(point))
}

pub spec fn votes(ranges: [Range], point: Int) -> Int {
  ranges.count(range => range.low <= point <= range.high)
}
