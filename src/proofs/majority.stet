// Why it's enough to count the votes at the ends of the ranges.

part of majority

spec fn starts_common_part(ranges: [Range], point: Int, start: Int) -> Bool {
  start <= point and votes(ranges, start) >= votes(ranges, point) and every range in ranges {
    if range.low <= point <= range.high { range.low <= start }
  }
}

spec fn ends_common_part(ranges: [Range], point: Int, end: Int) -> Bool {
  end >= point and votes(ranges, end) >= votes(ranges, point) and every range in ranges {
    if range.low <= point <= range.high { range.high >= end }
  }
}

proof fn common_part_has_ends(ranges: [Range], point: i128) {
  claim if votes(ranges, point) > 0 {
    any range in ranges { starts_common_part(ranges, point, range.low) }
  }

  claim if votes(ranges, point) > 0 {
    any range in ranges { ends_common_part(ranges, point, range.high) }
  }

  group = ranges.filter(range => range.low <= point <= range.high)
  if group.max_by(range => range.low) is some(last) { votes_carry_over(ranges, point, last.low) }

  if group.min_by(range => range.high) is some(first) {
    votes_carry_over(ranges, point, first.high)
  }
}

proof fn votes_carry_over(ranges: [Range], from: i128, to: i128) {
  require every range in ranges {
    if range.low <= from <= range.high { range.low <= to <= range.high }
  }

  claim votes(ranges, to) >= votes(ranges, from)
}
