fn ranges_of(ends: [(Int, Int)]) -> List<Range> { ends.map(((low, high)) => Range { low, high }) }

fn who_agrees(ends: [(Int, Int)]) -> List<Bool>? {
  ranges = ranges_of(ends)
  majority = try find_majority(ranges, ranges.size)
  ranges.map(range => majority.agrees_with(range))
}

test "a range that's apart from the majority disagrees" {
  expect who_agrees([(0, 10), (50, 60), (5, 20)]) == [true, false, true]
}

test "ranges that only touch still overlap" {
  expect who_agrees([(0, 10), (10, 20)]) == [true, true]
}

test "half isn't a majority" {
  expect who_agrees([(0, 1), (0, 1), (5, 6), (5, 6)]) is none
  expect who_agrees([]) is none
}

test "a voter with no range counts against a majority" {
  expect find_majority(ranges_of([(0, 1), (0, 1)]), 3) is not none
  expect find_majority(ranges_of([(0, 1), (0, 1)]), 4) is none
}

test "the bounds allow for a voter with no range being the honest one" {
  expect find_majority(ranges_of([(0, 10), (8, 20)]), 2)?.bounds == Range { low: 8, high: 10 }
  expect find_majority(ranges_of([(0, 10), (8, 20)]), 3)?.bounds == Range { low: 0, high: 20 }
}

test "a vague range can't settle a dispute between two precise ones" {
  expect who_agrees([(0, 10), (0, 100), (90, 100)]) == [false, true, false]
}

type Point = Int where 0 <= it <= 9

// The model tries every group of more than half of the ranges.
test "the majority matches a search of all the groups" (ends: [(Point, Point); 6]) {
  ranges = ends[..each(1..7)].map(((a, b)) => Range { low: min(a, b), high: max(a, b) })
  var common_parts = List<Range>()
  for group in 0..(1 << ranges.size) {
    var low: i128 = 0, high: i128 = 9, size = 0
    for index, range in ranges {
      if ((group >> index) & 1) == 1 {
        (low, high, size) = (max(low, range.low), min(high, range.high), size + 1)
      }
    }

    if 2 * size > ranges.size and low <= high { common_parts.push(Range { low, high }) }
  }

  majority = find_majority(ranges, ranges.size) else {
    expect common_parts.is_empty()
    return
  }

  expect common_parts.map(part => part.low).min() == majority.bounds.low
  expect common_parts.map(part => part.high).max() == majority.bounds.high
  expect ranges.any(range => majority.agrees_with(range))
  for range in ranges {
    expect majority.agrees_with(range)
      == common_parts.all(part => range.low <= part.high and part.low <= range.high)
  }
}
