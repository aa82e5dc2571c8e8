import ./units { second }

test "the doubt is the fixed part plus the rate over the span, rounded up" {
  expect Doubt.at_most(second, 20_000).gap(hour, 9 * hour)
    == Gap { span: 8 * hour, doubt: 1_576_000_000 }
  expect Doubt.at_most(0, 1).gap(0, 1)?.doubt == 1
}

test "24 hours is the most, however it's made up" {
  expect Doubt.at_most(23 * hour, billion).gap(0, hour)?.doubt == 24 * hour
  expect Doubt.at_most(23 * hour, billion).gap(0, hour + 1) is none
  expect Doubt.at_most(Int.max_value(), Int.max_value()).gap(Int.min_value(), Int.max_value())
    is none
}
