import ./units { second }

const millisecond = 1_000_000

type Trip = Int where 0 <= it <= 100 * second
type AnyOffset = Int where -(1 << 62) <= it <= 1 << 62

test "a sample is as wide as the round trip and the source's error" {
  answer = Answer { received: 5300 * millisecond, sent: 5310 * millisecond, error: millisecond }
  expect measure(0, answer, 610 * millisecond, 1) == Sample {
    at: 610 * millisecond,
    low: 4_698_999_000,
    high: 5_301_001_000,
    error_less_hold: -8 * millisecond,
  }
}

test "a sample holds the true offset, however lopsided the trips" (
  offset: AnyOffset,
  up: Trip,
  held: Trip,
  down: Trip,
) {
  drift = each(-200_000, 0, 200_000)
  back = up + held + down
  answer = Answer {
    received: offset + up + Int(gain(drift, 0, up)),
    sent: offset + up + held + Int(gain(drift, 0, up + held)),
    error: 0,
  }

  sample = measure(0, answer, back, 200_000) else panic("an honest answer was refused")
  expect sample.low <= offset + gain(drift, 0, back) <= sample.high
}

test "an answer that no clock could give is refused" {
  expect measure(9, Answer { received: 5, sent: 5, error: 0 }, 8, 1) is none
  expect measure(0, Answer { received: 5, sent: 4, error: 0 }, 8, 1) is none
  expect measure(0, Answer { received: 5, sent: 5, error: -1 }, 8, 1) is none

  // The source says that it held the request for longer than the whole exchange took.
  expect measure(0, Answer { received: 0, sent: 2 * second, error: 0 }, second, 1) is none
}

test "a range moves and widens with the drift" {
  sample = Sample { at: 10 * second, low: 100, high: 200 }
  drift = DriftRange { low: 20, high: 30 }
  expect sample.range_at(20 * second, drift) == Range { low: 299, high: 501 }
  expect sample.range_at(0, drift) == Range { low: -201, high: 1 }
}
