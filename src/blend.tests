import ./units { second }

fn blend_of(pairs: [(Int, F64)]) -> Offset? {
  blend(pairs.map(((value, weight)) => Guess { value, weight }))
}

test "guesses are blended by the middle of their weight" {
  expect blend_of([]) is none
  expect blend_of([(7, 1e-30)]) == 7
  expect blend_of([(100, 1.0), (200, 1.0)]) == 150
  expect blend_of([(9000, 1.0), (100, 1.0), (110, 1.0)]) == 110
  expect blend_of([(100, 1.0), (200, 50.0), (90, 1.0)]) == 200
}

test "a blend keeps its precision when the clock is decades out" {
  far = 1_800_000_000 * second
  expect blend_of([(far + 1, 1.0), (far + 5, 1.0)]) == far + 3
}

// A source can send any 64 bits, so a guess can be anywhere that an Offset can.
data Outlier { is_above: Bool, doublings: Doublings, nudge: i32 }

type Doublings = Int where 0 <= it <= 65

test "guesses with under a third of the weight can't take a blend outside the others" (
  first: i32,
  others: List<i32>,
  outliers: List<Outlier>,
) {
  main = [first] + others
  outlier_weight = each(1e-30, 0.49) * F64(main.size) / F64(max(outliers.size, 1))
  guesses = main.map(value => Guess { value, weight: 1.0 }) + outliers.map(outlier => {
    distance = (i128(1) << outlier.doublings) + outlier.nudge
    Guess { value: if outlier.is_above { distance } else { -distance }, weight: outlier_weight }
  })

  expect blend(guesses) is some(blended)
    and main.any(value => value <= blended)
    and main.any(value => value >= blended)
}
