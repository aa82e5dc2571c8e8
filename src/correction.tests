test "a step needs an error that's certainly over the threshold" {
  sign = each(1, -1)
  expect choose_step(ClockError { behind: sign * 400, margin: 300 }, 0, :idle, 100) == 0
  expect choose_step(ClockError { behind: sign * 401, margin: 300 }, 0, :idle, 100) == sign * 401
  expect choose_step(ClockError { behind: sign * 401, margin: 300 }, 0, :recording, 100) == 0
}

test "there's no step past the end of time" {
  expect choose_step(ClockError { behind: 500, margin: 0 }, Int.max_value() - 499, :idle, 100) == 0
}

test choose_speed {
  0, 37_000, 500_000        => 37_000
  640_000, 37_000, 500_000  => 47_000
  -640_000, 37_000, 500_000 => 27_000
  second, 37_000, 500_000   => 500_000
  -second, 37_000, 500_000  => -500_000
  0, 37_000, 20_000         => 20_000
}
