const usual = default_settings(3)

test "a setting that's out of range is named" {
  expect default_settings(each(0, max_sources + 1)).checked() fails :source_count
  expect Settings { ..usual, step_threshold_ns: -1 }.checked() fails :step_threshold
  expect Settings { ..usual, min_poll_ns: 0 }.checked() fails :min_poll
  expect Settings { ..usual, max_poll_ns: usual.min_poll_ns - 1 }.checked() fails :max_poll

  rate = each(0, 100_000_001)
  expect Settings { ..usual, max_speed_ppb: rate }.checked() fails :max_speed
  expect Settings { ..usual, max_drift_ppb: rate }.checked() fails :max_drift
  expect Settings { ..usual, wander_ppb: rate }.checked() fails :wander
}

test "the ends of each range are allowed" {
  expect default_settings(1).checked().source_count == 1
  expect default_settings(max_sources).checked().source_count == max_sources
  expect Settings { ..usual, step_threshold_ns: 0 }.checked().step_threshold == 0
  expect Settings { ..usual, min_poll_ns: 1, max_poll_ns: 1 }.checked().max_poll == 1
}
