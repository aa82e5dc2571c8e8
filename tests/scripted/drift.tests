// When the drift is dropped or kept, and which sources it then comes from.

import /src/settings { Settings, default_settings }
import /src/units { hour, second }
import /steerer {
  Reply, Steerer, accuracy_at, ahead_by, ask_all, drift_after_lie, drift_after_outvoting, drift_of,
  exchange, gaining, millisecond, new_steerer, poll, poll_rounds, round_at, settled_steerer,
  standings, start, steerer_at_round_20,
}

// Every source is due each 16 s, so its samples never span an hour. They all gain so much for a
// while, and then the clock is set back to the start.
fn disturbed_steerer(source_count: Int, gain_ppm: Int) -> Steerer {
  settings = Settings { ..default_settings(source_count), max_poll_ns: 16 * second }
  var steerer = Steerer.new(settings, start) catch _ { panic("the settings are valid") }
  for round in 0..64 {
    poll(
      edit steerer,
      start + round * 16 * second,
      gaining(List.filled(source_count, some(gain_ppm))),
    )
  }

  steerer.clock_was_disturbed(start)
  steerer
}

test "the drift outlasts the majority, but not a vote that leaves nobody believed" {
  var steerer = settled_steerer()
  now = round_at(20)
  poll(edit steerer, now, ahead_by([880 * millisecond, 10 * second, none]))
  expect standings(steerer) == [:unconfirmed, :unconfirmed, :outvoted]
  expect steerer.steer(now + 20 * millisecond, :recording).drift_ppb == 40_000

  // The third is now so vague that it makes a majority with each of the others.
  expect steerer.report(exchange(2, now, 0, trip: 20 * second)) == :accepted
  expect standings(steerer) == [:outvoted, :outvoted, :outvoted]
  advice = steerer.steer(now + 40 * second, :recording)
  expect advice.drift_ppb == 0 and advice.speed_ppb == 0
}

test "a dropped drift comes from a source in reach before one that's out of reach" {
  (second_source, drift) = each((some(41), 41_000), (none, 40_000))
  var steerer = new_steerer(3)
  poll_rounds(edit steerer, 0, 10, gaining([42, second_source else 40, 40]))
  poll_rounds(edit steerer, 10, 15, gaining([42, second_source, none]))
  expect drift_after_outvoting(edit steerer, 0, 15) == drift
}

test "outvoting a source that had no part in the drift leaves it alone" {
  var steerer = new_steerer(3)
  poll_rounds(edit steerer, 0, 10, gaining([41, 40, 40]))
  poll_rounds(edit steerer, 10, 20, gaining([41, none, none]))
  poll_rounds(edit steerer, 20, 30, [])
  expect drift_after_outvoting(edit steerer, 1, 30) == 41_000
}

test "a drift from sources out of reach is dropped if one of them is outvoted" {
  var steerer = new_steerer(5)
  poll_rounds(edit steerer, 0, 1, gaining([42, 40, 40, 40, 40]))
  poll_rounds(edit steerer, 1, 10, gaining([42, 40, none, none, none]))
  poll_rounds(edit steerer, 10, 20, gaining([42, none, none, none, none]))

  expect drift_after_outvoting(edit steerer, 0, 20) == 40_000
  expect drift_after_outvoting(edit steerer, 1, 21) == 0
}

test "the drift that's carried over the last disturbance is kept, whoever gave it" {
  var steerer = new_steerer(3)
  poll_rounds(edit steerer, 0, 10, gaining([40, 40, 40]))
  steerer.clock_was_disturbed(round_at(10))
  poll_rounds(edit steerer, 10, 11, gaining([41, 41, 41]))
  poll_rounds(edit steerer, 11, 20, gaining([41, none, none]))

  // This time, the clock is set back.
  poll_rounds(edit steerer, 0, 1, gaining([0, 0, 0]))
  next = each(1, 10)
  poll_rounds(edit steerer, 1, next, gaining([90, none, none]))
  expect drift_after_outvoting(edit steerer, 0, next) == 41_000
}

test "a source whose range drifts away in a total outage is outvoted, and loses its rate" {
  var steerer = new_steerer(3)

  // Source 0 is near, and gains 100 ppm from round 20. That's still within the others' ranges.
  for round in 0..26 {
    near = Reply { source: 0, ahead: max(round - 19, 0) * 110 * millisecond, trip: millisecond }
    far = [1, 2].map(source => Reply { source, trip: 900 * millisecond })
    poll(edit steerer, round_at(round), [near] + far)
  }

  expect standings(steerer) == [:believed, :believed, :believed]
  expect drift_of(steerer) == 100_000

  // A day later its range is clear of theirs, though nobody has replied.
  later = round_at(100)
  _ = ask_all(edit steerer, later)
  before = accuracy_at(steerer, later)
  advice = steerer.steer(later, :recording)
  expect standings(steerer) == [:outvoted, :believed, :believed] and advice.drift_ppb.abs() < 100
  expect advice.accuracy is some(after)
    and after.uncertainty_ns - after.offset_ns.abs()
      >= before.uncertainty_ns - before.offset_ns.abs()

  expect steerer.report(exchange(1, later, 0, 900 * millisecond)) == :accepted
  expect standings(steerer) == [:outvoted, :believed, :believed]
  expect steerer.steer(later + 2 * second, :recording).drift_ppb.abs() < 100
}

test "an outvoted source that crosses the others' ranges in an outage doesn't cost the drift" {
  var steerer = steerer_at_round_20(first: 0)

  // It overlaps just source 1 on its way in, and just source 2 on its way out.
  expect drift_after_lie(edit steerer, 20, -25) == 40_000
  expect standings(steerer) == [:outvoted, :believed, :outvoted]
  expect drift_after_lie(edit steerer, 21, 50) == 40_000
  expect standings(steerer) == [:outvoted, :outvoted, :believed]
  expect drift_after_lie(edit steerer, 22, 1000) == 40_000
  expect standings(steerer) == [:outvoted, :believed, :believed]
}

test "a drift that had to go back to 0 returns with the source that gave it" {
  // Source 2 has answered only once, so it gives no drift, and its range widens quickly.
  var steerer = steerer_at_round_20(first: 19)
  expect drift_after_lie(edit steerer, 20, 100) == 0
  expect standings(steerer) == [:outvoted, :outvoted, :believed]

  poll_rounds(edit steerer, 21, 30, [])
  expect drift_after_lie(edit steerer, 30, 60_000) == 40_000
}

test "the learned drift is still cancelled after a disturbance" {
  var steerer = new_steerer(1)
  for round in 0..=20 {
    poll(edit steerer, start + round * 1000 * second, gaining([40]))
  }

  advice = steerer.steer(start, :idle)
  expect advice.accuracy is none and advice.step_ns == 0 and advice.speed_ppb == 40_000
}

test "a kept drift is only replaced once a source's replies are an hour apart" {
  var steerer = disturbed_steerer(1, 40)
  for round in 0..224 {
    poll(edit steerer, start + round * 16 * second, gaining([45]))
    expect drift_of(steerer) == 40_000
  }

  (elapsed, drift) = each((hour - 1, 40_000), (hour, 45_000))
  poll(edit steerer, start + elapsed, gaining([45]))
  expect drift_of(steerer) == drift
}

test "a kept drift waits for each source's own hour, and once it's replaced they all count" {
  var steerer = disturbed_steerer(3, 40)
  for round in 0..100 { poll(edit steerer, start + round * 16 * second, []) }

  for round in 100..200 {
    poll(edit steerer, start + round * 16 * second, gaining([41, none, none]))
  }

  for round in 200..325 {
    poll(edit steerer, start + round * 16 * second, gaining([41, 42, 42]))
    expect drift_of(steerer) == 40_000
  }

  (others, drift) = each((none, 41_000), (some(42), 42_000))
  poll(edit steerer, start + 325 * 16 * second, gaining([41, others, others]))
  expect drift_of(steerer) == drift
}

test "a drift of 0 is replaced as soon as there's a usable one" {
  var steerer = disturbed_steerer(1, 0)
  for round in 0..20 {
    poll(edit steerer, start + round * 16 * second, gaining([45]))
  }

  expect drift_of(steerer) == 45_000
}
