// Which sources are barred, and when they're cleared.

import /src/settings { Settings, default_settings }
import /src/units { second }
import /steerer {
  Reply, Steerer, accuracy_at, ahead_by, drift_after_lie, is_near, millisecond, new_steerer, poll,
  poll_rounds, round_at, sources_of, standings, start, steerer_at_round_20,
}

// These replies take no time, so their ranges are just what they state.
fn stating(source: Int, ahead_ms: Int, error_ms: Int) -> Reply {
  Reply { source, ahead: ahead_ms * millisecond, error: error_ms * millisecond, trip: 0 }
}

fn high(source: Int) -> Reply { stating(source, 400, 500) }
fn low(source: Int) -> Reply { stating(source, -400, 500) }
fn precise(source: Int, ahead_ms: Int) -> Reply { stating(source, ahead_ms, 50) }

// Every source is due each 16 s, and these ones answer the first request.
fn steerer_that_heard(source_count: Int, replies: [Reply]) -> Steerer {
  settings = Settings { ..default_settings(source_count), max_poll_ns: 16 * second }
  var steerer = Steerer.new(settings, start) catch _ { panic("the settings are valid") }
  poll(edit steerer, start, replies)
  steerer
}

// The last source is bad. It overlaps just the high ones, so the low ones are barred along with it.
fn split_three() -> Steerer {
  steerer = steerer_that_heard(3, [high(0), low(1), precise(2, 700)])
  expect standings(steerer) == [:believed, :outvoted, :outvoted]
  steerer
}

fn split_five() -> Steerer {
  steerer = steerer_that_heard(5, [high(0), high(1), low(2), low(3), precise(4, 700)])
  expect standings(steerer) == [:believed, :believed, :outvoted, :outvoted, :outvoted]
  steerer
}

test "a barred source's vote gets another outvoted, but not barred" {
  var steerer = steerer_that_heard(3, [high(0), low(1), precise(2, 5000)])
  poll(edit steerer, start + 16 * second, [precise(2, 700), high(0)])
  expect standings(steerer) == [:believed, :outvoted, :outvoted]

  poll(edit steerer, start + 32 * second, [precise(2, 5000)])
  expect standings(steerer) == [:believed, :believed, :outvoted]
}

test "it takes more than half of all the sources to bar one, and not just of the unbarred" {
  far = [precise(3, 5000), precise(4, 9000)]
  var steerer = steerer_that_heard(5, [high(0), high(1), low(2)] + far)
  poll(edit steerer, start + 16 * second, [precise(3, 700), precise(0, 700)])
  expect standings(steerer) == [:believed, :believed, :outvoted, :outvoted, :outvoted]
  expect sources_of(steerer).map(source => source.is_barred) == [false, false, false, true, true]
}

test "a source that an outvoted one has outvoted is barred if it goes on disagreeing" {
  var steerer = steerer_at_round_20(first: 0)
  _ = drift_after_lie(edit steerer, 20, -25)
  near = Reply { source: 1, ahead: -25 * millisecond, gains_ppm: 40 }
  poll(edit steerer, round_at(21), [near, Reply { source: 2, ahead: 60 * second }])

  // Three months on, the ranges are wide enough to take in its error.
  poll_rounds(edit steerer, 22, 30, [])
  poll(edit steerer, round_at(7000), [Reply { source: 2, ahead: 60 * second, gains_ppm: 40 }])
  expect steerer.standing(2) == :outvoted
}

test "a source that a barred one has outvoted is believed again with no reply, once it agrees" {
  var steerer = steerer_at_round_20(first: 19)
  expect drift_after_lie(edit steerer, 20, 100) == 0
  expect steerer.steer(round_at(30), :recording).drift_ppb == 40_000
  expect standings(steerer) == [:outvoted, :believed, :believed]
}

test "an outage doesn't clear an outvoted source" {
  var steerer = new_steerer(3)
  poll(edit steerer, start, ahead_by([0, second, 0]))

  // After a day, the others' ranges are wide enough to take in its error.
  poll(edit steerer, start + 86_400 * second, ahead_by([none, second, none]))
  expect standings(steerer) == [:believed, :outvoted, :believed]
}

test "an outvoted source isn't cleared by its own silence" {
  var steerer = new_steerer(3)
  poll(edit steerer, start, ahead_by([0, second, 0]))
  poll(edit steerer, start + 86_400 * second, ahead_by([0, none, 0]))
  expect standings(steerer) == [:believed, :outvoted, :believed]
}

test "an outvoted source isn't cleared by its silence and an outage, in either order" {
  good_ones: List<Int?> = [0, none, 0]
  bad_one: List<Int?> = [none, second, none]
  (first, then) = each((good_ones, bad_one), (bad_one, good_ones))
  var steerer = new_steerer(3)
  poll_rounds(edit steerer, 0, 10, ahead_by([0, second, 0]))

  // Each spell is long enough for the silent ones' ranges to take in what the others say.
  poll_rounds(edit steerer, 10, 110, ahead_by(first))
  poll_rounds(edit steerer, 110, 220, [])
  poll_rounds(edit steerer, 220, 221, ahead_by(then))
  expect standings(steerer) == [:believed, :outvoted, :believed]
}

test "a vote that outvotes the last believed source clears a barred one that agrees" {
  var steerer = split_three()
  poll(edit steerer, start + 16 * second, [precise(2, -700)])
  expect standings(steerer) == [:outvoted, :believed, :outvoted]
  expect is_near(accuracy_at(steerer, start + 16 * second).offset_ns, -400 * millisecond)

  for reply in [high(0), low(1), precise(2, -700)] {
    poll(edit steerer, start + 32 * second, [reply])
    expect standings(steerer) == [:outvoted, :believed, :outvoted]
  }
}

test "a vote that outvotes the last believed sources clears every barred one that agrees" {
  var steerer = split_five()
  poll(edit steerer, start + 16 * second, [precise(4, -700)])
  expect standings(steerer) == [:outvoted, :outvoted, :believed, :believed, :outvoted]
}

test "nobody is cleared early while some source is still believed" {
  var steerer = split_three()
  poll(edit steerer, start + 16 * second, [precise(2, 5000)])
  expect standings(steerer) == [:believed, :outvoted, :outvoted]
}

test "a barred source that's out of reach isn't cleared, though nobody is left" {
  var steerer = split_three()
  for seconds in [16, 32, 48] {
    poll(edit steerer, start + seconds * second, [high(0), precise(2, 700)])
  }

  poll(edit steerer, start + 64 * second, [precise(2, -700)])
  expect standings(steerer) == [:outvoted, :outvoted, :outvoted]
}

test "a barred source in reach isn't cleared as a last resort while most sources aren't" {
  var steerer = split_five()
  for seconds in [16, 32, 48] {
    poll(edit steerer, start + seconds * second, [low(2), precise(4, 700)])
  }

  poll(edit steerer, start + 64 * second, [precise(4, -700)])
  expect standings(steerer) == [:outvoted, :outvoted, :outvoted, :outvoted, :outvoted]
}

test "of the barred sources that agree, the last resort clears just those in reach" {
  var steerer = split_five()
  for seconds in [16, 32, 48] {
    poll(edit steerer, start + seconds * second, [high(0), low(2), precise(4, 700)])
  }

  poll(edit steerer, start + 64 * second, [precise(4, -700)])
  expect standings(steerer) == [:outvoted, :outvoted, :believed, :outvoted, :outvoted]
}

test "a vote in steer clears a barred source as a last resort" {
  var steerer = split_three()
  poll(edit steerer, start + 16 * second, [precise(2, -1000)])
  expect standings(steerer) == [:believed, :outvoted, :outvoted]

  // By now, the bad source's range has widened into the low one's.
  later = start + 200 * second
  before = accuracy_at(steerer, later)
  expect steerer.steer(later, :recording).speed_ppb == -500_000
  expect standings(steerer) == [:outvoted, :believed, :outvoted]

  after = accuracy_at(steerer, later)
  expect is_near(after.offset_ns, -400 * millisecond)
  expect after.uncertainty_ns - after.offset_ns.abs()
    >= before.uncertainty_ns - before.offset_ns.abs()
}

test "nobody is cleared early by a vote that believes some other source in the last one's place" {
  less_high = stating(1, 300, 500)
  var steerer = steerer_that_heard(5, [high(0), less_high, low(2), low(3), precise(4, -160)])
  expect standings(steerer) == [:outvoted, :believed, :believed, :believed, :outvoted]

  // A barred source's reply bars nobody, so source 1 comes back by itself.
  poll(edit steerer, start + 16 * second, [precise(4, -700)])
  expect standings(steerer) == [:outvoted, :outvoted, :believed, :believed, :outvoted]
  poll(edit steerer, start + 32 * second, [precise(4, 700)])
  expect standings(steerer) == [:outvoted, :believed, :outvoted, :outvoted, :outvoted]
}

test "nobody is cleared early by a vote that finds no majority, or began with nobody believed" {
  var steerer = split_three()
  poll(edit steerer, start + 16 * second, [precise(0, 5000)])
  expect standings(steerer) == [:unconfirmed, :outvoted, :outvoted]

  poll(edit steerer, start + 16 * second, [precise(2, -700)])
  expect standings(steerer) == [:outvoted, :outvoted, :outvoted]
}
