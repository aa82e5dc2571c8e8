// What the accuracy says, and when the clock is stepped or slewed.

import /src/settings { Settings, default_settings }
import /src/units { second }
import /steerer {
  Advice, Exchange, Steerer, accuracy_at, ahead_by, ask_all, exchange, gaining, is_near,
  millisecond, new_steerer, poll, start,
}

test "the accuracy is unknown until a majority agrees, and after a disturbance" {
  var steerer = new_steerer(3)
  poll(edit steerer, start, ahead_by([0, none, none]))
  expect steerer.accuracy(start + second) is none

  poll(edit steerer, start + 16 * second, ahead_by([0, 0, none]))
  expect steerer.accuracy(start + 17 * second) is not none
  expect steerer.accuracy(start) is none

  steerer.clock_was_disturbed(start + 18 * second)
  expect steerer.accuracy(start + 18 * second) is none
}

test "the offset comes from the majority, and the uncertainty adds half the round trip" {
  var steerer = new_steerer(3)
  poll(edit steerer, start, ahead_by([-9 * second, 2 * second, 2 * second]))
  accuracy = accuracy_at(steerer, start + second)
  expect is_near(accuracy.offset_ns, 2 * second)
  expect is_near(accuracy.uncertainty_ns, 2 * second + 10 * millisecond)
}

test "a source that's as vague as can be has no say beside two precise ones" {
  var steerer = new_steerer(3)
  poll(edit steerer, start, ahead_by([0, 0, none]))

  // After ten seconds, it says that it's 292 years ago, give or take as much. That just overlaps.
  now = start + 10 * second
  vague = Exchange {
    ..exchange(2, start, -Int.max_value()),
    reply_received: now,
    source_error_ns: Int.max_value(),
  }

  before = accuracy_at(steerer, now)
  expect steerer.report(vague) == :accepted
  expect steerer.standing(2) == :believed
  expect accuracy_at(steerer, now).offset_ns == before.offset_ns
}

test "before the drift is learned, the uncertainty grows at the oscillator's worst" {
  var steerer = new_steerer(1)
  poll(edit steerer, start, ahead_by([0]))
  expect is_near(accuracy_at(steerer, start + 10_000 * second).uncertainty_ns, 2010 * millisecond)
}

test "once the drift is learned, the uncertainty grows little faster than the wander" {
  var steerer = new_steerer(1)
  for round in 0..=20 {
    poll(edit steerer, start + round * 1000 * second, gaining([40]))
  }

  accuracy = accuracy_at(steerer, start + 30_000 * second)
  expect is_near(accuracy.offset_ns, 1200 * millisecond)
  expect is_near(accuracy.uncertainty_ns - accuracy.offset_ns, 120 * millisecond)
}

test "with nothing known, the clock is left alone until the next poll" {
  var steerer = new_steerer(2)
  expect steerer.steer(start, :idle).next_poll_at == start

  _ = ask_all(edit steerer, start)
  expect steerer.steer(start, :idle) == Advice {
    step_ns: 0,
    speed_ppb: 0,
    next_poll_at: start + 16 * second,
    wake_at: start + 16 * second,
    drift_ppb: 0,
    is_tracking: false,
    accuracy: none,
  }
}

test "a large error is slewed during a survey, and stepped once when it ends" {
  sign = each(1, -1)
  var steerer = new_steerer(1)
  poll(edit steerer, start, ahead_by([sign * 60 * second]))
  during = steerer.steer(start + second, :recording)
  expect during.step_ns == 0 and during.speed_ppb == sign * 500_000 and during.is_tracking

  // Ten seconds at the limit have worked off five milliseconds.
  now = start + 11 * second
  after = steerer.steer(now, :idle)
  expect is_near(after.step_ns, sign * 59_995 * millisecond, 10_000) and after.speed_ppb == 0
  expect after.accuracy?.offset_ns == 0
  expect is_near(after.next_poll_at, now + after.step_ns + 5 * second, 6 * millisecond)
  expect steerer.steer(now + after.step_ns, :idle).step_ns == 0
}

test "a small error is slewed, and the daemon is woken to end the slew" {
  var steerer = Steerer.new(Settings { ..default_settings(1), min_poll_ns: 1024 * second }, start)
  poll(edit steerer, start, ahead_by([8 * millisecond]))
  slewing = steerer.steer(start + second, :idle)
  expect slewing.step_ns == 0 and is_near(slewing.speed_ppb, 125_000, 100)
  expect is_near(slewing.wake_at, start + 65 * second + 8 * millisecond)

  done = steerer.steer(slewing.wake_at, :idle)
  expect done.speed_ppb == 0 and done.wake_at == done.next_poll_at
  expect steerer.next_request(done.next_poll_at - 2) is none
  expect steerer.next_request(done.next_poll_at) == 0
}

test "a clock that starts in 1970 is stepped to the present" {
  var steerer = Steerer.new(default_settings(1), 0)
  poll(edit steerer, 0, ahead_by([start]))
  expect is_near(steerer.steer(second, :idle).step_ns, start)
}
