// What a restore keeps, and what it refuses.

import bytes { Bytes }
import /src/doubt { Doubt }
import /src/envelope
import /src/estimate { Estimate }
import /src/history { Oscillator }
import /src/save { Save }
import /src/settings { Settings, default_settings }
import /src/source { Source }
import /src/timeline { Timeline }
import /src/units { hour, second }
import /src/vote
import /steerer {
  Accuracy, Restored, Steerer, accuracy_at, ahead_by, ask_all, drift_after_lie,
  drift_after_outvoting, drift_of, estimate_of, exchange, gaining, is_near, millisecond,
  new_steerer, one_second, poll, poll_rounds, restarted, saved_at, settled_steerer, sources_of,
  standings, start, steerer_at_round_20, timeline_of,
}

// A save's fields, without its rules.
data Forgery is Bytes {
  oscillator: Oscillator,
  timeline: Timeline?,
  sources: List<Source>,
  estimate: Estimate,
}

test "keeping only the drift is just like a disturbance" {
  (doubt, span) = each((Doubt.unknown, 0), (Doubt.at_most(24 * hour + 1, 0), 0), (one_second, -1))
  var steerer = settled_steerer()
  restored = restarted(steerer, doubt, span)
  steerer.clock_was_disturbed(saved_at + span)
  expect restored == Restored { steerer, kept: :only_drift }
  expect drift_of(steerer) == 40_000
}

test "only the drift is kept if the sources or the oscillator's limits have changed" {
  usual = default_settings(3)
  (settings, drift) = each(
    (default_settings(2), 40_000),
    (default_settings(4), 40_000),
    (Settings { ..usual, wander_ppb: 20_000 }, 40_000),
    (Settings { ..usual, max_drift_ppb: 40_000 }, 40_000),
    (Settings { ..usual, max_drift_ppb: 39_999 }, 0),
  )

  var restored = Steerer.restore(settings, settled_steerer().save(saved_at), saved_at, one_second)
  expect restored.kept == :only_drift and restored.steerer.steer(saved_at, :idle).drift_ppb == drift
}

test "only the drift is kept if the save's own reading shows a disturbance" {
  restored = Steerer.restore(default_settings(3), settled_steerer().save(start), start, one_second)
  expect restored.kept == :only_drift and drift_of(restored.steerer) == 40_000
}

test "a restore says why it's refused" {
  usual = default_settings(3)
  negative = each(Doubt.at_most(-1, 0), Doubt.at_most(second, -1))
  expect Steerer.restore(
    Settings { ..usual, max_speed_ppb: 0 },
    [],
    saved_at,
    negative,
  ) fails :bad_setting(:max_speed)
  expect Steerer.restore(usual, [], saved_at, negative) fails :negative_doubt
  expect Steerer.restore(usual, [], saved_at, :unknown) fails :not_a_save

  // These are whole, but hold something else.
  other = envelope.wrap(each("", "not a save"))
  expect Steerer.restore(usual, other, saved_at, :unknown) fails :not_a_save
}

test "keeping everything widens each range and the uncertainty by the doubt" {
  before = settled_steerer()
  span = 8 * hour
  doubt = 1576 * millisecond
  Restored { steerer, kept } = restarted(before, :at_most(second, 20_000), span)
  expect kept == :everything and standings(steerer) == [:believed, :believed, :outvoted]

  saved = accuracy_at(before, saved_at)
  expect accuracy_at(steerer, saved_at + span)
    == Accuracy { ..saved, uncertainty_ns: saved.uncertainty_ns + doubt }

  uptime = timeline_of(steerer).uptime
  for index, range in vote.ranges_at(sources_of(steerer), uptime) {
    was = vote.ranges_at(sources_of(before), uptime)[index]
    expect range.low == was.low + span - doubt and range.high == was.high + span + doubt
  }
}

test "if there was no uncertainty at the save, there's none after the restore" {
  var before = new_steerer(3)
  poll(edit before, start, ahead_by([0, 10 * second, none]))
  var restored = restarted(before, :at_most(hour, 0))
  expect restored.kept == :everything and restored.steerer.steer(saved_at, :idle).accuracy is none
}

test "the doubts of two restarts add up" {
  before = settled_steerer()
  twice = restarted(restarted(before, one_second).steerer, one_second).steerer
  expect accuracy_at(twice, saved_at).uncertainty_ns
    == accuracy_at(before, saved_at).uncertainty_ns + 2 * second
}

test "a request that was open at the save can't be answered" {
  var before = settled_steerer()
  expect ask_all(edit before, saved_at) == [0, 1, 2]
  var steerer = restarted(before, each(:unknown, one_second)).steerer
  restored = copy steerer
  expect steerer.report(exchange(0, saved_at, 880 * millisecond)) == :unrequested
  expect steerer == restored
}

test "after a restore every source is due, and polling starts over unless it's outvoted" {
  var before = settled_steerer()
  _ = ask_all(edit before, saved_at)
  var steerer = restarted(before, one_second).steerer
  for seconds in [0, 16, 32, 64] {
    if seconds > 0 {
      expect ask_all(edit steerer, saved_at + seconds * second - 1) == []
    }

    expect ask_all(edit steerer, saved_at + seconds * second).has(2) == (seconds == 0)
    expect sources_of(steerer)[0].last_asked == timeline_of(steerer).uptime
  }

  expect not ask_all(edit steerer, saved_at + 1023 * second).has(2)
  expect ask_all(edit steerer, saved_at + 1024 * second).has(2)
}

test "a restored source is out of reach until it replies, and then starts its samples again" {
  var steerer = restarted(settled_steerer(), one_second).steerer
  expect not steerer.steer(saved_at, :recording).is_tracking

  poll(edit steerer, saved_at, ahead_by([1500 * millisecond, none, none]))
  expect sources_of(steerer).map(source => source.history?.samples.size else 0) == [1, 20, 20]
  advice = steerer.steer(saved_at + second, :recording)
  expect advice.is_tracking and is_near(advice.accuracy?.offset_ns else 0, 1500 * millisecond)
}

test "however large the doubt, a dropped drift can come from saved samples" {
  var before = new_steerer(3)
  poll_rounds(edit before, 0, 10, gaining([42, 40, 40]))
  poll_rounds(edit before, 10, 20, gaining([42, none, none]))
  var steerer = restarted(before, :at_most(each(0, second, 24 * hour), 0)).steerer
  expect drift_of(steerer) == 42_000

  poll(edit steerer, saved_at, ahead_by([50 * hour, none, none]))
  expect standings(steerer) == [:outvoted, :believed, :believed]
  expect drift_of(steerer) == 40_000
}

test "a dropped drift with no other goes back to the last disturbance's, and not a restart's" {
  var before = new_steerer(3)
  poll_rounds(edit before, 0, 1, gaining([42, 40, 40]))
  poll_rounds(edit before, 1, 20, gaining([42, none, none]))
  var steerer = restarted(before, one_second).steerer
  expect drift_of(steerer) == 42_000 and drift_after_outvoting(edit steerer, 0, 20) == 0
}

test "a source that was outvoted but not barred isn't believed just because of the doubt" {
  var before = steerer_at_round_20(first: 0)
  _ = drift_after_lie(edit before, 20, -25)
  expect before.standing(2) == :outvoted and not sources_of(before)[2].is_barred

  now = saved_at + second
  var steerer = Steerer.restore(default_settings(3), before.save(now), now, one_second).steerer
  _ = steerer.steer(now, :idle)
  poll(edit steerer, now, ahead_by([none, none, 895 * millisecond]))
  expect standings(steerer) == [:outvoted, :believed, :outvoted]

  // It's cleared once a majority has replied too.
  poll(edit steerer, now + 20 * second, ahead_by([none, 880 * millisecond, none]))
  expect standings(steerer) == [:outvoted, :believed, :believed]
}

test "bytes that no steerer could have saved are refused, though their checksum is right" {
  steerer = settled_steerer()
  var forgery = Forgery {
    oscillator: default_settings(3).checked().oscillator,
    timeline: timeline_of(steerer),
    sources: sources_of(steerer),
    estimate: estimate_of(steerer),
  }

  expect Save.from_bytes(envelope.wrap(bytes.encode(forgery))) is not none
  match each(0..4) {
    0 => forgery.sources[0].standing = :outvoted
    1 => forgery.sources[0].history = none
    2 => forgery.sources[2] = forgery.sources[1]
    else => forgery.timeline = Timeline { clock: saved_at }
  }

  expect Save.from_bytes(envelope.wrap(bytes.encode(forgery))) is none
}
