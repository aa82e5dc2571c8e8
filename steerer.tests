import bytes { Bytes }
import ./src/envelope
import ./src/history { Oscillator }
import ./src/settings { default_settings }
import ./src/units { hour, second }
import ./src/vote

const millisecond = 1_000_000
const start = 1_800_000_000 * second

fn new_steerer(source_count: Int) -> Steerer {
  Steerer.new(default_settings(source_count), start) catch _ { panic("the defaults are valid") }
}

// Returns the sources that are asked at `now`.
fn ask_all(edit steerer: Steerer, now: Int) -> List<Int> {
  var asked = List<Int>()
  while steerer.next_request(now) is some(source) { asked.push(source) }
  asked
}

// An exchange with a source that's `ahead` of the clock, in which each way takes `trip`.
fn exchange(source: Int, sent: Int, ahead: Int, trip: Int = 10 * millisecond) -> Exchange {
  Exchange {
    source,
    request_sent: sent,
    request_received: sent + trip + ahead,
    reply_sent: sent + trip + ahead,
    reply_received: sent + 2 * trip,
    source_error_ns: 0,
  }
}

// What a source says. It's `ahead` of the clock by so much, plus what it has gained since the
// start.
data Reply {
  source: Int,
  ahead: Int = 0,
  gains_ppm: Int = 0,
  error: Int = 0,
  trip: Int = 10 * millisecond,
}

// These two take an entry for each source, which is none if it doesn't reply.
fn ahead_by(times: [Int?]) -> List<Reply> {
  replies_from(times, (source, ahead) => Reply { source, ahead })
}

fn gaining(rates_ppm: [Int?]) -> List<Reply> {
  replies_from(rates_ppm, (source, gains_ppm) => Reply { source, gains_ppm })
}

fn replies_from(entries: [Int?], reply_of: fn(Int, Int) -> Reply) -> List<Reply> {
  var replies = List<Reply>()
  for source, entry in entries {
    if entry is some(value) { replies.push(reply_of(source, value)) }
  }

  replies
}

// Asks the sources that are due, and has just these replies accepted, in order.
fn poll(edit steerer: Steerer, now: Int, replies: [Reply]) {
  _ = ask_all(edit steerer, now)
  for reply in replies {
    ahead = reply.ahead + (now - start) / 1_000_000 * reply.gains_ppm
    answer = Exchange {
      ..exchange(reply.source, now, ahead, reply.trip),
      source_error_ns: reply.error,
    }

    expect steerer.report(answer) == :accepted
  }
}

// This is just over the longest poll, so every source is due in each round.
const round_time = 1100 * second

fn round_at(round: Int) -> Int { start + round * round_time }

// Polls in each round from `from`, up to but not including `to`.
fn poll_rounds(edit steerer: Steerer, from: Int, to: Int, replies: [Reply]) {
  for round in from..to { poll(edit steerer, round_at(round), replies) }
}

fn drift_of(steerer: Steerer) -> Int { steerer.estimate.drift.rate }

// Returns the seconds between the first requests to a lone source.
fn poll_intervals(count: Int, is_answering: Bool) -> List<Int> {
  var steerer = new_steerer(1), intervals = List<Int>(), last = 0, seconds = 0
  while intervals.size < count {
    now = start + seconds * second
    if steerer.next_request(now) is not none {
      if seconds > 0 { intervals.push(seconds - last) }
      if is_answering { _ = steerer.report(exchange(0, now, 0)) }
      last = seconds
    }

    seconds += 1
  }

  intervals
}

test "every source is asked at the start, and not again until it's due" {
  var steerer = new_steerer(3)
  expect ask_all(edit steerer, start) == [0, 1, 2]
  expect ask_all(edit steerer, start + 16 * second - 1) == []
  expect ask_all(edit steerer, start + 16 * second) == [0, 1, 2]
}

test "a source is asked less often as it gets better known" {
  var intervals = poll_intervals(70, is_answering: true)
  expect intervals.count(interval => interval == 32) == 8
  intervals.dedup()
  expect intervals == [16, 32, 64, 128, 256, 512, 1024]
}

test "a silent source is asked less often, but never given up" {
  expect poll_intervals(140, is_answering: false)
    == [16, 16, 32, 32, 64, 64, 128, 128, 256, 256, 512, 512] + List.filled(128, 1024)
}

test "a duplicate reply changes nothing" {
  var steerer = new_steerer(2)
  _ = ask_all(edit steerer, start)
  expect steerer.report(exchange(0, start, 0)) == :accepted

  before = copy steerer
  expect steerer.report(exchange(0, start, each(0, second))) == :unrequested
  expect steerer == before
}

test "an unrequested reply changes nothing" {
  var steerer = new_steerer(2)
  expect steerer.next_request(start) == 0

  before = copy steerer
  expect steerer.report(exchange(each(-1, 1, 2), start, 0)) == :unrequested
  expect steerer.report(exchange(0, start + 1, 0)) == :unrequested
  expect steerer == before
}

test "a new request replaces the one before" {
  var steerer = new_steerer(1)
  _ = ask_all(edit steerer, start)
  _ = ask_all(edit steerer, start + 16 * second)
  expect steerer.report(exchange(0, start, 0, trip: 9 * second)) == :unrequested
}

test "an impossible reply doesn't use up the request" {
  var steerer = new_steerer(1)
  _ = ask_all(edit steerer, start)
  good = exchange(0, start, 0)
  before = copy steerer
  expect steerer.report(Exchange { ..good, reply_received: start - 1 }) == :impossible
  expect steerer.report(Exchange { ..good, reply_sent: Int.max_value() }) == :impossible
  expect steerer == before
  expect steerer.report(good) == :accepted
}

test "a reply may be reported after a later call" {
  var steerer = new_steerer(1)
  _ = ask_all(edit steerer, start)
  _ = ask_all(edit steerer, start + second)
  expect steerer.report(exchange(0, start, 0)) == :accepted
}

test "everything is asked again if the clock goes backward" {
  var steerer = new_steerer(2)
  _ = ask_all(edit steerer, start)
  expect ask_all(edit steerer, start - second) == [0, 1]
  expect steerer.report(exchange(0, start, 0)) == :unrequested
}

fn standings(steerer: Steerer) -> List<Standing> {
  List.filled_by(steerer.sources.size, source => steerer.standing(source) else panic("it exists"))
}

test "nobody is believed until most of the sources overlap" {
  var steerer = new_steerer(3)
  poll(edit steerer, start, ahead_by([0, second, none]))
  expect standings(steerer) == [:unconfirmed, :unconfirmed, :unconfirmed]

  poll(edit steerer, start + 16 * second, ahead_by([0, second, 0]))
  expect standings(steerer) == [:believed, :outvoted, :believed]
  expect steerer.standing(each(-1, 3)) is none
}

test "nobody is believed once the majority breaks up" {
  var steerer = new_steerer(2)
  poll(edit steerer, start, ahead_by([0, 0]))
  poll(edit steerer, start + 16 * second, ahead_by([0, second]))
  expect standings(steerer) == [:unconfirmed, :unconfirmed]
}

test "an outvoted source is seldom asked, and is believed again once it mends" {
  var steerer = new_steerer(3)
  poll(edit steerer, start, ahead_by([0, second, 0]))
  expect ask_all(edit steerer, start + 1000 * second) == [0, 2]

  // Its old samples lose it one more vote before its new reply is in, so it takes a second round.
  poll(edit steerer, round_at(1), ahead_by([0, 0, 0]))
  poll(edit steerer, round_at(2), ahead_by([0, 0, 0]))
  expect standings(steerer) == [:believed, :believed, :believed]
}

test "an outage doesn't clear an outvoted source" {
  var steerer = new_steerer(3)
  poll(edit steerer, start, ahead_by([0, second, 0]))

  // After a day, the others' ranges are wide enough to take in its error.
  poll(edit steerer, start + 86_400 * second, ahead_by([none, second, none]))
  expect standings(steerer) == [:believed, :outvoted, :believed]
}

test "an outvoted source isn't cleared by its own silence" {
  var steerer = new_steerer(3)
  poll(edit steerer, start, ahead_by([0, second, 0]))
  poll(edit steerer, start + 86_400 * second, ahead_by([0, none, 0]))
  expect standings(steerer) == [:believed, :outvoted, :believed]
}

test "an outvoted source isn't cleared by its silence and an outage, in either order" {
  good_ones: List<Int?> = [0, none, 0]
  bad_one: List<Int?> = [none, second, none]
  (first, then) = each((good_ones, bad_one), (bad_one, good_ones))
  var steerer = new_steerer(3)
  poll_rounds(edit steerer, 0, 10, ahead_by([0, second, 0]))

  // Each spell is long enough for the silent ones' ranges to take in what the others say.
  poll_rounds(edit steerer, 10, 110, ahead_by(first))
  poll_rounds(edit steerer, 110, 220, [])
  poll_rounds(edit steerer, 220, 221, ahead_by(then))
  expect standings(steerer) == [:believed, :outvoted, :believed]
}

fn accuracy_at(steerer: Steerer, now: Int) -> Accuracy {
  steerer.accuracy(now) else panic("a majority has agreed")
}

fn is_near(value: Int, target: Int, tolerance: Int = millisecond) -> Bool {
  (value - target).abs() <= tolerance
}

test "the accuracy is unknown until a majority agrees, and after a disturbance" {
  var steerer = new_steerer(3)
  poll(edit steerer, start, ahead_by([0, none, none]))
  expect steerer.accuracy(start + second) is none

  poll(edit steerer, start + 16 * second, ahead_by([0, 0, none]))
  expect steerer.accuracy(start + 17 * second) is not none
  expect steerer.accuracy(start) is none

  steerer.clock_was_disturbed(start + 18 * second)
  expect steerer.accuracy(start + 18 * second) is none
}

test "the offset comes from the majority, and the uncertainty adds half the round trip" {
  var steerer = new_steerer(3)
  poll(edit steerer, start, ahead_by([-9 * second, 2 * second, 2 * second]))
  accuracy = accuracy_at(steerer, start + second)
  expect is_near(accuracy.offset_ns, 2 * second)
  expect is_near(accuracy.uncertainty_ns, 2 * second + 10 * millisecond)
}

test "a source that's as vague as can be has no say beside two precise ones" {
  var steerer = new_steerer(3)
  poll(edit steerer, start, ahead_by([0, 0, none]))

  // After ten seconds, it says that it's 292 years ago, give or take as much. That just overlaps.
  now = start + 10 * second
  vague = Exchange {
    ..exchange(2, start, -Int.max_value()),
    reply_received: now,
    source_error_ns: Int.max_value(),
  }

  before = accuracy_at(steerer, now)
  expect steerer.report(vague) == :accepted
  expect steerer.standing(2) == :believed
  expect accuracy_at(steerer, now).offset_ns == before.offset_ns
}

test "before the drift is learned, the uncertainty grows at the oscillator's worst" {
  var steerer = new_steerer(1)
  poll(edit steerer, start, ahead_by([0]))
  expect is_near(accuracy_at(steerer, start + 10_000 * second).uncertainty_ns, 2010 * millisecond)
}

test "once the drift is learned, the uncertainty grows little faster than the wander" {
  var steerer = new_steerer(1)
  for round in 0..=20 {
    poll(edit steerer, start + round * 1000 * second, gaining([40]))
  }

  accuracy = accuracy_at(steerer, start + 30_000 * second)
  expect is_near(accuracy.offset_ns, 1200 * millisecond)
  expect is_near(accuracy.uncertainty_ns - accuracy.offset_ns, 120 * millisecond)
}

test "an outvoted source's replies don't move the estimate" {
  var steerer = new_steerer(3)
  poll(edit steerer, start, ahead_by([0, second, 0]))
  before = copy steerer.estimate
  poll(edit steerer, start + 86_400 * second, ahead_by([none, each(second, -second, 0), none]))
  expect steerer.estimate == before
}

test "a source that's long gone can't settle a dispute, or move the clock" {
  var steerer = new_steerer(3)
  poll(edit steerer, start, ahead_by([none, none, 3 * second]))
  for round in 1..=9 { poll(edit steerer, start + round * 10_000 * second, []) }

  poll(edit steerer, start + 100_000 * second, ahead_by([second, 2 * second, none]))
  expect standings(steerer) == [:outvoted, :outvoted, :believed]
  expect accuracy_at(steerer, start + 100_001 * second).offset_ns == 0
}

test "with nothing known, the clock is left alone until the next poll" {
  var steerer = new_steerer(2)
  expect steerer.steer(start, :idle).next_poll_at == start

  _ = ask_all(edit steerer, start)
  expect steerer.steer(start, :idle) == Advice {
    step_ns: 0,
    speed_ppb: 0,
    next_poll_at: start + 16 * second,
    wake_at: start + 16 * second,
    drift_ppb: 0,
    is_tracking: false,
    accuracy: none,
  }
}

test "a large error is slewed during a survey, and stepped once when it ends" {
  sign = each(1, -1)
  var steerer = new_steerer(1)
  poll(edit steerer, start, ahead_by([sign * 60 * second]))
  during = steerer.steer(start + second, :recording)
  expect during.step_ns == 0 and during.speed_ppb == sign * 500_000 and during.is_tracking

  // Ten seconds at the limit have worked off five milliseconds.
  now = start + 11 * second
  after = steerer.steer(now, :idle)
  expect is_near(after.step_ns, sign * 59_995 * millisecond, 10_000) and after.speed_ppb == 0
  expect after.accuracy?.offset_ns == 0
  expect is_near(after.next_poll_at, now + after.step_ns + 5 * second, 6 * millisecond)
  expect steerer.steer(now + after.step_ns, :idle).step_ns == 0
}

test "a small error is slewed, and the daemon is woken to end the slew" {
  var steerer = Steerer.new(Settings { ..default_settings(1), min_poll_ns: 1024 * second }, start)
  poll(edit steerer, start, ahead_by([8 * millisecond]))
  slewing = steerer.steer(start + second, :idle)
  expect slewing.step_ns == 0 and is_near(slewing.speed_ppb, 125_000, 100)
  expect is_near(slewing.wake_at, start + 65 * second + 8 * millisecond)

  done = steerer.steer(slewing.wake_at, :idle)
  expect done.speed_ppb == 0 and done.wake_at == done.next_poll_at
  expect steerer.next_request(done.next_poll_at - 2) is none
  expect steerer.next_request(done.next_poll_at) == 0
}

test "a reply that crosses a step is dropped" {
  var steerer = new_steerer(3)
  poll(edit steerer, start, ahead_by([5 * second, 5 * second, none]))
  expect steerer.steer(start + second, :idle).step_ns != 0
  expect steerer.report(exchange(2, start, 5 * second, trip: 4 * second)) == :unrequested
}

test "a clock that starts in 1970 is stepped to the present" {
  var steerer = Steerer.new(default_settings(1), 0)
  poll(edit steerer, 0, ahead_by([start]))
  expect is_near(steerer.steer(second, :idle).step_ns, start)
}

test "the learned drift is still cancelled after a disturbance" {
  var steerer = new_steerer(1)
  for round in 0..=20 {
    poll(edit steerer, start + round * 1000 * second, gaining([40]))
  }

  advice = steerer.steer(start, :idle)
  expect advice.accuracy is none and advice.step_ns == 0 and advice.speed_ppb == 40_000
}

test "a dispute in an outage doesn't stop a slew that's certain to be needed" {
  var steerer = new_steerer(3)
  poll(edit steerer, start, ahead_by([60 * second, 60 * second + 15 * millisecond, 61 * second]))
  poll_rounds(edit steerer, 1, 5, [])

  // By now, the bad source just overlaps one of the old ranges.
  poll(edit steerer, round_at(5), ahead_by([none, none, 61_125 * millisecond]))
  expect standings(steerer) == [:outvoted, :believed, :outvoted]
  expect steerer.steer(round_at(5) + second, :recording).speed_ppb == 500_000
}

// Sources 0 and 1 agree on a drift of 40,000 ppb, and source 2 is far out. Returns the next time
// that they're all due.
fn learn_from_two_of_three(edit steerer: Steerer) -> Int {
  poll_rounds(edit steerer, 0, 20, gaining([40, 40]) + [Reply { source: 2, ahead: -1000 * second }])
  round_at(20)
}

test "the drift outlasts the majority, but not a vote that leaves nobody believed" {
  var steerer = new_steerer(3)
  now = learn_from_two_of_three(edit steerer)
  poll(edit steerer, now, ahead_by([880 * millisecond, 10 * second, none]))
  expect standings(steerer) == [:unconfirmed, :unconfirmed, :outvoted]
  expect steerer.steer(now + 20 * millisecond, :recording).drift_ppb == 40_000

  // The third is now so vague that it makes a majority with each of the others.
  expect steerer.report(exchange(2, now, 0, trip: 20 * second)) == :accepted
  expect standings(steerer) == [:outvoted, :outvoted, :outvoted]
  advice = steerer.steer(now + 40 * second, :recording)
  expect advice.drift_ppb == 0 and advice.speed_ppb == 0
}

test "the aim outlasts the majority, but not a vote that leaves nobody believed" {
  var steerer = new_steerer(3)
  poll(edit steerer, start, ahead_by([60 * second, 60 * second, -1000 * second]))

  // No drift has been learned, so there's none to drop.
  now = round_at(1)
  poll(edit steerer, now, ahead_by([none, 70 * second, none]))
  expect standings(steerer) == [:unconfirmed, :unconfirmed, :outvoted]
  expect steerer.steer(now + second, :recording).speed_ppb == 500_000

  expect steerer.report(exchange(2, now, 65 * second, trip: 20 * second)) == :accepted
  expect standings(steerer) == [:outvoted, :outvoted, :outvoted]
  advice = steerer.steer(now + 40 * second, each(Survey.all))
  expect advice.step_ns == 0 and advice.speed_ppb == 0

  // The uncertainty still covers whichever of them is right.
  expect advice.accuracy is some(accuracy) and accuracy.uncertainty_ns > 69 * second
}

// Has one source say that it's a minute ahead, and returns the drift after that outvotes it.
fn drift_after_outvoting(edit steerer: Steerer, source: Int, round: Int) -> Int {
  now = round_at(round)
  poll(edit steerer, now, [Reply { source, ahead: 60 * second }])
  expect steerer.standing(source) == :outvoted
  steerer.steer(now + second, :recording).drift_ppb
}

test "a dropped drift comes from a source in reach before one that's out of reach" {
  (second_source, drift) = each((some(41), 41_000), (none, 40_000))
  var steerer = new_steerer(3)
  poll_rounds(edit steerer, 0, 10, gaining([42, second_source else 40, 40]))
  poll_rounds(edit steerer, 10, 15, gaining([42, second_source, none]))
  expect drift_after_outvoting(edit steerer, 0, 15) == drift
}

test "outvoting a source that had no part in the drift leaves it alone" {
  var steerer = new_steerer(3)
  poll_rounds(edit steerer, 0, 10, gaining([41, 40, 40]))
  poll_rounds(edit steerer, 10, 20, gaining([41, none, none]))
  poll_rounds(edit steerer, 20, 30, [])
  expect drift_after_outvoting(edit steerer, 1, 30) == 41_000
}

test "a drift from sources out of reach is dropped if one of them is outvoted" {
  var steerer = new_steerer(5)
  poll_rounds(edit steerer, 0, 1, gaining([42, 40, 40, 40, 40]))
  poll_rounds(edit steerer, 1, 10, gaining([42, 40, none, none, none]))
  poll_rounds(edit steerer, 10, 20, gaining([42, none, none, none, none]))

  expect drift_after_outvoting(edit steerer, 0, 20) == 40_000
  expect drift_after_outvoting(edit steerer, 1, 21) == 0
}

test "the drift that's carried over the last disturbance is kept, whoever gave it" {
  var steerer = new_steerer(3)
  poll_rounds(edit steerer, 0, 10, gaining([40, 40, 40]))
  steerer.clock_was_disturbed(round_at(10))
  poll_rounds(edit steerer, 10, 11, gaining([41, 41, 41]))
  poll_rounds(edit steerer, 11, 20, gaining([41, none, none]))

  // This time, the clock is set back.
  poll_rounds(edit steerer, 0, 1, gaining([0, 0, 0]))
  next = each(1, 10)
  poll_rounds(edit steerer, 1, next, gaining([90, none, none]))
  expect drift_after_outvoting(edit steerer, 0, next) == 41_000
}

test "a source whose range drifts away in a total outage is outvoted, and loses its rate" {
  var steerer = new_steerer(3)

  // Source 0 is near, and gains 100 ppm from round 20. That's still within the others' ranges.
  for round in 0..26 {
    near = Reply { source: 0, ahead: max(round - 19, 0) * 110 * millisecond, trip: millisecond }
    far = [1, 2].map(source => Reply { source, trip: 900 * millisecond })
    poll(edit steerer, round_at(round), [near] + far)
  }

  expect standings(steerer) == [:believed, :believed, :believed]
  expect drift_of(steerer) == 100_000

  // A day later its range is clear of theirs, though nobody has replied.
  later = round_at(100)
  _ = ask_all(edit steerer, later)
  before = accuracy_at(steerer, later)
  advice = steerer.steer(later, :recording)
  expect standings(steerer) == [:outvoted, :believed, :believed] and advice.drift_ppb.abs() < 100
  expect advice.accuracy is some(after)
    and after.uncertainty_ns - after.offset_ns.abs()
      >= before.uncertainty_ns - before.offset_ns.abs()

  expect steerer.report(exchange(1, later, 0, 900 * millisecond)) == :accepted
  expect standings(steerer) == [:outvoted, :believed, :believed]
  expect steerer.steer(later + 2 * second, :recording).drift_ppb.abs() < 100
}

// Sources 1 and 2 gain 40 ppm, and source 2 is 15 ms ahead, and only answers from round `first`.
// Source 0 is far out.
fn steerer_at_round_20(first: Int) -> Steerer {
  var steerer = new_steerer(3)
  first_two = [Reply { source: 0, ahead: -1000 * second }, Reply { source: 1, gains_ppm: 40 }]
  last = Reply { source: 2, ahead: 15 * millisecond, gains_ppm: 40 }
  poll_rounds(edit steerer, 0, first, first_two)
  poll_rounds(edit steerer, first, 20, first_two + [last])
  expect standings(steerer) == [:outvoted, :believed, :believed]
  steerer
}

// Has source 0 alone reply, wrong by so much, and returns the drift after that.
fn drift_after_lie(edit steerer: Steerer, round: Int, wrong_by_ms: Int) -> Int {
  lie = Reply { source: 0, ahead: wrong_by_ms * millisecond, gains_ppm: 40 }
  poll(edit steerer, round_at(round), [lie])
  drift_of(steerer)
}

test "an outvoted source that crosses the others' ranges in an outage doesn't cost the drift" {
  var steerer = steerer_at_round_20(first: 0)

  // It overlaps just source 1 on its way in, and just source 2 on its way out.
  expect drift_after_lie(edit steerer, 20, -25) == 40_000
  expect standings(steerer) == [:outvoted, :believed, :outvoted]
  expect drift_after_lie(edit steerer, 21, 50) == 40_000
  expect standings(steerer) == [:outvoted, :outvoted, :believed]
  expect drift_after_lie(edit steerer, 22, 1000) == 40_000
  expect standings(steerer) == [:outvoted, :believed, :believed]
}

test "a drift that had to go back to 0 returns with the source that gave it" {
  // Source 2 has answered only once, so it gives no drift, and its range widens quickly.
  var steerer = steerer_at_round_20(first: 19)
  expect drift_after_lie(edit steerer, 20, 100) == 0
  expect standings(steerer) == [:outvoted, :outvoted, :believed]

  poll_rounds(edit steerer, 21, 30, [])
  expect drift_after_lie(edit steerer, 30, 60_000) == 40_000
}

test "a source that an outvoted one has outvoted is barred if it goes on disagreeing" {
  var steerer = steerer_at_round_20(first: 0)
  _ = drift_after_lie(edit steerer, 20, -25)
  near = Reply { source: 1, ahead: -25 * millisecond, gains_ppm: 40 }
  poll(edit steerer, round_at(21), [near, Reply { source: 2, ahead: 60 * second }])

  // Three months on, the ranges are wide enough to take in its error.
  poll_rounds(edit steerer, 22, 30, [])
  poll(edit steerer, round_at(7000), [Reply { source: 2, ahead: 60 * second, gains_ppm: 40 }])
  expect steerer.standing(2) == :outvoted
}

test "a source that a barred one has outvoted is believed again with no reply, once it agrees" {
  var steerer = steerer_at_round_20(first: 19)
  expect drift_after_lie(edit steerer, 20, 100) == 0
  expect steerer.steer(round_at(30), :recording).drift_ppb == 40_000
  expect standings(steerer) == [:outvoted, :believed, :believed]
}

test "sources that never agreed aren't believed just because their ranges have widened" {
  var steerer = new_steerer(3)
  poll(edit steerer, start, ahead_by([0, second, 1000 * second]))
  expect steerer.steer(start + 86_400 * second, :idle).accuracy is none
  expect standings(steerer) == [:unconfirmed, :unconfirmed, :unconfirmed]
}

// These replies take no time, so their ranges are just what they state.
fn stating(source: Int, ahead_ms: Int, error_ms: Int) -> Reply {
  Reply { source, ahead: ahead_ms * millisecond, error: error_ms * millisecond, trip: 0 }
}

fn high(source: Int) -> Reply { stating(source, 400, 500) }
fn low(source: Int) -> Reply { stating(source, -400, 500) }
fn precise(source: Int, ahead_ms: Int) -> Reply { stating(source, ahead_ms, 50) }

// Every source is due each 16 s, and these ones answer the first request.
fn steerer_that_heard(source_count: Int, replies: [Reply]) -> Steerer {
  settings = Settings { ..default_settings(source_count), max_poll_ns: 16 * second }
  var steerer = Steerer.new(settings, start) catch _ { panic("the settings are valid") }
  poll(edit steerer, start, replies)
  steerer
}

// The last source is bad. It overlaps just the high ones, so the low ones are barred along with it.
fn split_three() -> Steerer {
  steerer = steerer_that_heard(3, [high(0), low(1), precise(2, 700)])
  expect standings(steerer) == [:believed, :outvoted, :outvoted]
  steerer
}

fn split_five() -> Steerer {
  steerer = steerer_that_heard(5, [high(0), high(1), low(2), low(3), precise(4, 700)])
  expect standings(steerer) == [:believed, :believed, :outvoted, :outvoted, :outvoted]
  steerer
}

test "a vote that outvotes the last believed source clears a barred one that agrees" {
  var steerer = split_three()
  poll(edit steerer, start + 16 * second, [precise(2, -700)])
  expect standings(steerer) == [:outvoted, :believed, :outvoted]
  expect is_near(accuracy_at(steerer, start + 16 * second).offset_ns, -400 * millisecond)

  for reply in [high(0), low(1), precise(2, -700)] {
    poll(edit steerer, start + 32 * second, [reply])
    expect standings(steerer) == [:outvoted, :believed, :outvoted]
  }
}

test "a vote that outvotes the last believed sources clears every barred one that agrees" {
  var steerer = split_five()
  poll(edit steerer, start + 16 * second, [precise(4, -700)])
  expect standings(steerer) == [:outvoted, :outvoted, :believed, :believed, :outvoted]
}

test "nobody is cleared early while some source is still believed" {
  var steerer = split_three()
  poll(edit steerer, start + 16 * second, [precise(2, 5000)])
  expect standings(steerer) == [:believed, :outvoted, :outvoted]
}

test "a barred source that's out of reach isn't cleared, though nobody is left" {
  var steerer = split_three()
  for seconds in [16, 32, 48] {
    poll(edit steerer, start + seconds * second, [high(0), precise(2, 700)])
  }

  poll(edit steerer, start + 64 * second, [precise(2, -700)])
  expect standings(steerer) == [:outvoted, :outvoted, :outvoted]
}

test "a barred source in reach isn't cleared as a last resort while most sources aren't" {
  var steerer = split_five()
  for seconds in [16, 32, 48] {
    poll(edit steerer, start + seconds * second, [low(2), precise(4, 700)])
  }

  poll(edit steerer, start + 64 * second, [precise(4, -700)])
  expect standings(steerer) == [:outvoted, :outvoted, :outvoted, :outvoted, :outvoted]
}

test "of the barred sources that agree, the last resort clears just those in reach" {
  var steerer = split_five()
  for seconds in [16, 32, 48] {
    poll(edit steerer, start + seconds * second, [high(0), low(2), precise(4, 700)])
  }

  poll(edit steerer, start + 64 * second, [precise(4, -700)])
  expect standings(steerer) == [:outvoted, :outvoted, :believed, :outvoted, :outvoted]
}

test "a vote in steer clears a barred source as a last resort" {
  var steerer = split_three()
  poll(edit steerer, start + 16 * second, [precise(2, -1000)])
  expect standings(steerer) == [:believed, :outvoted, :outvoted]

  // By now, the bad source's range has widened into the low one's.
  later = start + 200 * second
  before = accuracy_at(steerer, later)
  expect steerer.steer(later, :recording).speed_ppb == -500_000
  expect standings(steerer) == [:outvoted, :believed, :outvoted]

  after = accuracy_at(steerer, later)
  expect is_near(after.offset_ns, -400 * millisecond)
  expect after.uncertainty_ns - after.offset_ns.abs()
    >= before.uncertainty_ns - before.offset_ns.abs()
}

test "nobody is cleared early by a vote that believes some other source in the last one's place" {
  less_high = stating(1, 300, 500)
  var steerer = steerer_that_heard(5, [high(0), less_high, low(2), low(3), precise(4, -160)])
  expect standings(steerer) == [:outvoted, :believed, :believed, :believed, :outvoted]

  // A barred source's reply bars nobody, so source 1 comes back by itself.
  poll(edit steerer, start + 16 * second, [precise(4, -700)])
  expect standings(steerer) == [:outvoted, :outvoted, :believed, :believed, :outvoted]
  poll(edit steerer, start + 32 * second, [precise(4, 700)])
  expect standings(steerer) == [:outvoted, :believed, :outvoted, :outvoted, :outvoted]
}

test "nobody is cleared early by a vote that finds no majority, or began with nobody believed" {
  var steerer = split_three()
  poll(edit steerer, start + 16 * second, [precise(0, 5000)])
  expect standings(steerer) == [:unconfirmed, :outvoted, :outvoted]

  poll(edit steerer, start + 16 * second, [precise(2, -700)])
  expect standings(steerer) == [:outvoted, :outvoted, :outvoted]
}

test "a barred source's vote gets another outvoted, but not barred" {
  var steerer = steerer_that_heard(3, [high(0), low(1), precise(2, 5000)])
  poll(edit steerer, start + 16 * second, [precise(2, 700), high(0)])
  expect standings(steerer) == [:believed, :outvoted, :outvoted]

  poll(edit steerer, start + 32 * second, [precise(2, 5000)])
  expect standings(steerer) == [:believed, :believed, :outvoted]
}

test "it takes more than half of all the sources to bar one, and not just of the unbarred" {
  far = [precise(3, 5000), precise(4, 9000)]
  var steerer = steerer_that_heard(5, [high(0), high(1), low(2)] + far)
  poll(edit steerer, start + 16 * second, [precise(3, 700), precise(0, 700)])
  expect standings(steerer) == [:believed, :believed, :outvoted, :outvoted, :outvoted]
  expect steerer.sources.map(source => source.is_barred) == [false, false, false, true, true]
}

// Every source is due each 16 s, so its samples never span an hour. They all gain so much for a
// while, and then the clock is set back to the start.
fn disturbed_steerer(source_count: Int, gain_ppm: Int) -> Steerer {
  settings = Settings { ..default_settings(source_count), max_poll_ns: 16 * second }
  var steerer = Steerer.new(settings, start) catch _ { panic("the settings are valid") }
  for round in 0..64 {
    poll(
      edit steerer,
      start + round * 16 * second,
      gaining(List.filled(source_count, some(gain_ppm))),
    )
  }

  steerer.clock_was_disturbed(start)
  steerer
}

test "a kept drift is only replaced once a source's replies are an hour apart" {
  var steerer = disturbed_steerer(1, 40)
  for round in 0..224 {
    poll(edit steerer, start + round * 16 * second, gaining([45]))
    expect drift_of(steerer) == 40_000
  }

  (elapsed, drift) = each((hour - 1, 40_000), (hour, 45_000))
  poll(edit steerer, start + elapsed, gaining([45]))
  expect drift_of(steerer) == drift
}

test "a kept drift waits for each source's own hour, and once it's replaced they all count" {
  var steerer = disturbed_steerer(3, 40)
  for round in 0..100 { poll(edit steerer, start + round * 16 * second, []) }

  for round in 100..200 {
    poll(edit steerer, start + round * 16 * second, gaining([41, none, none]))
  }

  for round in 200..325 {
    poll(edit steerer, start + round * 16 * second, gaining([41, 42, 42]))
    expect drift_of(steerer) == 40_000
  }

  (others, drift) = each((none, 41_000), (some(42), 42_000))
  poll(edit steerer, start + 325 * 16 * second, gaining([41, others, others]))
  expect drift_of(steerer) == drift
}

test "a drift of 0 is replaced as soon as there's a usable one" {
  var steerer = disturbed_steerer(1, 0)
  for round in 0..20 {
    poll(edit steerer, start + round * 16 * second, gaining([45]))
  }

  expect drift_of(steerer) == 45_000
}

// Sources 0 and 1 are believed, and give a drift of 40,000 ppb. Source 2 is barred.
fn settled_steerer() -> Steerer {
  var steerer = new_steerer(3)
  _ = learn_from_two_of_three(edit steerer)
  steerer
}

const saved_at = round_at(20)

const one_second = Doubt.at_most(second, 0)

// Saves at `saved_at`, and restores with the same settings after the clock has run on by `span`.
fn restarted(steerer: Steerer, doubt: Doubt, span: Int = 0) -> Restored {
  settings = default_settings(steerer.sources.size)
  Steerer.restore(settings, steerer.save(saved_at), saved_at + span, doubt) catch _ {
    panic("the save is sound")
  }
}

test "keeping only the drift is just like a disturbance" {
  (doubt, span) = each((Doubt.unknown, 0), (Doubt.at_most(24 * hour + 1, 0), 0), (one_second, -1))
  var steerer = settled_steerer()
  restored = restarted(steerer, doubt, span)
  steerer.clock_was_disturbed(saved_at + span)
  expect restored == Restored { steerer, kept: :only_drift }
  expect drift_of(steerer) == 40_000
}

test "only the drift is kept if the sources or the oscillator's limits have changed" {
  usual = default_settings(3)
  (settings, drift) = each(
    (default_settings(2), 40_000),
    (default_settings(4), 40_000),
    (Settings { ..usual, wander_ppb: 20_000 }, 40_000),
    (Settings { ..usual, max_drift_ppb: 40_000 }, 40_000),
    (Settings { ..usual, max_drift_ppb: 39_999 }, 0),
  )

  var restored = Steerer.restore(settings, settled_steerer().save(saved_at), saved_at, one_second)
  expect restored.kept == :only_drift and restored.steerer.steer(saved_at, :idle).drift_ppb == drift
}

test "only the drift is kept if the save's own reading shows a disturbance" {
  restored = Steerer.restore(default_settings(3), settled_steerer().save(start), start, one_second)
  expect restored.kept == :only_drift and drift_of(restored.steerer) == 40_000
}

test "a restore says why it's refused" {
  usual = default_settings(3)
  negative = each(Doubt.at_most(-1, 0), Doubt.at_most(second, -1))
  expect Steerer.restore(
    Settings { ..usual, max_speed_ppb: 0 },
    [],
    saved_at,
    negative,
  ) fails :bad_setting(:max_speed)
  expect Steerer.restore(usual, [], saved_at, negative) fails :negative_doubt
  expect Steerer.restore(usual, [], saved_at, :unknown) fails :not_a_save

  // These are whole, but hold something else.
  other = envelope.wrap(each("", "not a save"))
  expect Steerer.restore(usual, other, saved_at, :unknown) fails :not_a_save
}

test "keeping everything widens each range and the uncertainty by the doubt" {
  before = settled_steerer()
  span = 8 * hour
  doubt = 1576 * millisecond
  Restored { steerer, kept } = restarted(before, :at_most(second, 20_000), span)
  expect kept == :everything and standings(steerer) == [:believed, :believed, :outvoted]

  saved = accuracy_at(before, saved_at)
  expect accuracy_at(steerer, saved_at + span)
    == Accuracy { ..saved, uncertainty_ns: saved.uncertainty_ns + doubt }

  uptime = steerer.timeline.uptime
  for index, range in vote.ranges_at(steerer.sources, uptime) {
    was = vote.ranges_at(before.sources, uptime)[index]
    expect range.low == was.low + span - doubt and range.high == was.high + span + doubt
  }
}

test "if there was no uncertainty at the save, there's none after the restore" {
  var before = new_steerer(3)
  poll(edit before, start, ahead_by([0, 10 * second, none]))
  var restored = restarted(before, :at_most(hour, 0))
  expect restored.kept == :everything and restored.steerer.steer(saved_at, :idle).accuracy is none
}

test "the doubts of two restarts add up" {
  before = settled_steerer()
  twice = restarted(restarted(before, one_second).steerer, one_second).steerer
  expect accuracy_at(twice, saved_at).uncertainty_ns
    == accuracy_at(before, saved_at).uncertainty_ns + 2 * second
}

test "a request that was open at the save can't be answered" {
  var before = settled_steerer()
  expect ask_all(edit before, saved_at) == [0, 1, 2]
  var steerer = restarted(before, each(:unknown, one_second)).steerer
  restored = copy steerer
  expect steerer.report(exchange(0, saved_at, 880 * millisecond)) == :unrequested
  expect steerer == restored
}

test "after a restore every source is due, and polling starts over unless it's outvoted" {
  var before = settled_steerer()
  _ = ask_all(edit before, saved_at)
  var steerer = restarted(before, one_second).steerer
  for seconds in [0, 16, 32, 64] {
    if seconds > 0 {
      expect ask_all(edit steerer, saved_at + seconds * second - 1) == []
    }

    expect ask_all(edit steerer, saved_at + seconds * second).has(2) == (seconds == 0)
    expect steerer.sources[0].last_asked == steerer.timeline.uptime
  }

  expect not ask_all(edit steerer, saved_at + 1023 * second).has(2)
  expect ask_all(edit steerer, saved_at + 1024 * second).has(2)
}

test "a restored source is out of reach until it replies, and then starts its samples again" {
  var steerer = restarted(settled_steerer(), one_second).steerer
  expect not steerer.steer(saved_at, :recording).is_tracking

  poll(edit steerer, saved_at, ahead_by([1500 * millisecond, none, none]))
  expect steerer.sources.map(source => source.history?.samples.size else 0) == [1, 20, 20]
  advice = steerer.steer(saved_at + second, :recording)
  expect advice.is_tracking and is_near(advice.accuracy?.offset_ns else 0, 1500 * millisecond)
}

test "however large the doubt, a dropped drift can come from saved samples" {
  var before = new_steerer(3)
  poll_rounds(edit before, 0, 10, gaining([42, 40, 40]))
  poll_rounds(edit before, 10, 20, gaining([42, none, none]))
  var steerer = restarted(before, :at_most(each(0, second, 24 * hour), 0)).steerer
  expect drift_of(steerer) == 42_000

  poll(edit steerer, saved_at, ahead_by([50 * hour, none, none]))
  expect standings(steerer) == [:outvoted, :believed, :believed]
  expect drift_of(steerer) == 40_000
}

test "a dropped drift with no other goes back to the last disturbance's, and not a restart's" {
  var before = new_steerer(3)
  poll_rounds(edit before, 0, 1, gaining([42, 40, 40]))
  poll_rounds(edit before, 1, 20, gaining([42, none, none]))
  var steerer = restarted(before, one_second).steerer
  expect drift_of(steerer) == 42_000 and drift_after_outvoting(edit steerer, 0, 20) == 0
}

test "a source that was outvoted but not barred isn't believed just because of the doubt" {
  var before = steerer_at_round_20(first: 0)
  _ = drift_after_lie(edit before, 20, -25)
  expect before.standing(2) == :outvoted and not before.sources[2].is_barred

  now = saved_at + second
  var steerer = Steerer.restore(default_settings(3), before.save(now), now, one_second).steerer
  _ = steerer.steer(now, :idle)
  poll(edit steerer, now, ahead_by([none, none, 895 * millisecond]))
  expect standings(steerer) == [:outvoted, :believed, :outvoted]

  // It's cleared once a majority has replied too.
  poll(edit steerer, now + 20 * second, ahead_by([none, 880 * millisecond, none]))
  expect standings(steerer) == [:outvoted, :believed, :believed]
}

// A save's fields, without its rules.
data Forgery is Bytes {
  oscillator: Oscillator,
  timeline: Timeline?,
  sources: List<Source>,
  estimate: Estimate,
}

test "bytes that no steerer could have saved are refused, though their checksum is right" {
  steerer = settled_steerer()
  var forgery = Forgery {
    oscillator: steerer.config.oscillator,
    timeline: steerer.timeline,
    sources: steerer.sources,
    estimate: steerer.estimate,
  }

  expect Save.from_bytes(envelope.wrap(bytes.encode(forgery))) is not none
  match each(0..4) {
    0 => forgery.sources[0].standing = :outvoted
    1 => forgery.sources[0].history = none
    2 => forgery.sources[2] = forgery.sources[1]
    else => forgery.timeline = Timeline { clock: saved_at }
  }

  expect Save.from_bytes(envelope.wrap(bytes.encode(forgery))) is none
}

// Looks for sources that are due at each whole second from `from`, and has none of them reply.
// Returns the seconds at which `source` is asked.
fn seconds_asked(edit steerer: Steerer, source: Int, from: Int, seconds: Int) -> List<Int> {
  var asked = List<Int>()
  for elapsed in 0..=seconds {
    if ask_all(edit steerer, from + elapsed * second).has(source) { asked.push(elapsed) }
  }

  asked
}

test "once the link is up, a source is polled as a new one is, whatever its standing" {
  var steerer = settled_steerer()
  poll_rounds(edit steerer, 20, 40, [])
  expect standings(steerer) == [:believed, :believed, :outvoted]

  steerer.link_came_up()
  expect seconds_asked(edit steerer, each(0, 2), round_at(39) + 16 * second, 4100)
    == [0, 16, 32, 64, 96, 160, 224, 352, 480, 736, 992, 1504, 2016, 3040, 4064]
}

test "however often the link is said to be up, a source is only asked at the shortest poll" {
  var steerer = new_steerer(1), asked = List<Int>()
  for seconds in 0..=100 {
    if seconds >= 5 { steerer.link_came_up() }
    if ask_all(edit steerer, start + seconds * second) == [0] { asked.push(seconds) }
  }

  now = start + 100 * second
  expect asked == [0, 16, 32, 48, 64, 80, 96]
  expect steerer.steer(now, :idle).next_poll_at == start + 112 * second
  expect steerer.report(exchange(0, start + 96 * second, 0, trip: 2 * second)) == :accepted
}

test "an accepted reply ends the quick polling of its source, even if it's to an earlier request" {
  var steerer = settled_steerer()
  _ = ask_all(edit steerer, saved_at)
  steerer.link_came_up()
  reply = exchange(0, saved_at, 880 * millisecond)
  expect steerer.report(reply) == :accepted
  expect steerer.report(Exchange { ..reply, source: 1, reply_received: start }) == :impossible
  expect steerer.report(Exchange { ..reply, source: 2, request_sent: start }) == :unrequested
  expect ask_all(edit steerer, saved_at + 16 * second) == [1, 2]
}

test "a disturbance or a restart ends the quick polling, and a save holds nothing of it" {
  var told = settled_steerer(), untold = settled_steerer()
  told.link_came_up()
  expect told.save(saved_at) == untold.save(saved_at)

  match each(0..3) {
    0 => {
      told.clock_was_disturbed(saved_at)
      untold.clock_was_disturbed(saved_at)
    }
    1 => expect told.steer(start, :idle) == untold.steer(start, :idle)
    else => {
      doubt = each(:unknown, one_second)
      told = restarted(told, doubt).steerer
      untold = restarted(untold, doubt).steerer
    }
  }

  expect told == untold
}

test "saying that the link is up brings no source back in reach, so it clears no barred one" {
  var steerer = new_steerer(3)
  poll_rounds(edit steerer, 0, 10, ahead_by([0, second, 0]))
  poll_rounds(edit steerer, 10, 110, ahead_by([0, none, 0]))
  poll_rounds(edit steerer, 110, 220, [])

  // The good ones' ranges now take in what the bad one says, and it's the only one to reply.
  now = round_at(220)
  steerer.link_came_up()
  expect not steerer.steer(now, :recording).is_tracking
  poll(edit steerer, now, ahead_by([none, second, none]))
  expect standings(steerer) == [:believed, :outvoted, :believed]
}

test "saying again and again that the link is up doesn't keep a silent source in reach" {
  var steerer = settled_steerer()
  for request in 1..=5 {
    now = saved_at + request * 20 * second
    steerer.link_came_up()
    expect ask_all(edit steerer, now) == [0, 1, 2]
    expect steerer.steer(now, :recording).is_tracking == (request < 4)
  }
}
