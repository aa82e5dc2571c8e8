// What the scripted tests in tests/scripted/ share. Those make calls at fixed readings of the
// clock. This is the only file that sees inside a Steerer.

import ./src/settings { default_settings }
import ./src/units { second }

// **Times.**

pub const millisecond = 1_000_000
pub const start = 1_800_000_000 * second

// This is just over the longest poll, so every source is due in each round.
pub const round_time = 1100 * second

pub fn round_at(round: Int) -> Int { start + round * round_time }

pub const saved_at = round_at(20)

// **Feeding replies.** `poll` is the usual way, and `exchange` is for a reply that takes more care.

// Returns the sources that are asked at `now`.
pub fn ask_all(edit steerer: Steerer, now: Int) -> List<Int> {
  var asked = List<Int>()
  while steerer.next_request(now) is some(source) { asked.push(source) }
  asked
}

// An exchange with a source that's `ahead` of the clock, in which each way takes `trip`.
pub fn exchange(source: Int, sent: Int, ahead: Int, trip: Int = 10 * millisecond) -> Exchange {
  Exchange {
    source,
    request_sent: sent,
    request_received: sent + trip + ahead,
    reply_sent: sent + trip + ahead,
    reply_received: sent + 2 * trip,
    source_error_ns: 0,
  }
}

// What a source says. It's `ahead` of the clock by so much, plus what it has gained since the
// start.
pub data Reply {
  source: Int,
  ahead: Int = 0,
  gains_ppm: Int = 0,
  error: Int = 0,
  trip: Int = 10 * millisecond,
}

// These two take an entry for each source, which is none if it doesn't reply.
pub fn ahead_by(times: [Int?]) -> List<Reply> {
  replies_from(times, (source, ahead) => Reply { source, ahead })
}

pub fn gaining(rates_ppm: [Int?]) -> List<Reply> {
  replies_from(rates_ppm, (source, gains_ppm) => Reply { source, gains_ppm })
}

fn replies_from(entries: [Int?], reply_of: fn(Int, Int) -> Reply) -> List<Reply> {
  var replies = List<Reply>()
  for source, entry in entries {
    if entry is some(value) { replies.push(reply_of(source, value)) }
  }

  replies
}

// Asks the sources that are due, and has just these replies accepted, in order.
pub fn poll(edit steerer: Steerer, now: Int, replies: [Reply]) {
  _ = ask_all(edit steerer, now)
  for reply in replies {
    ahead = reply.ahead + (now - start) / 1_000_000 * reply.gains_ppm
    answer = Exchange {
      ..exchange(reply.source, now, ahead, reply.trip),
      source_error_ns: reply.error,
    }

    expect steerer.report(answer) == :accepted
  }
}

// Polls in each round from `from`, up to but not including `to`.
pub fn poll_rounds(edit steerer: Steerer, from: Int, to: Int, replies: [Reply]) {
  for round in from..to { poll(edit steerer, round_at(round), replies) }
}

// **Steerers to start from, and things to do to them.**

pub fn new_steerer(source_count: Int) -> Steerer {
  Steerer.new(default_settings(source_count), start) catch _ { panic("the defaults are valid") }
}

// Sources 0 and 1 are believed, and give a drift of 40,000 ppb. Source 2 is far out, and barred.
// They're all due again at round 20.
pub fn settled_steerer() -> Steerer {
  var steerer = new_steerer(3)
  poll_rounds(edit steerer, 0, 20, gaining([40, 40]) + [Reply { source: 2, ahead: -1000 * second }])
  steerer
}

// Sources 1 and 2 gain 40 ppm, and source 2 is 15 ms ahead, and only answers from round `first`.
// Source 0 is far out.
pub fn steerer_at_round_20(first: Int) -> Steerer {
  var steerer = new_steerer(3)
  first_two = [Reply { source: 0, ahead: -1000 * second }, Reply { source: 1, gains_ppm: 40 }]
  last = Reply { source: 2, ahead: 15 * millisecond, gains_ppm: 40 }
  poll_rounds(edit steerer, 0, first, first_two)
  poll_rounds(edit steerer, first, 20, first_two + [last])
  expect standings(steerer) == [:outvoted, :believed, :believed]
  steerer
}

// Has source 0 alone reply, wrong by so much, and returns the drift after that.
pub fn drift_after_lie(edit steerer: Steerer, round: Int, wrong_by_ms: Int) -> Int {
  lie = Reply { source: 0, ahead: wrong_by_ms * millisecond, gains_ppm: 40 }
  poll(edit steerer, round_at(round), [lie])
  drift_of(steerer)
}

// Has one source say that it's a minute ahead, and returns the drift after that outvotes it.
pub fn drift_after_outvoting(edit steerer: Steerer, source: Int, round: Int) -> Int {
  now = round_at(round)
  poll(edit steerer, now, [Reply { source, ahead: 60 * second }])
  expect steerer.standing(source) == :outvoted
  steerer.steer(now + second, :recording).drift_ppb
}

pub const one_second = Doubt.at_most(second, 0)

// Saves at `saved_at`, and restores with the same settings after the clock has run on by `span`.
pub fn restarted(steerer: Steerer, doubt: Doubt, span: Int = 0) -> Restored {
  settings = default_settings(steerer.sources.size)
  Steerer.restore(settings, steerer.save(saved_at), saved_at + span, doubt) catch _ {
    panic("the save is sound")
  }
}

// **Looking at a steerer.**

pub fn standings(steerer: Steerer) -> List<Standing> {
  List.filled_by(steerer.sources.size, source => steerer.standing(source) else panic("it exists"))
}

pub fn accuracy_at(steerer: Steerer, now: Int) -> Accuracy {
  steerer.accuracy(now) else panic("a majority has agreed")
}

pub fn drift_of(steerer: Steerer) -> Int { steerer.estimate.drift.rate }
pub fn sources_of(steerer: Steerer) -> [Source] { steerer.sources }
pub fn estimate_of(steerer: Steerer) -> Estimate { steerer.estimate }
pub fn timeline_of(steerer: Steerer) -> Timeline { steerer.timeline }

pub fn is_near(value: Int, target: Int, tolerance: Int = millisecond) -> Bool {
  (value - target).abs() <= tolerance
}
