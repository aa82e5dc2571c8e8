// Runs the library in a closed loop, against generated days in a camp.

import random
import /src/correction { Survey }
import /src/doubt { Doubt }
import /src/envelope
import /src/settings { Settings, default_settings }
import /src/units { billion, second }
import /steerer { Accuracy, Advice, Exchange, Steerer }

const millisecond = 1_000_000
const start = 1_800_000_000 * second

// The link can lose an exchange, or delay each direction by up to a minute.
type Link = down | quick(u8, u8) | slow(u16, u16)

// The camp waits, and then asks whichever sources are due. Source 0 is wrong by `lie_ms`.
data Round { wait_seconds: u16, links: [Link; 3], lie_ms: i16, survey: Survey, is_warm: Bool }

data Camp {
  steerer: Steerer,
  truth: Int = start,
  clock: Int,
  speed: Int = 0,
  drift: Int = 0,
  survey: Survey = :recording,
  advice: List<Advice> = [],
}

fn new_camp(clock_error_ms: i32, source_count: Int = 3) -> Camp {
  clock = start + Int(clock_error_ms) * millisecond
  steerer = Steerer.new(default_settings(source_count), clock) catch _ {
    panic("the defaults are valid")
  }

  Camp { steerer, clock }
}

// Lets the oscillator count `ticks` nanoseconds.
fn Camp.wait(edit self, ticks: Int) {
  @truth += ticks + Int(i128(ticks) * @drift / billion)
  @clock += ticks + Int(i128(ticks) * @speed / billion)
}

fn Camp.steer(edit self) {
  advice = @steerer.steer(@clock, @survey)
  error_before = (@truth - @clock).abs()
  @clock += advice.step_ns
  @speed = advice.speed_ppb
  @advice.push(advice)

  expect advice.step_ns == 0 or @survey is :idle
  expect advice.speed_ppb.abs() <= 500_000
  expect @clock <= advice.wake_at <= advice.next_poll_at
  if advice.step_ns != 0 { expect error_before > 128 * millisecond }
  if advice.accuracy is some(accuracy) { expect (@truth - @clock).abs() <= accuracy.uncertainty_ns }
}

fn Camp.exchange(edit self, source: Int, up_ms: Int, down_ms: Int, lie: Int) {
  request_sent = @clock
  @wait(up_ms * millisecond)
  said = @truth + lie
  @wait(down_ms * millisecond)
  exchange = Exchange {
    source,
    request_sent,
    request_received: said,
    reply_sent: said,
    reply_received: @clock,
    source_error_ns: 0,
  }

  expect @steerer.report(exchange) == :accepted
  @steer()
}

fn Camp.play(edit self, round: Round, cold_drift: Int, lie: Int) {
  @survey = round.survey
  @drift = if round.is_warm { cold_drift + 10_000 } else { cold_drift }
  @wait(Int(round.wait_seconds) * second)
  @steer()

  for _ in 0..3 {
    source = @steerer.next_request(@clock) else return
    error = if source == 0 { lie } else { 0 }
    match round.links[source] {
      :down => {}
      :quick(up, down) => @exchange(source, up, down, error)
      :slow(up, down) => @exchange(source, up, down, error)
    }
  }
}

test "the clock stays within its uncertainty, whatever one source in three says" (
  clock_error_ms: i32,
  rounds: List<Round>,
) {
  cold_drift = each(-200_000, 30_000, 190_000)
  var camp = new_camp(clock_error_ms)
  for round in rounds {
    camp.play(round, cold_drift, Int(round.lie_ms) * millisecond)
  }
}

test "it makes no difference what an outvoted source says" (
  clock_error_ms: i32,
  rounds: List<Round>,
) {
  far = 1_000_000 * second
  opening = Round {
    wait_seconds: 0,
    links: [:quick(1, 1); 3],
    lie_ms: 0,
    survey: :recording,
    is_warm: false,
  }

  var one = new_camp(clock_error_ms), other = new_camp(clock_error_ms)
  for round in [opening] + rounds {
    one.play(round, 30_000, far)
    other.play(round, 30_000, Int(round.lie_ms) * millisecond - far)
  }

  expect one.advice == other.advice
}

type Reach = all | bad_one | all_but_bad_one | nobody | each_of([Bool; 5])
type Polls = Int where 1 <= it <= 12

// A few hours in which the same sources answer. The bad one jumps, and then keeps a rate of its
// own.
data Spell { is_disturbed: Bool, reach: Reach, polls: Polls, jump_ms: i16, gains_ppm: i8 }

type Spells = List<Spell> where it.size <= 8

fn Reach.has(self, source: Int, bad: Int) -> Bool {
  match self {
    :all => true
    :bad_one => source == bad
    :all_but_bad_one => source != bad
    :nobody => false
    :each_of(answers) => answers[source]
  }
}

fn Camp.advised_drift(self) -> Int { @advice.last()?.drift_ppb else 0 }

// The good sources' trips never vary, so any drift that comes from them alone is the true one.
test "while a bad source is outvoted, the drift is the true one or the carried one" (
  spells: Spells,
) {
  (source_count, bad) = each((3, 0), (4, 3), (5, 2))
  var camp = new_camp(0, source_count), carried = 0, lie = 0
  camp.drift = 37_000
  for spell in spells {
    if spell.is_disturbed {
      carried = camp.advised_drift()
      camp.steerer.clock_was_disturbed(camp.clock)
    }

    lie += Int(spell.jump_ms) * millisecond
    for _ in 0..spell.polls {
      while camp.steerer.next_request(camp.clock) is some(source) {
        if not spell.reach.has(source, bad) { continue }

        trip_ms = if source == bad { 1 } else { 300 }
        camp.exchange(source, trip_ms, trip_ms, if source == bad { lie } else { 0 })
        if camp.steerer.standing(bad) == :outvoted {
          expect (camp.advised_drift() - 37_000).abs() <= 10 or camp.advised_drift() == carried
        }
      }

      camp.wait(1100 * second)
      lie += 1100 * Int(spell.gains_ppm) * 1000
    }
  }
}

// Asks the sources that are due, and then waits until they all are again. `trips` gives the
// milliseconds out and back of those that answer, and source 0 is wrong by `lie`.
fn Camp.poll(edit self, trips: [(Int, Int)], lie: Int) {
  while @steerer.next_request(@clock) is some(source) {
    (up_ms, down_ms) = trips.get(source) else continue
    @exchange(source, up_ms, down_ms, if source == 0 { lie } else { 0 })
  }

  @wait(1100 * second)
}

// The good sources' ranges are uneven, so the bad one can overlap some of them and not the rest.
test "whatever an outvoted source says in an outage, the drift stays the true one" (seed: u64) {
  var rng = random.new(seed), camp = new_camp(0, each(3, 4, 5)), trips: List<(Int, Int)> = [(1, 1)]
  camp.drift = 37_000
  for _ in 0..4 { trips.push((rng.below(400), rng.below(400))) }
  for _ in 0..8 { camp.poll(trips, 60 * second) }

  // Until the others are out of reach, it could still be cleared.
  for _ in 0..4 { camp.poll(trips[..1], 60 * second) }
  for _ in 0..20 {
    camp.poll(trips[..1], (rng.below(1600) - 800) * millisecond)
    expect camp.steerer.standing(0) == :outvoted
    expect (camp.advised_drift() - 37_000).abs() <= 10
  }
}

// These make it likely that a reply matches a request, and that sums reach the ends of an Int.
type Time = near(i32) | exactly(Int)

type Call =
  | ask(Time)
  | steer(Time, Survey)
  | disturb(Time)
  | link_up
  | reply(Time, Time, Time, Time)
  | stray(Exchange)
  | restart(Time, Time, Doubt)
  // A restart from a save that has a byte changed, and a checksum to match.
  | forge(u16, u8)

fn Time.from(self, base: Int) -> Int {
  match self {
    :near(by) => base.saturating_add(Int(by) * 1000)
    :exactly(time) => time
  }
}

test "no calls, however wild, cause a panic or break the limits" (calls: List<Call>) {
  limit = each(1, 100_000_000)
  settings = Settings {
    ..default_settings(each(1, 3)),
    max_speed_ppb: limit,
    max_drift_ppb: each(1, 100_000_000),
    min_poll_ns: 1,
    max_poll_ns: each(1, Int.max_value()),
  }

  var steerer = Steerer.new(settings, 0), now = 0, asked = List<(Int, Int)>()
  for call in calls {
    match call {
      :ask(time) => {
        now = time.from(now)
        while steerer.next_request(now) is some(source) { asked.push((source, now)) }
      }
      :steer(time, survey) => {
        now = time.from(now)
        advice = steerer.steer(now, survey)
        expect advice.speed_ppb.abs() <= limit and (advice.step_ns == 0 or survey is :idle)
        now += advice.step_ns
      }
      :disturb(time) => steerer.clock_was_disturbed(time.from(now))
      :link_up => steerer.link_came_up()
      :reply(there, held, back, error) => {
        (source, request_sent) = asked.pop() else continue
        exchange = Exchange {
          source,
          request_sent,
          request_received: there.from(request_sent),
          reply_sent: held.from(there.from(request_sent)),
          reply_received: back.from(now),
          source_error_ns: error.from(0),
        }

        if steerer.report(exchange) is :accepted {
          now = max(now, exchange.reply_received)
          expect steerer.report(exchange) == :unrequested
        }
      }
      :stray(exchange) => _ = steerer.report(exchange)
      :restart(saved, restored, doubt) => {
        stored = steerer.save(saved.from(now))
        now = restored.from(saved.from(now))
        if doubt.is_negative() {
          expect Steerer.restore(settings, stored, now, doubt) fails :negative_doubt
        } else {
          steerer = Steerer.restore(settings, stored, now, doubt).steerer
        }
      }
      :forge(at, byte) => {
        stored = steerer.save(now)
        var contents = copy (envelope.unwrap(stored) else panic("the save is sound"))
        contents[at % contents.size] = byte
        restored = Steerer.restore(
          settings,
          envelope.wrap(contents),
          now,
          :at_most(0, 0),
        ) catch :not_a_save {
          continue
        }

        steerer = restored.steerer
      }
    }
  }
}
