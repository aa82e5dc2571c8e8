// Checks that an outvoted source can't spoil the drift. The good sources' trips are exact, so the
// true drift is plain. Extend this only for that subject.

import random
import /src/units { billion, second }
import /steerer { Exchange, Steerer, millisecond, new_steerer, round_time, start }

const true_drift = 37_000

// A clock that starts right, and follows the advice through a survey. It has one exchange at a
// time.
data SteeredClock {
  steerer: Steerer,
  truth: Int = start,
  reading: Int = start,
  speed: Int = 0,
  advised_drift: Int = 0,
}

fn SteeredClock.new(source_count: Int) -> SteeredClock {
  SteeredClock { steerer: new_steerer(source_count) }
}

// Lets the oscillator count `ticks` nanoseconds.
fn SteeredClock.wait(edit self, ticks: Int) {
  @truth += ticks + Int(i128(ticks) * true_drift / billion)
  @reading += ticks + Int(i128(ticks) * @speed / billion)
}

fn SteeredClock.steer(edit self) {
  advice = @steerer.steer(@reading, :recording)
  @speed = advice.speed_ppb
  @advised_drift = advice.drift_ppb

  expect advice.step_ns == 0 and advice.speed_ppb.abs() <= 500_000
  expect @reading <= advice.wake_at <= advice.next_poll_at
  if advice.accuracy is some(accuracy) {
    expect (@truth - @reading).abs() <= accuracy.uncertainty_ns
  }
}

fn SteeredClock.exchange(edit self, source: Int, up_ms: Int, down_ms: Int, lie: Int) {
  request_sent = @reading
  @wait(up_ms * millisecond)
  said = @truth + lie
  @wait(down_ms * millisecond)
  exchange = Exchange {
    source,
    request_sent,
    request_received: said,
    reply_sent: said,
    reply_received: @reading,
    source_error_ns: 0,
  }

  expect @steerer.report(exchange) == :accepted
  @steer()
}

type Reach = all | bad_one | all_but_bad_one | nobody | each_of([Bool; 5])
type Polls = Int where 1 <= it <= 12

// A few hours in which the same sources answer. The bad one jumps, and then keeps a rate of its
// own.
data Spell { is_disturbed: Bool, reach: Reach, polls: Polls, jump_ms: i16, gains_ppm: i8 }

type Spells = List<Spell> where it.size <= 8

fn Reach.has(self, source: Int, bad: Int) -> Bool {
  match self {
    :all => true
    :bad_one => source == bad
    :all_but_bad_one => source != bad
    :nobody => false
    :each_of(answers) => answers[source]
  }
}

// The good sources' trips never vary, so any drift that comes from them alone is the true one.
test "while a bad source is outvoted, the drift is the true one or the carried one" (
  spells: Spells,
) {
  (source_count, bad) = each((3, 0), (4, 3), (5, 2))
  var clock = SteeredClock.new(source_count), carried = 0, lie = 0
  for spell in spells {
    if spell.is_disturbed {
      carried = clock.advised_drift
      clock.steerer.clock_was_disturbed(clock.reading)
    }

    lie += Int(spell.jump_ms) * millisecond
    for _ in 0..spell.polls {
      while clock.steerer.next_request(clock.reading) is some(source) {
        if not spell.reach.has(source, bad) { continue }

        trip_ms = if source == bad { 1 } else { 300 }
        clock.exchange(source, trip_ms, trip_ms, if source == bad { lie } else { 0 })
        if clock.steerer.standing(bad) == :outvoted {
          expect (clock.advised_drift - true_drift).abs() <= 10 or clock.advised_drift == carried
        }
      }

      clock.wait(round_time)
      lie += round_time / 1_000_000 * Int(spell.gains_ppm)
    }
  }
}

// Asks the sources that are due, and then waits until they all are again. `trips` gives the
// milliseconds out and back of those that answer, and source 0 is wrong by `lie`.
fn SteeredClock.poll(edit self, trips: [(Int, Int)], lie: Int) {
  while @steerer.next_request(@reading) is some(source) {
    (up_ms, down_ms) = trips.get(source) else continue
    @exchange(source, up_ms, down_ms, if source == 0 { lie } else { 0 })
  }

  @wait(round_time)
}

// The good sources' ranges are uneven, so the bad one can overlap some of them and not the rest.
test "whatever an outvoted source says in an outage, the drift stays the true one" (seed: u64) {
  var rng = random.new(seed)
  var clock = SteeredClock.new(each(3, 4, 5))
  var trips: List<(Int, Int)> = [(1, 1)]
  for _ in 0..4 { trips.push((rng.below(400), rng.below(400))) }
  for _ in 0..8 { clock.poll(trips, 60 * second) }

  // Until the others are out of reach, it could still be cleared.
  for _ in 0..4 { clock.poll(trips[..1], 60 * second) }
  for _ in 0..20 {
    clock.poll(trips[..1], (rng.below(1600) - 800) * millisecond)
    expect clock.steerer.standing(0) == :outvoted
    expect (clock.advised_drift - true_drift).abs() <= 10
  }
}
