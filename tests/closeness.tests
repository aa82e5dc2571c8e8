// Checks that the aim is close to the true time, in drawn camps where the right answer is plain.
// The uncertainty is far too wide to show that. Extend this for anything about a source's say, or
// how good the aim or the drift is.

import random
import /src/doubt { Doubt }
import /src/settings { Settings, default_settings }
import /src/units { billion, hour, second }
import /steerer { Exchange, Steerer, millisecond, round_time }

// Each trip takes `trip`, and the one out also waits in the `queue`. A source replies at once,
// even if it says that it `held` the request.
data Source {
  trip: Int,
  queue: Int = 0,
  wrong_by: Int = 0,
  held: Int = 0,
  stated_error: Int = 0,
  is_silent: Bool = false,
}

// A clock that's never adjusted, so it falls `behind` at the oscillator's `drift`, and its sources.
data FreeClock {
  settings: Settings,
  steerer: Steerer,
  sources: List<Source>,
  drift: Int,
  reading: Int = 0,
  behind: Int = 0,
}

fn between(edit rng: random.Rng, low: Int, high: Int) -> Int { low + rng.below(high - low + 1) }

// The sources are right, and all equally far away.
fn drawn_clock(edit rng: random.Rng, source_count: Int, wander_ppb: Int = 10_000) -> FreeClock {
  settings = Settings { ..default_settings(source_count), wander_ppb }
  steerer = Steerer.new(settings, 0) catch _ { panic("the settings are valid") }
  source = Source { trip: between(edit rng, 20, 400) * millisecond }
  FreeClock {
    settings,
    steerer,
    sources: List.filled(source_count, source),
    drift: between(edit rng, -150_000, 150_000),
  }
}

fn FreeClock.gain(self, span: Int) -> Int { Int(i128(span) * @drift / billion) }

fn FreeClock.wait(edit self, span: Int) {
  @reading += span
  @behind += @gain(span)
}

// Asks the sources that are due, and reports their replies as they arrive.
fn FreeClock.poll(edit self) {
  var replies = List<Exchange>()
  while @steerer.next_request(@reading) is some(index) {
    source = @sources[index]
    if source.is_silent { continue }

    out = source.trip + source.queue
    said = @reading + @behind + out + @gain(out) + source.wrong_by
    replies.push(Exchange {
      source: index,
      request_sent: @reading,
      request_received: said,
      reply_sent: said + source.held,
      reply_received: @reading + out + source.trip,
      source_error_ns: source.stated_error,
    })
  }

  for reply in replies.sorted_by(reply => reply.reply_received) {
    @wait(reply.reply_received - @reading)
    expect @steerer.report(reply) == :accepted
  }
}

fn FreeClock.run_rounds(edit self, count: Int) {
  for _ in 0..count {
    @wait(round_time)
    @poll()
  }
}

fn FreeClock.silence_all_but_the_last(edit self) {
  last = @sources.size - 1
  for index, edit source in @sources { source.is_silent = index != last }
}

fn FreeClock.restart(edit self) {
  stored = @steerer.save(@reading)
  restored = Steerer.restore(@settings, stored, @reading, Doubt.at_most(second, 0)) catch _ {
    panic("the save is sound")
  }

  @steerer = restored.steerer
}

// How far the aim is from the true time.
fn FreeClock.time_missed_by(self) -> Int {
  accuracy = @steerer.accuracy(@reading) else panic("a majority has agreed")
  (accuracy.offset_ns - @behind).abs()
}

fn FreeClock.drift_missed_by(self) -> Int {
  var steerer = copy @steerer
  (steerer.steer(@reading, :recording).drift_ppb - @drift).abs()
}

test "a vague source has no say while silent ones know far better, even after a restart" (
  seed: u64,
) {
  var rng = random.new(seed)
  var clock = drawn_clock(edit rng, between(edit rng, 3, 6))
  last = clock.sources.size - 1
  error = between(edit rng, 5, 60) * second
  clock.sources[last].trip = between(edit rng, 1, 400) * millisecond

  // It may be precise at first, as a server is until it loses its own source. It's always honest.
  vague_from = [0, rng.below(100)][rng.below(2)]
  gain_per_round = between(edit rng, -error, error) / 140
  restart_round = each(none, some(75))
  for round in 0..140 {
    if round == 70 { clock.silence_all_but_the_last() }
    if round == restart_round { clock.restart() }
    if round >= vague_from {
      clock.sources[last].stated_error = error
      clock.sources[last].wrong_by += gain_per_round
    }

    clock.run_rounds(1)
    if round >= 70 {
      expect clock.time_missed_by() <= millisecond and clock.drift_missed_by() <= 10
    }
  }
}

test "a source that first answers in an outage costs no more than its own queues" (seed: u64) {
  var rng = random.new(seed)
  var clock = drawn_clock(edit rng, between(edit rng, 3, 6))
  last = clock.sources.size - 1
  clock.sources[last].is_silent = true
  clock.run_rounds(70)
  for edit source in clock.sources { source.is_silent = true }
  clock.run_rounds(between(edit rng, 4, 70))

  clock.sources[last].is_silent = false
  clock.wait(round_time)
  longest_queue = clock.sources[last].trip / 4
  for _ in 0..100 {
    clock.sources[last].queue = rng.below(longest_queue)
    clock.poll()
    expect clock.time_missed_by() <= longest_queue / 2 + millisecond

    // The silent ones know the drift to about the wander, so a rougher one mustn't replace it.
    expect clock.drift_missed_by() <= clock.settings.wander_ppb
    clock.wait(16 * second)
  }
}

test "a source that's as good or better is followed, however many are silent" (seed: u64) {
  var rng = random.new(seed)
  var clock = drawn_clock(edit rng, [3, 4, 7, 15][rng.below(4)])
  last = clock.sources.size - 1
  clock.sources[last].trip /= [1, 1, 2, 20][rng.below(4)]
  clock.run_rounds(70)

  clock.silence_all_but_the_last()
  change = between(edit rng, -clock.settings.wander_ppb, clock.settings.wander_ppb)
  clock.drift += change
  for _ in 0..70 {
    clock.run_rounds(1)

    // It takes over an hour to tell that the others are silent.
    expect clock.time_missed_by() <= change.abs() * (3 * hour / 2) / billion + millisecond
  }

  expect clock.drift_missed_by() <= 10
}

test "fresh, quick replies put the time right, after any past that the settings allow" (seed: u64) {
  wander = each(100, 10_000, 50_000)
  var rng = random.new(seed)
  var clock = drawn_clock(edit rng, between(edit rng, 1, 4), wander)
  cold_drift = clock.drift
  for _ in 0..20 {
    clock.drift = cold_drift + [0, wander, rng.below(wander)][rng.below(3)]
    clock.wait([0, 3 * hour, 24 * hour, 240 * hour][rng.below(4)])
    for _ in 0..[1, 1, 5, 20][rng.below(4)] {
      clock.run_rounds(1)
      expect clock.time_missed_by() <= millisecond
    }
  }
}

test "two daily connections put the drift right, however long the sources have been known" (
  seed: u64,
) {
  var rng = random.new(seed)
  var clock = drawn_clock(edit rng, between(edit rng, 1, 4))
  clock.run_rounds(70)
  days_before = rng.below(70)
  for day in 0..days_before + 2 {
    if day == days_before { clock.drift += between(edit rng, -10_000, 10_000) }
    clock.wait(between(edit rng, 21 * hour, 27 * hour))
    clock.poll()
  }

  expect clock.drift_missed_by() <= clock.settings.wander_ppb / 50
}

// What's wrong with a reply. The last two also make it seem more precise than the others.
type Slip = time | one_timestamp | time_and_error

fn Source.slipping(self, slip: Slip, edit rng: random.Rng) -> Source {
  reach = 2 * (@trip + @stated_error)
  match slip {
    :time => Source { ..self, wrong_by: between(edit rng, -2 * reach, 2 * reach) }
    :one_timestamp => {
      held = rng.below(reach)
      Source { ..self, held, wrong_by: -held * rng.below(2) }
    }
    :time_and_error => Source {
      ..self,
      wrong_by: between(edit rng, -reach, reach),
      stated_error: 0,
    }
  }
}

test "one wrong reply of any kind doesn't move the aim, among sources that are just as good" (
  seed: u64,
) {
  var rng = random.new(seed)
  var clock = drawn_clock(edit rng, between(edit rng, 3, 5))
  stated_error = [0, 200 * millisecond][rng.below(2)]
  for edit source in clock.sources { source.stated_error = stated_error }
  clock.run_rounds(between(edit rng, 2, 70))

  culprit = rng.below(clock.sources.size)
  usual = copy clock.sources[culprit]
  clock.sources[culprit] = usual.slipping(Slip.all[rng.below(3)], edit rng)
  pause = [0, 0, 24 * hour][rng.below(3)]
  for _ in 0..between(edit rng, 1, 70) {
    clock.wait(pause)
    clock.run_rounds(1)
    clock.sources[culprit] = usual
    expect clock.time_missed_by() <= millisecond
  }

  // Nor has it spoiled the drift for an outage.
  clock.wait(24 * hour)
  expect clock.time_missed_by() <= 2 * millisecond
}
