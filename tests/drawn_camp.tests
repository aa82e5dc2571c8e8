// Runs a daemon in camps whose settings are drawn too. Many exchanges are on their way at once, any
// minority of the sources is bad, and replies are lost, repeated and reported late.
//
// This is the camp to extend for a rule that must hold whatever happens. Its trips are too rough to
// show how close the clock is, which is the job of closeness.tests.

import random
import /src/correction { Survey }
import /src/doubt { Doubt }
import /src/settings { Settings, default_settings }
import /src/units { billion, second }
import /steerer { Accuracy, Advice, Exchange, Steerer, millisecond, start }

// A reply, and the true time at which it reaches the camp.
data Packet { arrives: Int, exchange: Exchange }

// What a bad source adds to the true time.
data Lie { by: Int, gains_ppb: Int }

data Camp {
  rng: random.Rng,
  settings: Settings,
  steerer: Steerer,
  // These two are in billionths of a nanosecond, so that no rounding builds up.
  fine_truth: i128,
  fine_clock: i128,
  speed: Int = 0,
  // The oscillator's drift is from this to the wander above it.
  cold_drift: Int,
  drift: Int,
  survey: Survey = :recording,
  // A good source has none.
  lies: List<Lie?>,
  is_cut_off: List<Bool>,
  // The longest that a trip takes for now.
  delay: Int = 0,
  on_the_way: List<Packet> = [],
  // The replies that have been stamped, and wait in the socket.
  arrived: List<Exchange> = [],
  // For each source, what a reply has to quote to be accepted.
  open: List<Int?>,
  // The last accuracy, unless there's been a reply or a disturbance since.
  without_news: Accuracy? = none,
  advice: List<Advice> = [],
}

fn pick(edit rng: random.Rng, choices: [Int]) -> Int { choices[rng.below(choices.size)] }

// The limits are only tight at the ends of a range, so those come up most.
fn up_to(edit rng: random.Rng, most: Int) -> Int {
  between = rng.below(most + 1)
  pick(edit rng, [0, between, most])
}

fn drawn_settings(edit rng: random.Rng) -> Settings {
  min_poll_ns = pick(edit rng, [millisecond, second, 16 * second, 600 * second])
  Settings {
    source_count: 1 + rng.below(7),
    max_speed_ppb: pick(edit rng, [1, 20_000, 500_000, 100_000_000]),
    max_drift_ppb: pick(edit rng, [1, 5000, 200_000, 100_000_000]),
    wander_ppb: pick(edit rng, [1, 100, 10_000, 100_000_000]),
    step_threshold_ns: pick(edit rng, [0, millisecond, 128 * millisecond, 3600 * second]),
    min_poll_ns,
    max_poll_ns: min_poll_ns * pick(edit rng, [1, 3, 64]),
  }
}

fn drawn_camp(seed: u64) -> Camp {
  var rng = random.new(seed)
  settings = drawn_settings(edit rng)
  bad_count = up_to(edit rng, (settings.source_count - 1) / 2)
  clock_error = pick(edit rng, [0, 50 * millisecond, -70 * second, -start])
  Camp.new(rng, settings, bad_count, clock_error)
}

// The default settings are hardly ever drawn. This has them, with three sources of which one is
// bad.
fn default_camp(seed: u64, clock_error_ms: i32) -> Camp {
  Camp.new(random.new(seed), default_settings(3), 1, Int(clock_error_ms) * millisecond)
}

fn Camp.new(take rng: random.Rng, settings: Settings, bad_count: Int, clock_error: Int) -> Camp {
  count = settings.source_count
  var lies = List.filled_by(count, source => {
    if source < bad_count { some(Lie { by: 0, gains_ppb: 0 }) } else { none }
  })

  rng.shuffle(edit lies)

  limit = settings.max_drift_ppb
  cold_drift = up_to(edit rng, max(2 * limit - settings.wander_ppb, 0)) - limit
  clock = start + clock_error
  steerer = Steerer.new(settings, clock) catch _ { panic("the settings are in range") }
  Camp {
    rng,
    settings,
    steerer,
    fine_truth: i128(start) * billion,
    fine_clock: i128(clock) * billion,
    cold_drift,
    drift: cold_drift,
    lies,
    is_cut_off: List.filled(count, false),
    open: List.filled(count, none),
  }
}

fn Camp.truth(self) -> Int { Int(@fine_truth / billion) }
fn Camp.clock(self) -> Int { Int(@fine_clock.floor_div(billion)) }
fn Camp.behind(self) -> Int { @truth() - @clock() }

// Lets the true time run on to `end`, and stamps the replies that arrive by then.
fn Camp.wait_until(edit self, end: Int) {
  @on_the_way.sort_by(packet => packet.arrives)
  while @on_the_way.first()?.arrives is some(arrives) and arrives <= end {
    @run_to(arrives)
    @arrived.push(Exchange { ..@on_the_way.remove(0).exchange, reply_received: @clock() })
  }

  @run_to(end)
  @check_accuracy()
}

fn Camp.run_to(edit self, end: Int) {
  tick = billion + @drift
  ticks = (max(i128(end) * billion - @fine_truth, 0) + tick - 1) / tick
  @fine_truth += ticks * tick
  @fine_clock += ticks * (billion + @speed)
}

fn Camp.check_accuracy(edit self) {
  accuracy = @steerer.accuracy(@clock()) else {
    expect @without_news is none
    return
  }

  expect @behind().abs() <= accuracy.uncertainty_ns
  if @without_news is some(before) {
    worked_off = before.offset_ns.abs() - accuracy.offset_ns.abs()
    expect accuracy.uncertainty_ns >= before.uncertainty_ns - worked_off
  }

  @without_news = accuracy
}

fn Camp.steer(edit self) {
  advice = @steerer.steer(@clock(), @survey)
  if advice.step_ns != 0 {
    expect @survey is :idle
    expect @behind() * advice.step_ns.sign() > @settings.step_threshold_ns
    @open = List.filled(@open.size, none)
  }

  @fine_clock += i128(advice.step_ns) * billion
  @speed = advice.speed_ppb
  @advice.push(advice)

  expect advice.speed_ppb.abs() <= @settings.max_speed_ppb
  expect @clock() <= advice.wake_at <= advice.next_poll_at
  expect advice.accuracy == @steerer.accuracy(@clock())
  @check_accuracy()
}

fn Camp.ask(edit self) {
  while @steerer.next_request(@clock()) is some(source) {
    @open[source] = @clock()
    if not @is_cut_off[source] { @send(source) }
  }
}

fn Camp.send(edit self, source: Int) {
  there = @truth() + up_to(edit @rng, @delay)
  leaves = there + up_to(edit @rng, @delay / 10)
  arrives = leaves + up_to(edit @rng, @delay)

  // Even a good source may be as wrong as it says.
  error = up_to(edit @rng, @delay / 10)
  var wrong_by = up_to(edit @rng, 2 * error) - error
  if @lies[source] is some(lie) {
    wrong_by += lie.by + Int(i128(there - start) * lie.gains_ppb / billion)
  }

  exchange = Exchange {
    source,
    request_sent: @clock(),
    request_received: there + wrong_by,
    reply_sent: leaves + wrong_by,
    reply_received: 0,
    source_error_ns: error,
  }

  @on_the_way.push(Packet { arrives, exchange })
  if @rng.below(8) == 0 {
    @on_the_way.push(Packet { arrives: arrives + up_to(edit @rng, 3 * @delay), exchange })
  }
}

// Reports one of the replies in the socket, which needn't be the oldest.
fn Camp.report(edit self) {
  exchange = @arrived.remove(@rng.below(@arrived.size))
  if @open[exchange.source] == exchange.request_sent {
    expect @steerer.report(exchange) == :accepted
    @open[exchange.source] = none
    @without_news = none
  } else {
    before = copy @steerer
    expect @steerer.report(exchange) == :unrequested
    expect @steerer == before
  }

  @check_accuracy()
}

// The daemon is often busy, so a reply may wait through other calls, and a wake may be missed.
fn Camp.take_turn(edit self) {
  @ask()
  @steer()
  longest = pick(edit @rng, [@delay, @settings.min_poll_ns, @settings.max_poll_ns])
  @wait_until(@truth() + 1 + @rng.below(longest + 1))
  while not @arrived.is_empty() and @rng.below(8) != 0 {
    @report()
    if @rng.below(4) != 0 { @steer() }
  }
}

fn Camp.change_conditions(edit self) {
  match @rng.below(12) {
    0 => @survey = if @survey is :idle { :recording } else { :idle }
    1 | 2 => @change_temperature()
    3 => @delay = pick(edit @rng, [0, 10_000, millisecond, 300 * millisecond, 20 * second])
    4 => {
      cut_off_percent = pick(edit @rng, [0, 0, 50, 100])
      for edit is_cut_off in @is_cut_off { is_cut_off = @rng.below(100) < cut_off_percent }
    }
    else => {}
  }
}

fn Camp.change_temperature(edit self) {
  warm_drift = min(@cold_drift + @settings.wander_ppb, @settings.max_drift_ppb)
  @drift = @cold_drift + up_to(edit @rng, warm_drift - @cold_drift)
}

// Everything changes at once, and the daemon sleeps for up to 18 hours. A trip can take a minute.
fn Camp.take_rough_turn(edit self) {
  @survey = if @rng.below(2) == 0 { :recording } else { :idle }
  @change_temperature()
  @delay = pick(edit @rng, [255 * millisecond, 66 * second])
  for edit is_cut_off in @is_cut_off { is_cut_off = @rng.below(3) == 0 }
  longest_sleep = pick(edit @rng, [255, 65_535]) * second
  @wait_until(@truth() + up_to(edit @rng, longest_sleep))
  @take_turn()
}

// Some of the bad sources take up the same new lie. It's often so small that they're believed.
fn Camp.change_lies(edit self) {
  size = pick(edit @rng, [0, @delay, 3 * @delay, 60 * second])
  rate = pick(edit @rng, [0, @settings.wander_ppb, @settings.max_drift_ppb])
  new_lie = Lie {
    by: up_to(edit @rng, 2 * size) - size,
    gains_ppb: up_to(edit @rng, 2 * rate) - rate,
  }

  for edit lie in @lies {
    if lie is not none and @rng.below(3) != 0 { lie = new_lie }
  }
}

fn Camp.set_clock_by_hand(edit self) {
  @fine_clock += i128(@rng.below(200 * second) - 100 * second) * billion
  @steerer.clock_was_disturbed(@clock())
  @open = List.filled(@open.size, none)
  @without_news = none
}

// The daemon saves and stops. By the time that it's back, the clock has moved by up to the doubt.
fn Camp.restart(edit self) {
  saved_at = @clock()
  stored = @steerer.save(saved_at)
  before = copy @steerer

  @speed = 0
  off_for = pick(edit @rng, [0, second, 30_000 * second])
  fixed = pick(edit @rng, [0, millisecond, second, 3600 * second])
  rate = pick(edit @rng, [0, 20_000])
  most = fixed + off_for / billion * rate
  gained = up_to(edit @rng, 2 * most) - most
  @fine_clock += i128(off_for) * billion
  @fine_truth += i128(off_for - gained) * billion

  is_known = @rng.below(8) != 0
  doubt = if is_known { Doubt.at_most(fixed, rate) } else { :unknown }
  restored = Steerer.restore(@settings, stored, @clock(), doubt) catch _ {
    panic("the save is sound")
  }

  @steerer = restored.steerer
  @on_the_way.clear()
  @open = List.filled(@open.size, none)
  @without_news = none
  @check_accuracy()

  expect (restored.kept is :everything) == is_known
  if not is_known { return }

  expect @steerer.accuracy(@clock()) == before.accuracy(saved_at).map(saved => {
    Accuracy { ..saved, uncertainty_ns: saved.uncertainty_ns + most }
  })

  for source in 0..@open.size { expect @steerer.standing(source) == before.standing(source) }

  // However much the ranges have widened, that brings no outvoted source back.
  @steer()
  for source in 0..@open.size {
    if before.standing(source) == :outvoted { expect @steerer.standing(source) == :outvoted }
  }
}

// Has every source answer at once, one time.
fn Camp.hear_from_all(edit self) {
  @delay = 0
  @is_cut_off = List.filled(@is_cut_off.size, false)
  @wait_until(@truth() + 2 * @settings.max_poll_ns)
  @ask()
  @wait_until(@truth())
  while not @arrived.is_empty() { @report() }
  @steer()
}

fn Camp.tell_lies(edit self, lie_of: fn(Int) -> Lie) {
  for source, edit lie in @lies {
    if lie is not none { lie = lie_of(source) }
  }
}

// No range in these camps gets wide enough to reach this far.
const far = 100_000_000 * second

test "the rules hold in a drawn camp, and the good sources are believed once it's calm" (
  seed: u64,
) {
  (has_restarts, has_link_ups) = each((false, false), (true, false), (true, true))
  var camp = drawn_camp(seed)
  for _ in 0..250 {
    camp.change_conditions()
    if camp.rng.below(20) == 0 { camp.change_lies() }
    if camp.rng.below(200) == 0 { camp.set_clock_by_hand() }
    if has_restarts and camp.rng.below(20) == 0 { camp.restart() }
    if has_link_ups and camp.rng.below(10) == 0 { camp.steerer.link_came_up() }
    camp.take_turn()
  }

  camp.tell_lies(_ => Lie { by: far, gains_ppb: 0 })
  for _ in 0..3 { camp.hear_from_all() }
  for source, lie in camp.lies {
    expect camp.steerer.standing(source) == if lie is none { :believed } else { :outvoted }
  }

  expect camp.advice.last() is some(advice) and advice.is_tracking and advice.accuracy is not none
}

test "the rules hold through long sleeps and slow trips, however a bad source jumps about" (
  seed: u64,
  clock_error_ms: i32,
  lies_ms: List<i16>,
) {
  var camp = default_camp(seed, clock_error_ms)
  for lie_ms in lies_ms {
    camp.tell_lies(_ => Lie { by: Int(lie_ms) * millisecond, gains_ppb: 0 })
    for _ in 0..3 { camp.take_rough_turn() }
  }
}

test "it makes no difference how an outvoted source jumps about" (
  seed: u64,
  clock_error_ms: i32,
  lies_ms: List<i16>,
) {
  var one = default_camp(seed, clock_error_ms), other = default_camp(seed, clock_error_ms)
  one.tell_lies(_ => Lie { by: far, gains_ppb: 0 })
  other.tell_lies(_ => Lie { by: -far, gains_ppb: 0 })

  one.hear_from_all()
  other.hear_from_all()
  for lie_ms in lies_ms {
    other.tell_lies(_ => Lie { by: Int(lie_ms) * millisecond - far, gains_ppb: 0 })
    one.take_rough_turn()
    other.take_rough_turn()
  }

  expect one.advice == other.advice
}

test "it makes no difference what several outvoted sources say, together or apart" (seed: u64) {
  var one = drawn_camp(seed), other = drawn_camp(seed)
  one.tell_lies(_ => Lie { by: far, gains_ppb: 0 })
  other.tell_lies(source => Lie { by: -far - source * 60 * second, gains_ppb: source * 3000 })

  one.hear_from_all()
  other.hear_from_all()
  for _ in 0..100 {
    one.change_conditions()
    one.take_turn()
    other.change_conditions()
    other.take_turn()
  }

  expect one.advice == other.advice
}
