// What follows from the claims about a Steerer, over several calls.

part of steerer

// **The uncertainty grows in an outage.** Whatever calls are made in between, as long as they bring
// no news, it gains at least a nanosecond each second, apart from the change in the known offset.
pub proof fn uncertainty_grows(earlier: Steerer, then: Int, later: Steerer, now: Int) {
  require later.has_no_news_since(earlier)

  claim if earlier.accuracy(then) is some(before)
      and later.accuracy(now) is some(after)
      and earlier.uptime_at(then) is some(from)
      and later.uptime_at(now) is some(to)
      and from <= to {
    spec worked_off = before.offset_ns.abs() - after.offset_ns.abs()
    after.uncertainty_ns >= before.uncertainty_ns - worked_off + (to - from) / second
  }

  if earlier.timeline.advanced_to(then) is some(first)
      and later.timeline.advanced_to(now) is some(last)
      and first.uptime <= last.uptime
      and earlier.estimate.has_fix() {
    margin_grows(earlier.estimate, first, later.estimate, last)
  }
}

// What holds of each call holds of any series of them.
pub proof fn no_news_adds_up(first: Steerer, middle: Steerer, last: Steerer) {
  require middle.has_no_news_since(first), last.has_no_news_since(middle)

  claim last.has_no_news_since(first)
}

// A clock that's right to within the threshold is never stepped, and no step goes the wrong way.
pub proof fn a_step_is_really_needed(steerer: Steerer, reading: Int, truth: Truth) {
  require steerer.was_certainly_wrong(reading)
  require truth.keeps_to(steerer.config.oscillator), steerer.estimate.holds(truth)

  spec threshold = steerer.config.step_threshold * billion
  spec behind = truth.time(steerer.timeline.uptime) - reading * billion
  claim if steerer.was_behind(reading) > 0 { behind > threshold } else { behind < -threshold }

  clock_error_holds(steerer.estimate, Timeline { ..steerer.timeline, clock: reading }, truth)
}

pub type Call = ask(Int) | reply(Exchange) | steer(Int, Survey) | disturb(Int)

// **Within the uncertainty, from end to end.** Make any calls on a new steerer, and then ask for
// the accuracy. If the oscillator keeps to the settings, most of the sources are good, and every
// reply that a good one gave to an open request was honest, the clock is within the uncertainty.
pub fn stays_within_uncertainty(
  settings: Settings,
  start: Int,
  calls: [Call],
  now: Int,
  truth: ProofOnly<Truth>,
  is_good: [Bool],
) -> ProofOnly<Bool> {
  claim result

  var steerer = Steerer.new(settings, start) catch _ { return proof_only(true) }
  spec is_fair_camp = truth.keeps_to(steerer.config.oscillator)
    and is_good.size == steerer.sources.size
    and 2 * is_good.count(good => good) > is_good.size
  spec var is_fair_run = is_fair_camp
  for call in calls {
    invariant if is_fair_run { steerer.is_true_to(truth, is_good) }

    // The truth is the one since the last disturbance, so nothing is asked of earlier replies.
    spec is_fair_run = is_fair_run or (is_fair_camp and steerer.is_disturbed_by(call))
    match call {
      :ask(time) => _ = steerer.next_request(time)
      :steer(time, survey) => {
        _ = steerer.steer(time, survey)
        proof good_majority_is_right(steerer.sources, truth, is_good)
      }
      :disturb(time) => steerer.clock_was_disturbed(time)
      :reply(exchange) => {
        spec is_fair_run = is_fair_run and not steerer.is_deceived_by(exchange, truth, is_good)
        _ = steerer.report(exchange)
        proof good_majority_is_right(steerer.sources, truth, is_good)
      }
    }
  }

  accuracy = steerer.accuracy(now) else return proof_only(true)
  proof_only(
    not is_fair_run
      or (steerer.true_error(now, truth) is some(behind)
        and behind.abs() <= accuracy.uncertainty_ns * billion)
  )
}

spec fn Steerer.is_disturbed_by(self, call: Call) -> Bool {
  match call {
    :ask(time) | :steer(time, _) => @uptime_at(time) is none
    :disturb(_) => true
    :reply(_) => false
  }
}

// A good source answers an open request, and isn't honest.
spec fn Steerer.is_deceived_by(self, exchange: Exchange, truth: Truth, is_good: [Bool]) -> Bool {
  is_good.get(exchange.source) == true
    and @awaits(exchange.source, exchange.request_sent)
    and not any arrived: Uptime { @is_honest(exchange, arrived, truth) }
}

spec fn Steerer.is_true_to(self, truth: Truth, is_good: [Bool]) -> Bool {
  truth.keeps_to(@config.oscillator)
    and 2 * is_good.count(good => good) > is_good.size
    and good_ones_are_right(@sources, truth, is_good)
    and @estimate.holds(truth)
}

spec fn good_ones_are_right(sources: [Source], truth: Truth, is_good: [Bool]) -> Bool {
  is_good.size == sources.size and every index, source in sources {
    if is_good[index] { source.is_right(truth) }
  }
}

proof fn good_majority_is_right(sources: [Source], truth: Truth, is_good: [Bool]) {
  claim if good_ones_are_right(sources, truth, is_good) {
    sources.count(source => source.is_right(truth)) >= is_good.count(good => good)
  }
}

// **A slew doesn't overshoot.** If the speed limit can cancel the drift, then until it's time to
// wake, the clock stays between where it was and the aim, give or take 5 ns of rounding.
pub fn slews_toward_the_aim(
  edit steerer: Steerer,
  now: Int,
  survey: Survey,
  later: Int,
) -> ProofOnly<Bool> {
  claim result

  advice = steerer.steer(now, survey)
  spec behind = steerer.was_behind(now) - advice.step_ns
  if later > advice.wake_at or advice.drift_ppb.abs() > steerer.config.max_speed {
    return proof_only(true)
  }

  accuracy = steerer.accuracy(later) else return proof_only(true)
  proof slew_stays_short(steerer.estimate, steerer.timeline, behind, later)
  proof_only(min(behind, 0) - 5 <= accuracy.offset_ns <= max(behind, 0) + 5)
}

proof fn a_slew_time_on_the_clock(timeline: Timeline, wait: Uptime) {
  claim if wait <= slew_time {
    timeline.clock_after(wait) - timeline.clock <= 64 * (billion + timeline.speed)
  }
}

proof fn slew_stays_short(estimate: Estimate, timeline: Timeline, behind: Int, later: Int) {
  spec slew = timeline.speed - estimate.drift.rate

  require estimate.aim(timeline.uptime) == timeline.clock + behind
  require min(behind / 64, 0) <= slew <= max(behind / 64, 0)
  require slew == 0 or later - timeline.clock <= 64 * (billion + timeline.speed)

  claim if timeline.advanced_to(later) is some(then) and estimate.aim(then.uptime) is some(aim) {
    min(behind, 0) - 5 <= aim - later <= max(behind, 0) + 5
  }

  if timeline.advanced_to(later) is some(then) and estimate.aim(then.uptime) is some(aim) {
    elapsed = then.uptime - timeline.uptime

    // Apart from rounding, the offset has changed by just what the slew has worked off.
    prove ((aim - later - behind) * billion + elapsed * slew).abs() <= 4 * billion
    prove slew == 0 or elapsed <= 64 * billion + 2
    prove min(behind, 0) * billion - billion <= elapsed * slew <= max(behind, 0) * billion + billion
  }
}
