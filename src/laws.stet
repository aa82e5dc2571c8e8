// What follows from the claims about a Steerer, over several calls.

part of steerer

// **The uncertainty grows in an outage.** Whatever calls are made in between, as long as they bring
// no news, it gains at least a nanosecond each second, apart from the change in the known offset.
pub proof fn uncertainty_grows(earlier: Steerer, then: Int, later: Steerer, now: Int) {
  require later.has_no_news_since(earlier)

  claim if earlier.accuracy(then) is some(before)
      and later.accuracy(now) is some(after)
      and earlier.uptime_at(then) is some(from)
      and later.uptime_at(now) is some(to)
      and from <= to {
    spec worked_off = before.offset_ns.abs() - after.offset_ns.abs()
    after.uncertainty_ns >= before.uncertainty_ns - worked_off + (to - from) / second
  }

  if earlier.timeline.advanced_to(then) is some(first)
      and later.timeline.advanced_to(now) is some(last)
      and first.uptime <= last.uptime
      and earlier.estimate.has_fix() {
    margin_grows(earlier.estimate, first, later.estimate, last)
  }
}

// What holds of each call holds of any series of them.
pub proof fn no_news_adds_up(first: Steerer, middle: Steerer, last: Steerer) {
  require middle.has_no_news_since(first), last.has_no_news_since(middle)

  claim last.has_no_news_since(first)
}

// A clock that's right to within the threshold is never stepped, and no step goes the wrong way.
pub proof fn a_step_is_really_needed(steerer: Steerer, reading: Int, truth: Truth) {
  require steerer.was_certainly_wrong(reading)
  require truth.keeps_to(steerer.config.oscillator), steerer.estimate.holds(truth)

  spec threshold = steerer.config.step_threshold * billion
  spec behind = truth.time(steerer.timeline.uptime) - reading * billion
  claim if steerer.was_behind(reading) > 0 { behind > threshold } else { behind < -threshold }

  clock_error_holds(steerer.estimate, Timeline { ..steerer.timeline, clock: reading }, truth)
}

// The daemon saves, and a new one restores. Whatever the old one did after saving is lost, except
// that the clock has `gained` this many billionths of a nanosecond on the true time in all.
pub data Restart { saved_at: Int, settings: Settings, now: Int, doubt: Doubt, gained: i128 }

spec fn Restart.has_true_doubt(self) -> Bool {
  @doubt.fine_total(@now - @saved_at) is some(total) and -total <= @gained <= total
}

// How much true time went by, in billionths of a nanosecond.
spec fn Restart.true_span(self) -> Int { (@now - @saved_at) * billion - @gained }

pub type Call =
  | ask(Int)
  | reply(Exchange)
  | steer(Int, Survey)
  | disturb(Int)
  | link_up
  | restart(Restart)

// **Within the uncertainty, from end to end.** Make any calls on a new steerer, and then ask for
// the accuracy. If the oscillator keeps to the settings, most of the sources are good, every reply
// that a good one gave to an open request was honest, and every doubt was true, the clock is within
// the uncertainty.
pub fn stays_within_uncertainty(
  settings: Settings,
  start: Int,
  calls: [Call],
  now: Int,
  first_truth: ProofOnly<Truth>,
  is_good: [Bool],
) -> ProofOnly<Bool> {
  claim result

  var steerer = Steerer.new(settings, start) catch _ { return proof_only(true) }
  spec var truth: Truth = first_truth
  spec var is_fair_run = steerer.is_in_fair_camp(truth, is_good)
  for call in calls {
    invariant if is_fair_run { steerer.is_true_to(truth, is_good) }

    // The truth is the one since the last disturbance, so nothing is asked of earlier replies.
    spec is_fair_run =
      is_fair_run or (steerer.is_in_fair_camp(truth, is_good) and steerer.is_disturbed_by(call))
    match call {
      :ask(time) => _ = steerer.next_request(time)
      :steer(time, survey) => {
        _ = steerer.steer(time, survey)
        proof good_majority_is_right(steerer.sources, truth, is_good)
        prove if is_fair_run { steerer.is_true_to(truth, is_good) }
      }
      :disturb(time) => steerer.clock_was_disturbed(time)
      :link_up => steerer.link_came_up()
      :reply(exchange) => {
        spec is_fair_run = is_fair_run and not steerer.is_deceived_by(exchange, truth, is_good)
        _ = steerer.report(exchange)
        prove if is_fair_run { good_ones_are_right(steerer.sources, truth, is_good) }
      }
      :restart(restart) => {
        restored = steerer.restarted(restart) else continue
        spec moved = truth.moved(restart.true_span())
        proof a_true_doubt_keeps_it_right(steerer, restart, restored, truth, moved, is_good)
        spec truth = moved
        spec is_fair_run = match restored.kept {
          :everything => is_fair_run and restart.has_true_doubt()
          :only_drift => restored.steerer.is_in_fair_camp(truth, is_good)
        }

        steerer = restored.steerer
      }
    }
  }

  accuracy = steerer.accuracy(now) else return proof_only(true)
  proof_only(
    not is_fair_run
      or (steerer.true_error(now, truth) is some(behind)
        and behind.abs() <= accuracy.uncertainty_ns * billion)
  )
}

spec fn Steerer.is_in_fair_camp(self, truth: Truth, is_good: [Bool]) -> Bool {
  truth.keeps_to(@config.oscillator)
    and is_good.size == @sources.size
    and 2 * is_good.count(good => good) > is_good.size
}

spec fn Steerer.is_disturbed_by(self, call: Call) -> Bool {
  match call {
    :ask(time) | :steer(time, _) => @uptime_at(time) is none
    :disturb(_) => true
    :reply(_) | :link_up | :restart(_) => false
  }
}

// A good source answers an open request, and isn't honest.
spec fn Steerer.is_deceived_by(self, exchange: Exchange, truth: Truth, is_good: [Bool]) -> Bool {
  is_good.get(exchange.source) == true
    and @awaits(exchange.source, exchange.request_sent)
    and not any arrived: Uptime { @is_honest(exchange, arrived, truth) }
}

spec fn Steerer.is_true_to(self, truth: Truth, is_good: [Bool]) -> Bool {
  truth.keeps_to(@config.oscillator)
    and 2 * is_good.count(good => good) > is_good.size
    and good_ones_are_right(@sources, truth, is_good)
    and @estimate.holds(truth)
}

spec fn good_ones_are_right(sources: [Source], truth: Truth, is_good: [Bool]) -> Bool {
  is_good.size == sources.size and every index, source in sources {
    if is_good[index] { source.is_right(truth) }
  }
}

proof fn good_majority_is_right(sources: [Source], truth: Truth, is_good: [Bool]) {
  claim if good_ones_are_right(sources, truth, is_good) {
    sources.count(source => source.is_right(truth)) >= is_good.count(good => good)
  }
}

// Saves and restores, and returns none if that's refused.
fn Steerer.restarted(self, restart: Restart) -> Restored? {
  // A sound save is never refused.
  claim (result is not none)
    == (restart.settings.are_in_range() and not restart.doubt.is_negative())
  claim if result is some(restored) { restored.is_from(self, restart) }

  Steerer.restore(restart.settings, @save(restart.saved_at), restart.now, restart.doubt) catch _ {
    return none
  }
}

spec fn Restored.is_from(self, before: Steerer, restart: Restart) -> Bool {
  @steerer.has_just_started(restart.settings, restart.now) and any save: Save {
    before.is_held_by(save, restart.saved_at) and match @kept {
      :everything => @steerer.has_resumed(save, restart.doubt)
      :only_drift => @steerer.has_only_drift_of(save)
    }
  }
}

// **Everything is kept.** The offset is the saved one, and the uncertainty has gained the doubt.
// Each source has the standing that it had. An outvoted one is barred, and none is in reach, so it
// can't be cleared until it and most of the sources have replied.
pub proof fn a_restart_keeps_everything(before: Steerer, restart: Restart, restored: Restored) {
  require restored.is_from(before, restart), restored.kept is :everything

  spec after = restored.steerer
  claim restart.doubt.gap(restart.saved_at, restart.now) is some(gap)
    and match before.accuracy(restart.saved_at) {
      some(saved) => saved.uncertainty_ns + gap.doubt > Int.max_value()
        or (after.accuracy(restart.now) is some(accuracy)
          and accuracy.offset_ns == saved.offset_ns
          and accuracy.uncertainty_ns == saved.uncertainty_ns + gap.doubt)
      none => after.accuracy(restart.now) is none
    }

  claim after.sources.size == before.sources.size and every index, source in after.sources {
    source.standing == before.sources[index].standing
      and source.is_barred == (source.standing is :outvoted)
      and (source.history is none or not source.is_reachable())
  }

  claim after.estimate.drift.rate == before.estimate.drift.rate
    and after.estimate.drift.carried == before.estimate.drift.carried
    and after.estimate.drift.is_protected == (before.estimate.drift.rate != 0)

  // Outvoting a source drops the drift and the aim just if it would have before.
  claim every sources: List<Source> {
    after.estimate.rests_on_outvoted(sources) == before.estimate.rests_on_outvoted(sources)
  }
}

proof fn a_true_doubt_keeps_it_right(
  before: Steerer,
  restart: Restart,
  restored: Restored,
  truth: Truth,
  moved: Truth,
  is_good: [Bool],
) {
  require restored.is_from(before, restart), moved.is_moved_from(truth, restart.true_span())
  require if truth.keeps_to_its_drifts() { moved.keeps_to_its_drifts() }

  claim if restored.kept is :everything
      and restart.has_true_doubt()
      and before.is_true_to(truth, is_good) {
    restored.steerer.is_true_to(moved, is_good)
  }

  claim if restored.kept is :only_drift and restored.steerer.is_in_fair_camp(moved, is_good) {
    restored.steerer.is_true_to(moved, is_good)
  }

  // The moved truth is the one in which the clock has gained just that much.
  claim if restored.kept is :everything {
    before.true_error(restart.saved_at, truth) is some(behind)
      and restored.steerer.true_error(restart.now, moved) == behind - restart.gained
  }
}

// **A slew doesn't overshoot.** If the speed limit can cancel the drift, then until it's time to
// wake, the clock stays between where it was and the aim, give or take 5 ns of rounding.
pub fn slews_toward_the_aim(
  edit steerer: Steerer,
  now: Int,
  survey: Survey,
  later: Int,
) -> ProofOnly<Bool> {
  claim result

  advice = steerer.steer(now, survey)
  spec behind = steerer.was_behind(now) - advice.step_ns
  if later > advice.wake_at or advice.drift_ppb.abs() > steerer.config.max_speed {
    return proof_only(true)
  }

  accuracy = steerer.accuracy(later) else return proof_only(true)
  proof slew_stays_short(steerer.estimate, steerer.timeline, behind, later)
  proof_only(min(behind, 0) - 5 <= accuracy.offset_ns <= max(behind, 0) + 5)
}

proof fn a_slew_time_on_the_clock(timeline: Timeline, wait: Uptime) {
  claim if wait <= slew_time {
    timeline.clock_after(wait) - timeline.clock <= 64 * (billion + timeline.speed)
  }
}

proof fn slew_stays_short(estimate: Estimate, timeline: Timeline, behind: Int, later: Int) {
  spec slew = timeline.speed - estimate.drift.rate

  require estimate.aim(timeline.uptime) == timeline.clock + behind
  require min(behind / 64, 0) <= slew <= max(behind / 64, 0)
  require slew == 0 or later - timeline.clock <= 64 * (billion + timeline.speed)

  claim if timeline.advanced_to(later) is some(then) and estimate.aim(then.uptime) is some(aim) {
    min(behind, 0) - 5 <= aim - later <= max(behind, 0) + 5
  }

  if timeline.advanced_to(later) is some(then) and estimate.aim(then.uptime) is some(aim) {
    elapsed = then.uptime - timeline.uptime

    // Apart from rounding, the offset has changed by just what the slew has worked off.
    prove ((aim - later - behind) * billion + elapsed * slew).abs() <= 4 * billion
    prove slew == 0 or elapsed <= 64 * billion + 2
    prove min(behind, 0) * billion - billion <= elapsed * slew <= max(behind, 0) * billion + billion
  }
}
