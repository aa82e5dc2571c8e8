// What follows from the claims about a Steerer, over several calls.

part of steerer

// **The uncertainty grows in an outage.** Whatever calls are made in between, as long as they bring
// no news, it gains at least a nanosecond each second, apart from the change in the known offset.
pub proof fn uncertainty_grows(earlier: Steerer, then: Int, later: Steerer, now: Int) {
  require later.has_no_news_since(earlier)

  claim if earlier.accuracy(then) is some(before)
      and later.accuracy(now) is some(after)
      and earlier.uptime_at(then) is some(from)
      and later.uptime_at(now) is some(to)
      and from <= to {
    spec worked_off = before.offset_ns.abs() - after.offset_ns.abs()
    after.uncertainty_ns >= before.uncertainty_ns - worked_off + (to - from) / second
  }

  if earlier.timeline.advanced_to(then) is some(first)
      and later.timeline.advanced_to(now) is some(last)
      and first.uptime <= last.uptime
      and earlier.aim(then) is not none {
    margin_grows(earlier.estimate, first, last)
  }
}

// A clock that's right to within the threshold is never stepped, and no step goes the wrong way.
pub proof fn a_step_is_really_needed(steerer: Steerer, now: Int, truth: Truth) {
  require steerer.is_certainly_wrong(now)
  require truth.keeps_to(steerer.config.oscillator), steerer.estimate.holds(truth)

  spec threshold = steerer.config.step_threshold * billion
  claim steerer.aim(now) is some(aim)
    and steerer.true_error(now, truth) is some(behind)
    and if aim > now { behind > threshold } else { behind < -threshold }

  if steerer.timeline.advanced_to(now) is some(timeline) {
    clock_error_holds(steerer.estimate, timeline, truth)
  }
}
