// The best guess at the true time, and how wrong it may be.

part proofs/estimate

import bytes { Bytes }
import ./blend { blend_offsets }
import ./doubt { Gap }
import ./drift { Drift, only_believed_sources_set_the_drift }
import ./guess { Guess, guess_offset }
import ./history { History, Oscillator }
import ./majority { Majority, shared_bounds, votes }
import ./range { Range }
import ./source {
  Source, believes_only_answerers, have_sound_histories, most_are_right, right_source_tells_truth,
  tells_truth, who_is_believed,
}
import ./truth { Truth, drift_limits_change }
import ./vote { ranges_at }
import ./timeline { Timeline }
import ./units { Offset, Rate, Uptime, billion, gain, max_rate }

type Margin = i128 where 0 <= it <= 1 << 68
type DriftMargin = Int where 1 <= it <= 2 * max_rate

// At the uptime `at`, the true offset was within `margin` of `offset`. The true drift stays within
// `drift_margin` of the one that's been learned.
data Fix { at: Uptime, offset: Offset, margin: Margin, drift_margin: DriftMargin }
  where margin <= (1 << 67) + at

pub type Estimate {
  pub readonly drift: Drift,
  // There's no fix until a majority has agreed.
  fix: Fix? = none,
  // Whether each source was believed when the fix was made, and so had a part in its offset.
  aimed_by: List<Bool> = [],
}
  // Until there's a fix, no source has a part in the drift either.
  claim @fix is not none or @drift.rate == @drift.carried

pub Estimate is Bytes

// The clock seems to be `behind` by this much, give or take `margin`.
pub data ClockError { behind: i128, margin: i128 }
  where -(1 << 68) <= behind <= 1 << 68 and 0 <= margin <= 1 << 68

// Nothing is known but a drift that's carried over, or 0.
pub fn Estimate.new(carried: Rate) -> Estimate {
  Estimate { drift: Drift.new(carried).protected() }
}

// The drift belongs to the oscillator, so it outlasts a disturbance of the clock.
pub fn Estimate.after_disturbance(self) -> Estimate {
  claim result.drift.rate == @drift.rate
    and result.drift.carried == @drift.rate
    and result.fix is none
  claim result.drift.is_protected == (@drift.rate != 0)

  Estimate.new(@drift.rate)
}

// The same sources have a part in it, the fix has moved with the clock, and its margin has gained
// the doubt.
pub spec fn Estimate.is_restored_from(self, saved: Estimate, gap: Gap) -> Bool {
  identical(@drift, saved.drift.protected())
    and @aimed_by == saved.aimed_by
    and if saved.fix is some(before) {
      @fix is some(fix)
        and fix.at == before.at
        and fix.offset == before.offset + gap.span
        and fix.margin == before.margin + gap.doubt
        and fix.drift_margin == before.drift_margin
    } else {
      @fix is none
    }
}

// Returns none if the fix no longer fits.
pub fn Estimate.restored(self, gap: Gap) -> Estimate? {
  claim if result is some(estimate) { estimate.is_restored_from(self, gap) }

  var estimate = Estimate { ..self, drift: @drift.protected() }
  if @fix is some(fix) {
    margin = fix.margin + gap.doubt
    if margin > (1 << 67) + i128(fix.at) { return none }
    estimate.fix = Fix { ..fix, offset: try Offset.of(fix.offset + gap.span), margin }
  }

  estimate
}

pub fn Estimate.rests_on_outvoted(self, sources: [Source]) -> Bool {
  claim result
    == (@drift.rests_on_outvoted(sources) or any index, source in sources {
      source.standing is :outvoted and @aimed_by.get(index) == true
    })

  for index, had_part in @aimed_by {
    if had_part and sources.get(index)?.standing == :outvoted { return true }
  }

  @drift.rests_on_outvoted(sources)
}

// If any source is believed, then just the believed ones gave the fix, and it's within the span of
// the ranges that their samples give.
pub spec fn Estimate.follows_believed(self, sources: [Source]) -> Bool {
  if not sources.any(source => source.standing is :believed) { return true }

  @aimed_by.size == sources.size
    and (every index, source in sources { @aimed_by[index] == (source.standing is :believed) })
    and @fix is some(fix)
    and (any source in sources {
      believed_range(source, fix.at) is some(range) and range.low <= fix.offset
    })
    and (any source in sources {
      believed_range(source, fix.at) is some(range) and range.high >= fix.offset
    })
}

spec fn believed_range(source: Source, now: Uptime) -> Range? {
  if source.standing is :believed { source.history?.range_at(now) } else { none }
}

pub fn Estimate.has_fix(self) -> Bool { @fix is not none }

// From its own fix on, its margin is never less than the earlier estimate's would have been.
pub spec fn Estimate.is_no_surer_than(self, earlier: Estimate) -> Bool {
  before = earlier.fix else return @fix is none
  @fix is some(fix)
    and fix.at >= before.at
    and fix.drift_margin >= before.drift_margin
    and (fix.margin - before.margin) * billion >= (fix.at - before.at) * before.drift_margin
}

// The two differ only in their margins.
pub spec fn Estimate.steers_like(self, other: Estimate) -> Bool {
  identical(@drift, other.drift)
    and @aimed_by == other.aimed_by
    and @fix?.at == other.fix?.at
    and @fix?.offset == other.fix?.offset
}

pub spec fn Estimate.was_made_by(self, now: Uptime) -> Bool { (@fix?.at else now) <= now }

// The fix, if there is one, is as close to the truth as it says.
pub spec fn Estimate.holds(self, truth: Truth) -> Bool {
  fix = @fix else return true
  truth.is_between(fix.at, fix.offset - fix.margin, fix.offset + fix.margin)
    and truth.drifts_between(@drift.rate - fix.drift_margin, @drift.rate + fix.drift_margin)
}

// The time that the clock should read at an uptime.
pub spec fn Estimate.aim(self, now: Uptime) -> Int? {
  fix = try @fix
  now + fix.offset + (now - fix.at) * @drift.rate / billion
}

pub fn Estimate.clock_error(self, timeline: Timeline) -> ClockError? {
  claim (result is none) == (@aim(timeline.uptime) is none)
  claim if result is some(error) { @aim(timeline.uptime) == timeline.clock + error.behind }

  fix = try @fix
  age = i128(timeline.uptime - fix.at).abs()
  ClockError {
    behind: fix.offset + gain(@drift.rate, fix.at, timeline.uptime) - timeline.offset(),
    // The two extra nanoseconds make up for rounding, here and in the gain.
    margin: fix.margin + age * fix.drift_margin / billion + 2,
  }
}

// The oscillator keeps to its limits, most of the sources are right, and the majority is theirs.
spec fn can_find(
  truth: Truth,
  sources: [Source],
  majority: Majority,
  now: Uptime,
  oscillator: Oscillator,
) -> Bool {
  truth.keeps_to(oscillator)
    and most_are_right(sources, truth)
    and have_sound_histories(sources, oscillator)
    and majority.allows_for_any_minority(ranges_at(sources, now), sources.size)
}

// The believed sources alone say where to aim. The others can only affect the margins, which have
// to allow for any majority being the right one.
pub fn Estimate.revised(
  self,
  sources: [Source],
  majority: Majority,
  timeline: Timeline,
  oscillator: Oscillator,
) -> Estimate {
  claim not result.rests_on_outvoted(sources)
  claim if @drift.has_to_be_kept(sources) { identical(result.drift, @drift) }
  claim if believes_only_answerers(sources) { result.follows_believed(sources) }
  claim if not sources.any(source => source.standing is :believed) {
    result.aim(timeline.uptime) == timeline.clock
  }

  // The margins cover the truth, wherever the aim is, and whatever the drift has changed to.
  claim every truth: Truth {
    if can_find(truth, sources, majority, timeline.uptime, oscillator) { result.holds(truth) }
  } by {
    bounds_hold(sources, majority, timeline.uptime, oscillator, truth)
  }

  believed = sources.filter(source => source.standing is :believed)
  drift = @drift.revised(sources, timeline.uptime, oscillator)
  offset = choose_offset(believed, drift.rate, timeline, oscillator)
  proof believed_histories(sources, timeline.uptime)
  drift_error = drift_bounds(sources, majority, timeline.uptime, oscillator).worst_error(drift.rate)
  Estimate {
    drift,
    fix: Fix {
      at: timeline.uptime,
      offset,
      margin: majority.bounds.worst_error(offset),
      drift_margin: DriftMargin(max(drift_error, oscillator.wander)),
    },
    aimed_by: who_is_believed(sources),
  }
}

// Only a reply may lessen the uncertainty, so a revision that's made without one keeps the margins
// that `earlier` has grown to, if those are wider.
pub fn Estimate.keep_margins_of(edit self, earlier: Estimate) {
  proved require @fix is some(fix) and earlier.has_fix() and earlier.was_made_by(fix.at)

  claim @is_no_surer_than(earlier) and @steers_like(old self)
  claim every truth: Truth {
    if (old self).holds(truth) { @holds(truth) }
  }

  fix = @fix else panic("there's a fix")
  before = earlier.fix else panic("there was a fix")
  grown = before.margin + (i128(fix.at - before.at) * before.drift_margin + billion - 1) / billion
  @fix = Fix {
    ..fix,
    margin: max(fix.margin, grown),
    drift_margin: max(fix.drift_margin, before.drift_margin),
  }
}

fn choose_offset(
  believed: [Source],
  drift: Rate,
  timeline: Timeline,
  oscillator: Oscillator,
) -> Offset {
  // The clock is aimed within the span of the believed sources' ranges, or left alone if there are
  // none.
  claim if histories(believed).is_empty() {
    result == timeline.offset()
  } else {
    histories(believed).any(history => history.range_at(timeline.uptime).low <= result)
      and histories(believed).any(history => history.range_at(timeline.uptime).high >= result)
  }

  now = timeline.uptime
  in_reach =
    believed.filter_map(source => offset_from(source, now, drift, oscillator, is_reachable: true))

  // Sources that are long gone may know less than the clock does, so unless they rule its time out,
  // it's left where it is.
  if in_reach.is_empty()
      and histories(believed).all(history => history.range_at(now).has(timeline.offset())) {
    return timeline.offset()
  }

  silent =
    believed.filter_map(source => offset_from(source, now, drift, oscillator, is_reachable: false))
  blend_offsets(in_reach, silent) else panic("a believed source has a history")
}

fn offset_from(
  source: Source,
  now: Uptime,
  drift: Rate,
  oscillator: Oscillator,
  is_reachable: Bool,
) -> Guess? {
  if source.is_reachable() != is_reachable { return none }
  guess_offset(try source.history, now, drift, oscillator)
}

// A source whose range is outside the bounds is known to be wrong, so it has no say in this.
fn drift_bounds(
  sources: [Source],
  majority: Majority,
  now: Uptime,
  oscillator: Oscillator,
) -> Range {
  claim -max_rate <= result.low and result.high <= max_rate
  claim every truth: Truth {
    if can_find(truth, sources, majority, now, oscillator) {
      truth.drifts_between(result.low, result.high)
    }
  } by {
    bounds_hold(sources, majority, now, oscillator, truth)
    counts_drift_votes(sources, truth.least_drift, majority, now)
    counts_drift_votes(sources, truth.most_drift, majority, now)
  }

  ranges = histories(sources)
    .filter(history => history.range_at(now).overlaps(majority.bounds))
    .map(history => Range { low: history.drift.low, high: history.drift.high })
  shared_bounds(ranges, majority.honest_count)
    else Range { low: -oscillator.max_drift, high: oscillator.max_drift }
}

fn histories(sources: [Source]) -> List<History> { sources.filter_map(source => source.history) }

// A fix that was right stays right, however old it gets.
pub proof fn clock_error_holds(estimate: Estimate, timeline: Timeline, truth: Truth) {
  require truth.keeps_to_its_drifts(), estimate.holds(truth)

  claim if estimate.clock_error(timeline) is some(error) {
    (truth.time(timeline.uptime) - (timeline.clock + error.behind) * billion).abs()
      <= error.margin * billion
  }

  if estimate.fix is some(fix) {
    rate = estimate.drift.rate
    drift_limits_change(
      truth,
      fix.at,
      timeline.uptime,
      rate - fix.drift_margin,
      rate + fix.drift_margin,
    )
  }
}

// With no news, the margin never shrinks, and gains at least a nanosecond each second.
pub proof fn margin_grows(first: Estimate, earlier: Timeline, last: Estimate, later: Timeline) {
  require first.has_fix(), first.was_made_by(earlier.uptime)
  require last.is_no_surer_than(first), last.was_made_by(later.uptime)
  require earlier.uptime <= later.uptime

  claim first.clock_error(earlier) is some(before)
    and last.clock_error(later) is some(after)
    and after.margin >= before.margin + (later.uptime - earlier.uptime) / billion
}

// Whatever the other sources have said, and however the vote went, the aim is the same. All that
// counts is whether the drift that was learned before has to be dropped.
pub proof fn only_believed_sources_set_the_aim(
  estimate: Estimate,
  sources: [Source],
  majority: Majority,
  other_sources: [Source],
  other_majority: Majority,
  timeline: Timeline,
  oscillator: Oscillator,
) {
  require identical(
    sources.filter(source => source.standing is :believed),
    other_sources.filter(source => source.standing is :believed),
  )
  require estimate.drift.rests_on_outvoted(sources)
    == estimate.drift.rests_on_outvoted(other_sources)

  claim if estimate.revised(sources, majority, timeline, oscillator) returns one {
    if estimate.revised(other_sources, other_majority, timeline, oscillator) returns other {
      one.drift.rate == other.drift.rate and one.fix?.offset == other.fix?.offset
    }
  }

  only_believed_sources_set_the_drift(
    estimate.drift, sources, other_sources, timeline.uptime, oscillator,
  )
}

// Once the drift has to be dropped, nothing but the carried one is left of the old estimate.
pub proof fn a_dropped_drift_leaves_no_trace(
  estimate: Estimate,
  sources: [Source],
  majority: Majority,
  timeline: Timeline,
  oscillator: Oscillator,
  other_estimate: Estimate,
) {
  require estimate.drift.rests_on_outvoted(sources), other_estimate.drift.rests_on_outvoted(sources)
  require estimate.drift.carried == other_estimate.drift.carried

  claim if estimate.revised(sources, majority, timeline, oscillator) returns one {
    if other_estimate.revised(sources, majority, timeline, oscillator) returns other {
      identical(one, other)
    }
  }
}
