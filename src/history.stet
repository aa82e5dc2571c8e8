// Keeps one source's recent samples, and works out what they say for certain. Each source is judged
// by its own samples alone, so a bad one can't spoil what's known of the others.

import bytes { Bytes }
import ./doubt { Gap }
import ./range { Range }
import ./sample { DriftRange, Measured, Sample, aged_sample_holds }
import ./truth { Truth }
import ./units { Rate, RateLimit, Uptime, billion, hour }

// At the usual longest poll this is 18 hours, which is enough to outlast a working day's traffic.
pub const window = 64

// The drift is never beyond `max_drift`, and its highest and lowest are at most `wander` apart.
pub data Oscillator { max_drift: RateLimit, wander: RateLimit }

// The wander is a worst case. This is nearer to what it is from one hour to the next.
pub fn Oscillator.usual_wander(self) -> Rate { @wander / 8 }

pub type History {
  // These are in order of time, and don't contradict each other.
  pub readonly samples: List<Sample>,
  // What they all say together, as of the newest.
  pub readonly summary: Sample,
  pub readonly drift: DriftRange,
  // When the source first replied. This outlasts the samples, even if they start again.
  pub readonly first_reply: Uptime,
  // Whether it's from before a restart. If so, just the summary and the drift are certain, and the
  // samples are only good for guesses.
  pub readonly is_restored: Bool = false,
} where 1 <= samples.size <= window

pub History is Bytes

pub spec fn all_hold(samples: [Sample], truth: Truth) -> Bool {
  every sample in samples { sample.holds(truth) }
}

pub spec fn History.is_right(self, truth: Truth) -> Bool {
  if @is_restored { @conclusions_hold(truth) } else { all_hold(@samples, truth) }
}

spec fn History.conclusions_hold(self, truth: Truth) -> Bool {
  @summary.holds(truth) and truth.drifts_between(@drift.low, @drift.high)
}

// If its samples are right, so are the summary and the drift that were worked out from them.
pub spec fn History.is_sound(self, oscillator: Oscillator) -> Bool {
  opaque
  every truth: Truth {
    if truth.keeps_to(oscillator) and @is_right(truth) { @conclusions_hold(truth) }
  }
}

pub fn History.new(first: Sample, oscillator: Oscillator) -> History {
  claim result.is_sound(oscillator) and result.samples == [first] and result.summary == first
  claim result.first_reply == first.at and not result.is_restored

  History { samples: [first], summary: first, drift: any_drift(oscillator), first_reply: first.at }
}

fn any_drift(oscillator: Oscillator) -> DriftRange {
  DriftRange { low: -oscillator.max_drift, high: oscillator.max_drift }
}

// If the new sample contradicts the older ones, then the source or our own clock has jumped, and
// the history starts again.
pub fn History.with_sample(self, newest: Sample, oscillator: Oscillator) -> History {
  claim result.is_sound(oscillator)
  claim every sample in result.samples { sample == newest or @samples.has(sample) }
  claim result.summary.at == newest.at and result.samples.last() == newest
  claim result.first_reply == if @is_restored { newest.at } else { @first_reply }

  // No drift is measured across a restart.
  claim not result.is_restored and (not @is_restored or result.samples == [newest])

  if @is_restored { return History.new(newest, oscillator) }

  var samples = copy @samples.last_items(window - 1)
  samples.push(newest)

  if bound_drift(samples, oscillator) is some(drift)
      and summarize(samples, newest, drift) is some(summary) {
    History { samples, summary, drift, first_reply: @first_reply }
  } else {
    History { ..History.new(newest, oscillator), first_reply: @first_reply }
  }
}

pub spec fn History.is_widened_from(self, saved: History, gap: Gap) -> Bool {
  @is_restored
    and @drift == saved.drift
    and @summary.at == saved.summary.at
    and @summary.low == saved.summary.low + gap.span - gap.doubt
    and @summary.high == saved.summary.high + gap.span + gap.doubt
}

// The doubt is the same for every sample, so it says nothing about the drift between them. That's
// why just the summary widens. Returns none if the offsets no longer fit.
pub fn History.restored(self, gap: Gap) -> History? {
  claim if result is some(history) { history.is_widened_from(self, gap) }

  var samples = copy @samples
  for edit sample in samples { sample = try sample.moved(Gap { ..gap, doubt: 0 }) }
  History { ..self, samples, summary: try @summary.moved(gap), is_restored: true }
}

// Replies from before a restart don't count.
pub fn History.has_replies_an_hour_apart(self) -> Bool {
  not @is_restored and @summary.at - @first_reply >= hour
}

// The width of what the samples have in common. That's the summary's, less any restart's doubt.
pub fn History.overlap_width(self) -> i128 {
  if not @is_restored { return @summary.width() }
  (summarize(@samples, @samples[@samples.size - 1], @drift) else @summary).width()
}

pub fn History.range_at(self, now: Uptime) -> Range { @summary.range_at(now, @drift) }

// Any two samples bound the mean drift between them, and the drift is never further than the wander
// from that mean. Returns none if no drift fits them all.
fn bound_drift(samples: [Sample], oscillator: Oscillator) -> DriftRange? {
  claim every truth: Truth {
    if truth.keeps_to(oscillator) and all_hold(samples, truth) {
      result is some(drift) and truth.drifts_between(drift.low, drift.high)
    }
  }

  var low = i128(-oscillator.max_drift), high = i128(oscillator.max_drift)
  for index, later in samples {
    for earlier in samples[..index] {
      span = later.at - earlier.at
      if span <= 0 { continue }

      // The mean drift between the two is somewhere from the least to the most.
      prove every truth: Truth {
        if truth.keeps_to(oscillator) and all_hold(samples, truth) {
          (later.low - earlier.high) * billion / span <= truth.most_drift
            and truth.least_drift <= (later.high - earlier.low) * billion / span
        }
      }

      // The extra part per billion makes up for rounding.
      low = max(low, (later.low - earlier.high) * billion / span - oscillator.wander - 1)
      high = min(high, (later.high - earlier.low) * billion / span + oscillator.wander + 1)
    }
  }

  if low <= high { DriftRange { low: Rate(low), high: Rate(high) } } else { none }
}

// Returns the part that the samples' ranges have in common, or none if there isn't one. This is
// what favors quick exchanges: the quickest trip out sets the high end, and the quickest trip back
// sets the low one, even if they were in different exchanges.
fn summarize(samples: [Sample], newest: Sample, drift: DriftRange) -> Sample? {
  claim every truth: Truth {
    if truth.keeps_to_its_drifts()
        and truth.drifts_between(drift.low, drift.high)
        and all_hold(samples, truth)
        and newest.holds(truth) {
      result is some(summary) and summary.holds(truth)
    }
  }

  var low: i128 = newest.low, high: i128 = newest.high
  for sample in samples {
    range = sample.range_at(newest.at, drift)
    prove every truth: Truth {
      if truth.keeps_to_its_drifts()
          and truth.drifts_between(drift.low, drift.high)
          and sample.holds(truth) {
        truth.is_between(newest.at, range.low, range.high)
      }
    } by {
      aged_sample_holds(sample, newest.at, drift, truth)
    }

    low = max(low, range.low)
    high = min(high, range.high)
  }

  if low <= high {
    Sample { at: newest.at, low: Measured(low), high: Measured(high), error_less_hold: 0 }
  } else {
    none
  }
}
