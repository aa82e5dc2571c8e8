// What's really so, which the library never sees. Only claims use this, to say that an answer is
// right whatever the true time is, and however the oscillator wanders.

import ./history { Oscillator }
import ./units { Uptime, billion }

// The true offset at each nanosecond of uptime since the last disturbance, and the least and most
// that it gains from one to the next. They're in billionths of a nanosecond, so a gain is a drift.
pub spec data Truth { offsets: List<Int>, least_drift: Int, most_drift: Int }

pub spec fn Truth.offset(self, at: Uptime) -> Int { @offsets.get(at) else 0 }

// The true time, in billionths of a nanosecond.
pub spec fn Truth.time(self, at: Uptime) -> Int { at * billion + @offset(at) }

// The oscillator is as good as the settings say.
pub spec fn Truth.keeps_to(self, oscillator: Oscillator) -> Bool {
  -oscillator.max_drift <= @least_drift <= @most_drift <= oscillator.max_drift
    and @most_drift - @least_drift <= oscillator.wander
    and @keeps_to_its_drifts()
}

pub spec fn Truth.keeps_to_its_drifts(self) -> Bool {
  opaque
  every from: Uptime, to: Uptime {
    if from <= to {
      (to - from) * @least_drift <= @offset(to) - @offset(from) <= (to - from) * @most_drift
    }
  }
}

// The offset at `at` is from `low` to `high` nanoseconds.
pub spec fn Truth.is_between(self, at: Uptime, low: Int, high: Int) -> Bool {
  low * billion <= @offset(at) <= high * billion
}

pub spec fn Truth.drifts_between(self, low: Int, high: Int) -> Bool {
  low <= @least_drift <= @most_drift <= high
}

// A restart moves every offset by the same amount, since no uptime passes in it. Before the save,
// the moved truth is only make-believe, and after it, so is the first.
pub spec fn Truth.is_moved_from(self, before: Truth, by: Int) -> Bool {
  @least_drift == before.least_drift
    and @most_drift == before.most_drift
    and every at: Uptime { @offset(at) == before.offset(at) + by }
}

pub spec fn Truth.moved(self, by: Int) -> Truth {
  claim result.is_moved_from(self, by)
  claim if @keeps_to_its_drifts() { result.keeps_to_its_drifts() }

  Truth { ..self, offsets: range_list(0, 1 << 63).map(at => (@offsets.get(at) else 0) + by) }
}

// How far the offset can move, forward or backward in time.
pub proof fn drift_limits_change(truth: Truth, from: Uptime, to: Uptime, low: Int, high: Int) {
  require truth.keeps_to_its_drifts(), truth.drifts_between(low, high)

  spec change = truth.offset(to) - truth.offset(from)
  claim if from <= to {
    (to - from) * low <= change <= (to - from) * high
  } else {
    (to - from) * high <= change <= (to - from) * low
  }
}

// The claims aren't about nothing: there's a truth for every offset and every allowed drift.
pub proof fn a_steady_drift_is_a_truth(offset: i128, drift: Int, oscillator: Oscillator) {
  require -oscillator.max_drift <= drift <= oscillator.max_drift

  claim any truth: Truth {
    truth.keeps_to(oscillator)
      and truth.offset(0) == offset
      and truth.least_drift == drift
      and truth.most_drift == drift
  }

  offsets = range_list(0, 1 << 63).map(at => offset + at * drift)
  steady = Truth { offsets, least_drift: drift, most_drift: drift }
  prove steady.keeps_to(oscillator) and steady.offset(0) == offset
}
