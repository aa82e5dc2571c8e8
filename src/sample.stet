// Turns one exchange with a source into a range of offsets.

import bytes { Bytes }
import ./doubt { Gap }
import ./range { Range }
import ./truth { Truth, drift_limits_change }
import ./units { Offset, Rate, RateLimit, Uptime, billion, gain }

// This leaves room in an Offset for the drift that's added as a sample ages.
pub type Measured = i128 where -(1 << 65) <= it <= 1 << 65

// At the uptime `at`, the true time less the uptime was between `low` and `high`.
pub data Sample {
  at: Uptime,
  low: Measured,
  high: Measured,
  // How much of the width rests on the source's word: its stated error on each side, less the time
  // for which it says that it held the request. The rest is the round trip as we timed it.
  error_less_hold: Measured = 0,
} where low <= high

// Saves know the field by its first name.
pub Sample is Bytes { error_less_hold as "stated" }

// The drift is the rate at which the offset grows, so it's positive if the oscillator is slow.
pub data DriftRange { low: Rate, high: Rate } where low <= high

// What a source said: when the request reached it, when it replied, and how wrong it may be.
pub data Answer { received: Int, sent: Int, error: Int }

// The source was as right as it said, and neither trip took less than no time.
pub spec fn Answer.is_honest(self, asked: Uptime, arrived: Uptime, truth: Truth) -> Bool {
  asked <= arrived
    and @received <= @sent
    and @error >= 0
    and truth.time(asked) <= (@received + @error) * billion
    and (@sent - @error) * billion <= truth.time(arrived)
}

// Allows for the grain of the timestamps, and for rounding.
const reading_error = 1000

// A request can't arrive before it's sent, and nor can a reply. That bounds the offset from both
// sides, without supposing that the two trips took equally long. Returns none if no working clock
// could have given this answer.
pub fn measure(sent: Uptime, answer: Answer, received: Uptime, max_drift: RateLimit) -> Sample? {
  // Take any true offset as the reply arrived. It's in the sample if the source was as right as it
  // said, and neither trip took less than no time.
  claim every offset: i128 {
    spec earliest_sent = sent + offset - (received - sent) * max_drift / billion
    if sent <= received
        and answer.received <= answer.sent
        and answer.error >= 0
        and earliest_sent <= answer.received + answer.error
        and answer.sent - answer.error <= received + offset {
      result is some(sample) and sample.at == received and sample.low <= offset <= sample.high
    }
  }

  // The same goes for a drift that varies, and a reply that arrived before `received`.
  claim every truth: Truth, arrived: Uptime {
    if truth.keeps_to_its_drifts()
        and truth.drifts_between(-max_drift, max_drift)
        and answer.is_honest(sent, arrived, truth)
        and arrived <= received {
      result is some(sample) and sample.holds(truth)
    }
  } by {
    // The offset moves little after the request, and the true time never runs backward.
    drift_limits_change(truth, sent, received, -max_drift, max_drift)
    drift_limits_change(truth, arrived, received, -max_drift, max_drift)
  }

  if received < sent or answer.sent < answer.received or answer.error < 0 { return none }

  error = i128(answer.error) + reading_error
  low = i128(answer.sent) - received - error
  high = i128(answer.received) - sent + error + gain(max_drift, sent, received)
  error_less_hold = 2 * i128(answer.error) - (i128(answer.sent) - answer.received)
  if low <= high { Sample { at: received, low, high, error_less_hold } } else { none }
}

pub spec fn Sample.holds(self, truth: Truth) -> Bool { truth.is_between(@at, @low, @high) }

// A right sample stays right as it ages, even if the drift varies.
pub proof fn aged_sample_holds(sample: Sample, now: Uptime, drift: DriftRange, truth: Truth) {
  require truth.keeps_to_its_drifts(),
    truth.drifts_between(drift.low, drift.high),
    sample.holds(truth)

  spec range = sample.range_at(now, drift)
  claim truth.is_between(now, range.low, range.high)

  drift_limits_change(truth, sample.at, now, drift.low, drift.high)
}

// Returns none if the offsets no longer fit.
pub fn Sample.moved(self, gap: Gap) -> Sample? {
  Sample {
    ..self,
    low: try Measured.of(@low + gap.span - gap.doubt),
    high: try Measured.of(@high + gap.span + gap.doubt),
  }
}

pub fn Sample.width(self) -> i128 { @high - @low }

// Returns the range that the offset is in at another time, if the drift stayed within `drift`.
pub fn Sample.range_at(self, now: Uptime, drift: DriftRange) -> Range {
  claim every rate: Int {
    if drift.low <= rate <= drift.high {
      result.low * billion <= @low * billion + (now - @at) * rate
        and @high * billion + (now - @at) * rate <= result.high * billion
    }
  }

  one = gain(drift.low, @at, now)
  other = gain(drift.high, @at, now)

  // The extra nanosecond makes up for rounding.
  Range { low: @low + min(one, other) - 1, high: @high + max(one, other) + 1 }
}
