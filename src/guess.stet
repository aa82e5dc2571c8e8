// Makes the best guesses that one source's samples allow. A history's ranges are certain, but over
// a satellite link they're far too wide to steer by.

import ./history { History, Oscillator }
import ./sample { DriftRange, Sample }
import ./say { Knowledge, weight_for }
import ./units { Offset, Rate, Uptime, billion, gain }

// A guess at an offset or a drift. Its weight is one over the square of how far out it may be.
pub data Guess { value: Offset, weight: F64 }

// Takes the middle between the quickest trip out and the quickest trip back, so a queue in either
// direction doesn't move the guess. An older trip counts as a little slower than it was.
pub fn guess_offset(history: History, now: Uptime, drift: Rate, oscillator: Oscillator) -> Guess {
  claim history.range_at(now).has(result.value)

  limit = oscillator.max_drift
  likely = DriftRange {
    low: (drift - oscillator.usual_wander()).clamp(-limit, limit),
    high: (drift + oscillator.usual_wander()).clamp(-limit, limit),
  }

  first = history.samples[0].range_at(now, likely)
  var low = first.low, high = first.high
  for sample in history.samples[1..] {
    range = sample.range_at(now, likely)
    low = max(low, range.low)
    high = min(high, range.high)
  }

  // That supposes that the drift has held. The summary allows for any change, so old replies can't
  // move it away from quick, fresh ones.
  summary = history.summary
  fresh = (summary.low + summary.high) / 2 + gain(drift, summary.at, now)
  known = Knowledge.new(history, now, oscillator)
  pull = allowed_pull(F64((low + high) / 2 - fresh), known.queuing_in(summary))
  value = fresh + pull.round().to_int_clamped(Int.min_value(), Int.max_value())
  certain = history.range_at(now)
  Guess { value: value.clamp(certain.low, certain.high), weight: known.say_in_time() }
}

// Old replies may correct fresh ones by as much as queues can explain. A stronger pull means that
// the drift has changed, so it counts for less and less, and at twice that for nothing.
fn allowed_pull(pull: F64, queuing: F64) -> F64 {
  most = max(2.0 * queuing - pull.abs(), 0.0)
  min(max(pull, -most), most)
}

// Fits a line to the middles of the samples, by weighted least squares. A delay that's always
// lopsided moves the line but doesn't tilt it. Returns none until the slope is worth having.
pub fn guess_drift(history: History, now: Uptime, oscillator: Oscillator) -> Guess? {
  claim if result is some(guess) { -oscillator.max_drift <= guess.value <= oscillator.max_drift }

  known = Knowledge.new(history, now, oscillator)
  points = weighted_points(history, known, oscillator)
  line = fit(points)
  limit = oscillator.max_drift
  if line.spread < weight_for(F64(limit) / 8.0) { return none }

  // Where the link is seldom up, the samples go back weeks, and the drift may have changed since.
  var slope = line.slope
  if points.find_last_where(point => -point.seconds >= nearly_a_day) is some(first) {
    fresh = fit(points[first..]).slope
    queuing = (points[first].error + points[points.size - 1].error) / -points[first].seconds
    slope = fresh + allowed_pull(slope - fresh, queuing)
  }

  Guess { value: slope.round().to_int_clamped(-limit, limit), weight: known.say_in_drift() }
}

// In seconds. Yesterday's connection is this old, even if today's comes a few hours early.
const nearly_a_day = 20.0 * 3600.0

// The slope's likely error is one over the root of the spread.
data Line { slope: F64, spread: F64 }

fn fit(points: [Point]) -> Line {
  total = sum_over(points, _ => 1.0)
  mean_time = sum_over(points, point => point.seconds) / total
  mean_offset = sum_over(points, point => point.offset) / total
  spread = sum_over(points, point => (point.seconds - mean_time).powi(2))
  slope =
    sum_over(points, point => (point.seconds - mean_time) * (point.offset - mean_offset)) / spread
  Line { slope, spread }
}

// A sample's time and middle. Both are relative to the history's summary, to keep their precision.
// The error is what queues may have done to the middle.
data Point { seconds: F64, offset: F64, error: F64, weight: F64 }

fn weighted_points(history: History, known: Knowledge, oscillator: Oscillator) -> List<Point> {
  proved require known.replies.size == history.samples.size

  summary = history.summary
  List.filled_by(history.samples.size, index => {
    sample = history.samples[index]
    seconds = F64(sample.at - summary.at) / F64(billion)
    error = known.least_error() + (known.replies[index].error() - known.quickest)
    aging_error = seconds.abs() * F64(oscillator.usual_wander())
    Point {
      seconds,
      offset: F64(sample.low + sample.high - summary.low - summary.high) / 2.0,
      error,
      weight: weight_for(error + aging_error),
    }
  })
}

fn sum_over(points: [Point], term: fn(Point) -> F64) -> F64 {
  var total = 0.0
  for point in points { total += point.weight * term(point) }
  total
}
