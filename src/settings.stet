// What the daemon chooses when it starts.

import ./history { Oscillator }
import ./units { RateLimit, second }

// Each reply compares every source with every other, so the work grows with the square of this.
export const max_sources = 256

// Start from `default_settings`. A rate is in parts per billion, from 1 to 100,000,000.
pub data Settings {
  // The sources are numbered from 0. There can be from 1 to `max_sources` of them.
  source_count: Int,
  // No speed adjustment is larger than this, in either direction.
  max_speed_ppb: Int,
  // The most that the unadjusted clock runs fast or slow.
  max_drift_ppb: Int,
  // The most that its rate differs between any two moments, such as a cold night and a hot day.
  wander_ppb: Int,
  // The clock is only stepped if it's certain to be wrong by more than this. It can't be negative.
  step_threshold_ns: Int,
  // The shortest and longest times between requests to one source. They must be positive.
  min_poll_ns: Int,
  max_poll_ns: Int,
}

// The setting that's out of range.
pub type BadSetting =
  | source_count
  | max_speed
  | max_drift
  | wander
  | step_threshold
  | min_poll
  | max_poll

// Returns settings that suit an ordinary quartz crystal under Linux: a speed limit of 500 ppm, a
// drift of up to 200 ppm that wanders by 10, steps beyond 128 ms, and polls every 16 to 1,024 s.
export fn default_settings(source_count: Int) -> Settings {
  Settings {
    source_count,
    max_speed_ppb: 500_000,
    max_drift_ppb: 200_000,
    wander_ppb: 10_000,
    step_threshold_ns: 128_000_000,
    min_poll_ns: 16 * second,
    max_poll_ns: 1024 * second,
  }
}

pub type SourceCount = Int where 1 <= it <= max_sources
pub type Threshold = Int where it >= 0
pub type Interval = Int where it >= 1

// Settings that have been checked. The daemon's own have plain numbers, so that a bad one is a
// failure that it can report, and not a call that aborts it.
pub data Config {
  source_count: SourceCount,
  max_speed: RateLimit,
  oscillator: Oscillator,
  step_threshold: Threshold,
  min_poll: Interval,
  max_poll: Interval,
}

pub spec fn Settings.are_in_range(self) -> Bool {
  1 <= @source_count <= 256
    and [@max_speed_ppb, @max_drift_ppb, @wander_ppb].all(rate => 1 <= rate <= 100_000_000)
    and @step_threshold_ns >= 0
    and 1 <= @min_poll_ns <= @max_poll_ns
}

pub spec fn Config.is_from(self, settings: Settings) -> Bool {
  @source_count == settings.source_count
    and @max_speed == settings.max_speed_ppb
    and @oscillator.max_drift == settings.max_drift_ppb
    and @oscillator.wander == settings.wander_ppb
    and @step_threshold == settings.step_threshold_ns
    and @min_poll == settings.min_poll_ns
    and @max_poll == settings.max_poll_ns
}

pub fn Settings.checked(self) -> Config fails BadSetting {
  claim succeeds == @are_in_range()
  claim if succeeds { result.is_from(self) }

  config = Config {
    source_count: SourceCount.of(@source_count) else fail :source_count,
    max_speed: RateLimit.of(@max_speed_ppb) else fail :max_speed,
    oscillator: Oscillator {
      max_drift: RateLimit.of(@max_drift_ppb) else fail :max_drift,
      wander: RateLimit.of(@wander_ppb) else fail :wander,
    },
    step_threshold: Threshold.of(@step_threshold_ns) else fail :step_threshold,
    min_poll: Interval.of(@min_poll_ns) else fail :min_poll,
    max_poll: Interval.of(@max_poll_ns) else fail :max_poll,
  }

  if config.max_poll < config.min_poll { fail :max_poll }
  config
}
