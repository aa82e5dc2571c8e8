// Converts between the system clock, which we steer, and the uptime, which runs free. It relies on
// the daemon to apply each step and speed as it's told.

import ./units { Offset, Rate, RateLimit, Uptime, billion }

// What's left over from a division by a clock's speed.
type Remainder = Int where 0 <= it < 2 * billion

// When the clock last read `clock`, the uptime was `uptime`. Since then it has run at `speed`.
pub data Timeline { clock: Int, uptime: Uptime = 0, speed: Rate = 0, remainder: Remainder = 0 }

// Returns what the offset would be if the clock were right.
pub fn Timeline.offset(self) -> Offset { i128(@clock) - @uptime }

// Returns none if the clock can't have run to `now` by itself, because that's earlier than before,
// or centuries later.
pub fn Timeline.advanced_to(self, now: Int) -> Timeline? {
  // Each nanosecond on the clock is counted once, at the speed that the clock was running at.
  spec gone_by = (now - @clock) * billion + @remainder
  claim if result is some(later) {
    later.clock == now
      and later.speed == @speed
      and later.uptime >= @uptime
      and later.remainder < billion + @speed
      and (later.uptime - @uptime) * (billion + @speed) + later.remainder == gone_by
  }

  claim (result is none)
    == (now < @clock or @uptime + gone_by / (billion + @speed) > Int.max_value())

  if now < @clock { return none }

  // The remainder is carried, so that rounding doesn't add up over many calls.
  scaled = (i128(now) - @clock) * billion + @remainder
  uptime = try Uptime.of(@uptime + scaled / (billion + @speed))
  Timeline { clock: now, uptime, speed: @speed, remainder: Remainder(scaled % (billion + @speed)) }
}

// The clock can have got from `reading`, at the uptime `at`, to where it is, within the speed
// limit.
pub spec fn Timeline.could_have_read(self, reading: Int, at: Uptime, max_speed: RateLimit) -> Bool {
  at <= @uptime
    and (@clock - reading) * billion - @remainder <= (@uptime - at) * (billion + max_speed)
}

// That's true of every reading since the last step, whatever speeds the clock has run at.
pub proof fn readings_stay_possible(timeline: Timeline, now: Int, max_speed: RateLimit) {
  require timeline.speed <= max_speed

  claim if timeline.advanced_to(now) is some(later) {
    every reading: Int {
      if reading <= now and timeline.advanced_to(reading) is some(between) {
        later.could_have_read(reading, between.uptime, max_speed)
      }
    }
  }

  claim if timeline.advanced_to(now) is some(later) {
    every reading: Int, at: Uptime {
      if timeline.could_have_read(reading, at, max_speed) {
        later.could_have_read(reading, at, max_speed)
      }
    }
  }
}

// Returns the latest that the uptime can have been at a reading that's no later than the last one.
// The speed may have changed since then, so this supposes the fastest.
pub fn Timeline.latest_uptime_at(self, reading: Int, max_speed: RateLimit) -> Uptime? {
  claim every at: Uptime {
    if reading <= @clock
        and @remainder < billion + max_speed
        and @could_have_read(reading, at, max_speed) {
      result is some(latest) and at <= latest <= @uptime
    }
  }

  Uptime.of(@uptime - (i128(@clock) - reading) * billion / (billion + max_speed))
}

// Returns what the clock will read once `wait` more of uptime has passed.
pub fn Timeline.clock_after(self, wait: Uptime) -> Int {
  claim @clock <= result and (result - @clock - 1) * billion < wait * (billion + @speed)

  reading = @clock + (i128(wait) * (billion + @speed) + billion - 1) / billion
  Int.of(reading) else Int.max_value()  // That's in the year 2262, so it stands for never.
}
