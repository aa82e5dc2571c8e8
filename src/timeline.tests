import ./units { second }

fn advanced(timeline: Timeline, now: Int) -> Timeline {
  timeline.advanced_to(now) else panic("the clock ran forward")
}

test "the uptime leaves out the speed adjustment" {
  timeline = advanced(Timeline { clock: 7 * second, speed: 500_000 }, 1007 * second + 500_000_000)
  expect timeline.uptime == 1000 * second
  expect timeline.offset() == 7 * second + 500_000_000
}

test "many short advances come to the same as one long one" (speed: Rate, waits: List<u16>) {
  start = Timeline { clock: 0, speed }
  var timeline = start
  for wait in waits { timeline = advanced(timeline, timeline.clock + wait) }
  expect timeline == advanced(start, timeline.clock)
}

test "a clock can't run backward, or for centuries" {
  expect Timeline { clock: 5 }.advanced_to(4) is none
  expect Timeline { clock: Int.min_value() }.advanced_to(Int.max_value()) is none
}

test "a wait is over when the clock reads as it was told" (speed: Rate, wait: u32) {
  timeline = Timeline { clock: 12_345, speed }
  expect wait <= advanced(timeline, timeline.clock_after(wait)).uptime <= Int(wait) + 1
}

test "an earlier reading is never placed too early" (speed: Rate, first: u32, more: u32) {
  earlier = advanced(Timeline { clock: 0, speed }, first)
  later = advanced(earlier, Int(first) + more)
  expect later.latest_uptime_at(first, 100_000_000) is some(uptime) and uptime >= earlier.uptime
}
