import ./doubt { Gap }
import ./units { second }

const millisecond = 1_000_000
const crystal = Oscillator { max_drift: 200_000, wander: 10_000 }

// The samples are five minutes apart, the offset starts at 0, and `trips` gives each exchange's
// milliseconds out and back.
fn history_of(count: Int, drift: Int, trips: fn(Int) -> (Int, Int)) -> History {
  samples = List.filled_by(count, index => {
    (up, down) = trips(index)
    offset = drift * 300 * index
    Sample {
      at: 300 * index * second,
      low: offset - down * millisecond,
      high: offset + up * millisecond,
    }
  })

  var history = History.new(samples[0], crystal)
  for sample in samples[1..] { history = history.with_sample(sample, crystal) }
  history
}

fn drift_of(history: History) -> Offset? {
  guess_drift(history, history.summary.at, crystal)?.value
}

test "the drift is learned through a delay that's always lopsided" {
  drift = each(-150_000, 0, 37_000)
  expect drift_of(history_of(40, drift, _ => (500, 100))) == drift
}

test "slow exchanges hardly tilt the drift" {
  // For the last quarter of the time, someone is sending a large file.
  history = history_of(64, 37_000, index => (if index >= 48 { 2300 } else { 300 }, 300))
  expect drift_of(history) is some(drift) and (drift - 37_000).abs() < 200
}

test "a few vague samples say nothing about the drift" {
  expect drift_of(history_of(each(1, 2, 3), 37_000, _ => (300, 300))) is none
}

test "the offset is right even if no exchange was quick both ways" {
  history = history_of(10, 37_000, index => if index % 2 == 0 { (300, 1500) } else { (900, 300) })
  guess = guess_offset(history, 2700 * second, 37_000, crystal)
  expect (guess.value - 37_000 * 2700).abs() < millisecond / 5
}

type Count = Int where 2 <= it <= 70

// It also counts after a restart, whose doubt could otherwise make up for what the reply cut off.
test "a wrong reply never gains its source any say, in the time or in the drift" (
  count: Count,
  at: u8,
  wrong_by_ms: i8,
  doubt_ms: u8?,
) {
  wrong_by = 8 * Int(wrong_by_ms)
  right = history_of(count, 37_000, _ => (300, 300))
  wrong = history_of(count, 37_000, index => {
    if index == Int(at) % count { (300 + wrong_by, 300 - wrong_by) } else { (300, 300) }
  })

  now = right.summary.at + each(0, 86_400) * second
  (time, drift) = says_of(wrong, doubt_ms, now)
  (fair_time, fair_drift) = says_of(right, doubt_ms, now)
  expect time <= fair_time and drift <= fair_drift
}

fn says_of(saved: History, doubt_ms: u8?, now: Uptime) -> (F64, F64) {
  var history = copy saved
  if doubt_ms is some(doubt) {
    history = saved.restored(Gap { span: 0, doubt: Int(doubt) * millisecond }) else panic("it fits")
  }

  drift_say = guess_drift(history, now, crystal)?.weight else 0.0
  (guess_offset(history, now, 37_000, crystal).weight, drift_say)
}
