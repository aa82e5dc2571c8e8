import ./units { second }

const millisecond = 1_000_000
const crystal = Oscillator { max_drift: 100_000, wander: 1000 }

fn sample(seconds: Int, low_ms: Int, high_ms: Int) -> Sample {
  Sample { at: seconds * second, low: low_ms * millisecond, high: high_ms * millisecond }
}

fn history_of(samples: [Sample]) -> History {
  var history = History.new(samples[0], crystal)
  for next in samples[1..] { history = history.with_sample(next, crystal) }
  history
}

test "a slow exchange doesn't spoil a quick one" {
  summary = history_of([sample(0, -10, 10), sample(10, -900, 400)]).summary

  // In ten seconds, the oscillator may have drifted by a millisecond.
  expect summary == Sample { at: 10 * second, low: -11_000_001, high: 11_000_001 }
}

test "the quickest trips out and back may be in different exchanges" {
  summary = history_of([sample(0, -10, 800), sample(10, -700, 10)]).summary
  expect summary == Sample { at: 10 * second, low: -11_000_001, high: 10_000_000 }
}

test "the drift is known more closely as the samples get further apart" {
  expect history_of([sample(0, -10, 10)]).drift == DriftRange { low: -100_000, high: 100_000 }
  expect history_of([sample(0, -10, 10), sample(1000, 20, 40)]).drift
    == DriftRange { low: 8999, high: 51_001 }
  expect history_of([sample(0, -10, 10), sample(1000, 20, 40), sample(10_000, 290, 310)]).drift
    == DriftRange { low: 26_999, high: 33_001 }
}

test "a source that jumps starts a new history" {
  jumped = sample(20, 500, 520)
  expect history_of([sample(0, -10, 10), sample(10, -10, 10), jumped]).samples == [jumped]
}

test "a source that jumps with no time in between starts a new history" {
  expect history_of([sample(0, -10, 10), sample(0, 20, 30)]).samples == [sample(0, 20, 30)]
}

test "only the newest samples are kept" {
  samples = List.filled_by(window + 5, at => sample(at, -10, 10))
  expect history_of(samples).samples == samples[5..]
}

data Poll { wait_seconds: u16, up_ms: u8, down_ms: u8, is_warm: Bool }

test "the true offset and drift stay in range while the oscillator wanders" (polls: List<Poll>) {
  cold_drift = each(-100_000, 0, 99_000)
  var history = history_of([sample(0, 0, 0)]), seconds = 0, offset = 0
  for poll in polls {
    drift = if poll.is_warm { cold_drift + crystal.wander } else { cold_drift }
    seconds += poll.wait_seconds
    offset += drift * poll.wait_seconds
    expect history.range_at(seconds * second).has(offset)

    low = offset - millisecond * Int(poll.down_ms)
    high = offset + millisecond * Int(poll.up_ms)
    history = history.with_sample(Sample { at: seconds * second, low, high }, crystal)
    expect history.drift.low <= drift <= history.drift.high
  }

  expect history.samples.size == min(polls.size + 1, window)
}
