// Why right samples give right bounds on the drift.

part of history

proof fn two_samples_bound_drift(earlier: Sample, later: Sample, truth: Truth) {
  require truth.keeps_to_its_drifts(), truth.least_drift <= truth.most_drift
  require earlier.at < later.at, earlier.holds(truth), later.holds(truth)

  spec span = later.at - earlier.at
  claim (later.low - earlier.high) * billion / span <= truth.most_drift
  claim truth.least_drift <= (later.high - earlier.low) * billion / span

  drift_limits_change(truth, earlier.at, later.at, truth.least_drift, truth.most_drift)
}
