// The steps from the sources' histories to what's claimed of an estimate.

part of estimate

proof fn believed_histories(sources: [Source], now: Uptime) {
  spec believed = histories(sources.filter(source => source.standing is :believed))
  claim every history in believed {
    any source in sources { believed_range(source, now) == history.range_at(now) }
  }

  claim if sources.any(source => source.standing is :believed and source.history is not none) {
    not believed.is_empty()
  }
}

spec fn votes_for_drift(source: Source, drift: Int, majority: Majority, now: Uptime) -> Bool {
  source.history is some(history)
    and history.range_at(now).overlaps(majority.bounds)
    and history.drift.low <= drift <= history.drift.high
}

proof fn counts_drift_votes(sources: [Source], drift: Int, majority: Majority, now: Uptime) {
  spec ranges = histories(sources)
    .filter(history => history.range_at(now).overlaps(majority.bounds))
    .map(history => Range { low: history.drift.low, high: history.drift.high })
  claim votes(ranges, drift)
    == sources.count(source => votes_for_drift(source, drift, majority, now))
}

proof fn counts_right_sources(sources: [Source], now: Uptime, truth: Truth) {
  require every source in sources {
    if source.is_right(truth) { source.history is none or tells_truth(source, now, truth) }
  }

  claim sources.count(source => source.is_right(truth))
    <= sources.count(source => tells_truth(source, now, truth))
      + sources.size
      - ranges_at(sources, now).size
}

// The truth falls between two whole nanoseconds, and a range that holds it has both.
proof fn truth_has_votes(sources: [Source], now: Uptime, truth: Truth, point: Int) {
  require (point * billion - truth.offset(now)).abs() < billion

  claim votes(ranges_at(sources, now), point)
    >= sources.count(source => tells_truth(source, now, truth))
}

proof fn true_drift_has_votes(
  sources: [Source],
  majority: Majority,
  now: Uptime,
  truth: Truth,
  drift: Int,
) {
  require truth.is_between(now, majority.bounds.low, majority.bounds.high)
  require truth.least_drift <= drift <= truth.most_drift

  claim sources.count(source => votes_for_drift(source, drift, majority, now))
    >= sources.count(source => tells_truth(source, now, truth))
}

proof fn bounds_hold(
  sources: [Source],
  majority: Majority,
  now: Uptime,
  oscillator: Oscillator,
  truth: Truth,
) {
  require can_find(truth, sources, majority, now, oscillator)

  claim truth.is_between(now, majority.bounds.low, majority.bounds.high)
  claim sources.count(source => votes_for_drift(source, truth.least_drift, majority, now))
    >= majority.honest_count
  claim sources.count(source => votes_for_drift(source, truth.most_drift, majority, now))
    >= majority.honest_count

  prove every source in sources {
    if source.is_right(truth) and source.history is not none { tells_truth(source, now, truth) }
  } by {
    right_source_tells_truth(source, now, oscillator, truth)
  }

  counts_right_sources(sources, now, truth)

  // So enough ranges hold the truth for the bounds to, and those sources all vote for its drift.
  prove sources.count(source => tells_truth(source, now, truth)) >= majority.honest_count
  below = truth.offset(now).floor_div(billion)
  above = -(-truth.offset(now)).floor_div(billion)
  truth_has_votes(sources, now, truth, below)
  truth_has_votes(sources, now, truth, above)
  true_drift_has_votes(sources, majority, now, truth, truth.least_drift)
}
