// The steps from the sources' histories to what's claimed of an estimate.

part of estimate

proof fn believed_histories(sources: [Source], now: Uptime) {
  spec believed = histories(sources.filter(source => source.standing is :believed))
  claim every history in believed {
    any source in sources { believed_range(source, now) == history.range_at(now) }
  }

  claim if sources.any(source => source.standing is :believed and source.history is not none) {
    not believed.is_empty()
  }
}
