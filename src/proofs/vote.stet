// Why `hold_vote` gives each source the standing that it's owed.

part of vote

spec fn is_settled_by(majority: Majority, source: Source, sources: [Source], now: Uptime) -> Bool {
  if source.history is some(history) {
    majority.agrees_with(history.range_at(now)) == not dissents(source, sources, now)
  } else {
    true
  }
}

proof fn counts_agreeing_replies(
  some_sources: [Source],
  sources: [Source],
  majority: Majority,
  since: Uptime,
  now: Uptime,
) {
  require every source in some_sources { is_settled_by(majority, source, sources, now) }

  claim some_sources
      .filter_map(source => agreeing_reply(source, majority, now))
      .count(at => at > since)
    == some_sources.count(source => agrees_anew(source, since, sources, now))
}

proof fn standings_dont_count(one: [Source], other: [Source], now: Uptime) {
  require one.size == other.size,
    every index, source in one {
      source.history == other[index].history and source.unanswered == other[index].unanswered
    }

  claim identical(ranges_at(one, now), ranges_at(other, now))
  claim every since: Uptime {
    count_agreeing_anew(since, one, now) == count_agreeing_anew(since, other, now)
  }
}

proof fn agreeing_anew_is_answering(sources: [Source], now: Uptime) {
  claim every since: Uptime {
    count_agreeing_anew(since, sources, now) <= sources.count(source => is_answering(source))
  }
}
