// The terms that the claims about a vote use. None of this runs.

part of vote

// Every source that disagrees with an overlapping majority is outvoted.
pub spec fn outvotes_every_dissenter(sources: [Source], now: Uptime) -> Bool {
  every source in sources {
    if dissents(source, sources, now) { source.standing is :outvoted }
  }
}

// Besides that, no source is still outvoted that a vote would believe without any new reply.
pub spec fn are_up_to_date(sources: [Source], now: Uptime) -> Bool {
  outvotes_every_dissenter(sources, now) and every source in sources {
    if has_majority(sources, now) and source.history is not none and not source.is_barred {
      source.standing is not :outvoted or dissents(source, sources, now)
    }
  }
}

// The sources differ in nothing but how they've been judged.
pub spec fn only_standings_differ(before: [Source], after: [Source]) -> Bool {
  before.size == after.size and every index, source in after {
    source.pending == before[index].pending
      and source.history == before[index].history
      and source.last_asked == before[index].last_asked
      and source.unanswered == before[index].unanswered
  }
}

// Short of being forgotten, a barred source is only cleared while it and most of the sources are
// answering.
pub spec fn clears_only_in_reach(before: [Source], after: [Source]) -> Bool {
  before.size == after.size and every index, source in after {
    if before[index].is_barred and not source.is_barred and source.history is not none {
      is_answering(source) and most_are_answering(after)
    }
  }
}

// A source is only barred for disagreeing with a majority of sources that weren't barred before.
pub spec fn bars_only_by_the_unbarred(before: [Source], after: [Source], now: Uptime) -> Bool {
  before.size == after.size and every index, source in after {
    if source.is_barred and not before[index].is_barred {
      loses_to(source, ranges_unbarred_in(before, after, now), after.size, now)
    }
  }
}

// The ranges that `after` gives, of the sources that weren't barred in `before`.
pub spec fn ranges_unbarred_in(before: [Source], after: [Source], now: Uptime) -> [Range] {
  range_list(0, min(before.size, after.size)).filter_map(index => {
    if before[index].is_barred { none } else { after[index].history?.range_at(now) }
  })
}

spec fn loses_to(source: Source, ranges: [Range], voter_count: Int, now: Uptime) -> Bool {
  opaque
  source.history is some(history) and disagrees(history.range_at(now), ranges, voter_count)
}

// Whatever the barred sources say, nobody else is barred while all the others are right.
pub spec fn spares_right_sources(
  before: [Source],
  after: [Source],
  oscillator: Oscillator,
) -> Bool {
  before.size == after.size and every truth: Truth {
    if truth.keeps_to(oscillator) and are_right_or_were_barred(before, after, truth) {
      every index, source in after { before[index].is_barred or not source.is_barred }
    }
  }
}

spec fn are_right_or_were_barred(before: [Source], after: [Source], truth: Truth) -> Bool {
  before.size == after.size
    and every index, source in after { before[index].is_barred or source.is_right(truth) }
}

// Of three or more sources, some source stays believed while all but one are right and answering.
pub spec fn withstands_one_bad_source(
  before: [Source],
  after: [Source],
  oscillator: Oscillator,
) -> Bool {
  every truth: Truth, bad: Int {
    if after.size >= 3 and truth.keeps_to(oscillator) and are_right_but_for(bad, after, truth) {
      believes_someone(after) or not believes_someone(before)
    }
  }
}

spec fn are_right_but_for(bad: Int, sources: [Source], truth: Truth) -> Bool {
  every index, source in sources {
    index == bad or (source.is_right(truth) and is_answering(source))
  }
}

spec fn believes_someone(sources: [Source]) -> Bool {
  any source in sources { source.standing is :believed }
}

spec fn is_answering(source: Source) -> Bool {
  source.history is not none and source.is_reachable()
}

spec fn most_are_answering(sources: [Source]) -> Bool {
  2 * sources.count(source => is_answering(source)) > sources.size
}

pub spec fn has_majority(sources: [Source], now: Uptime) -> Bool {
  any point: i128 { 2 * votes(ranges_at(sources, now), point) > sources.size }
}

spec fn dissents(source: Source, sources: [Source], now: Uptime) -> Bool {
  source.history is some(history)
    and disagrees(history.range_at(now), ranges_at(sources, now), sources.size)
}

spec fn agrees_anew(source: Source, since: Uptime, sources: [Source], now: Uptime) -> Bool {
  source.history is some(history)
    and history.summary.at > since
    and source.is_reachable()
    and not dissents(source, sources, now)
}

spec fn count_agreeing_anew(since: Uptime, sources: [Source], now: Uptime) -> Int {
  sources.count(source => agrees_anew(source, since, sources, now))
}

spec fn is_cleared_anew(source: Source, since: Uptime, sources: [Source], now: Uptime) -> Bool {
  agrees_anew(source, since, sources, now)
    and 2 * count_agreeing_anew(since, sources, now) > sources.size
}

// The vote outvotes every source that was believed, and every one that it could believe in their
// place, while most of the sources are answering.
spec fn needs_last_resort(before: [Source], after: [Source], now: Uptime) -> Bool {
  before.size == after.size
    and believes_someone(before)
    and most_are_answering(after)
    and every index, source in after {
      if is_candidate(before[index], source, after, now) { dissents(source, after, now) }
    }
}

spec fn is_candidate(before: Source, after: Source, sources: [Source], now: Uptime) -> Bool {
  before.standing is :believed
    or (after.history is not none and not before.is_barred)
    or is_cleared_anew(after, before.outvoted_at, sources, now)
}

// Whether a vote among `sources` that found a majority should have turned `before` into `after`.
spec fn is_fairly_judged(
  before: Source,
  after: Source,
  sources: [Source],
  now: Uptime,
  can_bar: Bool,
  unbarred: [Range],
  is_last_resort: Bool,
) -> Bool {
  if dissents(after, sources, now) {
    return after.standing is :outvoted
      and after.outvoted_at == now
      and after.is_barred
        == (before.is_barred or (can_bar and loses_to(after, unbarred, sources.size, now)))
  }

  since = before.outvoted_at
  is_cleared =
    is_cleared_anew(after, since, sources, now) or (is_last_resort and is_answering(after))
  is_believed = after.history is not none and (not before.is_barred or is_cleared)
  after.outvoted_at == since
    and after.is_barred == (before.is_barred and not is_cleared)
    and after.standing == if is_believed { :believed } else { before.standing }
}

// A source that agrees with every majority is believed, unless it's barred and not yet cleared, by
// new replies or as a last resort. With no majority, nobody is believed, and nobody is outvoted or
// cleared.
pub spec fn is_fair_vote(before: [Source], after: [Source], now: Uptime, can_bar: Bool) -> Bool {
  before.size == after.size
    and if has_majority(after, now) {
      is_last_resort = needs_last_resort(before, after, now)
      unbarred = ranges_unbarred_in(before, after, now)
      every index, source in after {
        is_fairly_judged(before[index], source, after, now, can_bar, unbarred, is_last_resort)
      }
    } else {
      every index, source in after {
        source.outvoted_at == before[index].outvoted_at
          and source.is_barred == before[index].is_barred
          and source.standing
            == if before[index].standing is :outvoted { :outvoted } else { :unconfirmed }
      }
    }
}
