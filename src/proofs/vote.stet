// Why `hold_vote` gives each source the standing that it's owed.

part of vote

spec fn is_settled_by(majority: Majority, source: Source, sources: [Source], now: Uptime) -> Bool {
  if source.history is some(history) {
    majority.agrees_with(history.range_at(now)) == not dissents(source, sources, now)
  } else {
    true
  }
}

spec fn settles_every_source(majority: Majority, sources: [Source], now: Uptime) -> Bool {
  every source in sources { is_settled_by(majority, source, sources, now) }
}

// The first `count` sources have been fairly judged, leaving the last resort aside.
spec fn are_judged_up_to(
  count: Int,
  before: [Source],
  after: [Source],
  now: Uptime,
  can_bar: Bool,
) -> Bool {
  unbarred = ranges_unbarred_in(before, before, now)
  count <= before.size and count <= after.size and every at in 0..count {
    is_fairly_judged(before[at], after[at], before, now, can_bar, unbarred, is_last_resort: false)
  }
}

// Each source was `judged`, and if that left nobody believed, the last resort was tried.
proof fn the_steps_make_a_fair_vote(
  before: [Source],
  judged: [Source],
  after: [Source],
  majority: Majority,
  now: Uptime,
  can_bar: Bool,
) {
  require has_majority(before, now), settles_every_source(majority, before, now)
  require only_standings_differ(before, judged),
    are_judged_up_to(judged.size, before, judged, now, can_bar)
  require if believes_someone(before) and not believes_someone(judged) {
    has_tried_last_resort(judged, after, majority, now)
  } else {
    identical(after, judged)
  }

  claim is_fair_vote(before, after, now, can_bar)
  claim identical(ranges_at(before, now), ranges_at(after, now))
  claim clears_only_in_reach(before, after)

  standings_dont_count(before, judged, now)
  spec is_last_resort = needs_last_resort(before, before, now)
  prove is_last_resort
    == (believes_someone(before) and not believes_someone(judged) and most_are_answering(judged))

  spec unbarred = ranges_unbarred_in(before, before, now)
  prove every at in 0..after.size {
    is_fairly_judged(before[at], after[at], before, now, can_bar, unbarred, is_last_resort)
  }

  standings_dont_count(before, after, now)
  prove needs_last_resort(before, after, now) == is_last_resort
  same_unbarred_ranges(before, before, before, after, now)
  agreeing_anew_is_answering(after, now)
}

spec fn has_tried_last_resort(
  before: [Source],
  after: [Source],
  majority: Majority,
  now: Uptime,
) -> Bool {
  before.size == after.size and every index, source in after {
    source
      == if most_are_answering(before)
          and agreeing_reply(before[index], majority, now) is not none {
            Source { ..before[index], is_barred: false, standing: :believed }
          } else {
            before[index]
          }
  }
}

proof fn counts_agreeing_replies(
  some_sources: [Source],
  sources: [Source],
  majority: Majority,
  since: Uptime,
  now: Uptime,
) {
  require every source in some_sources { is_settled_by(majority, source, sources, now) }

  claim some_sources
      .filter_map(source => agreeing_reply(source, majority, now))
      .count(at => at > since)
    == some_sources.count(source => agrees_anew(source, since, sources, now))
}

proof fn standings_dont_count(one: [Source], other: [Source], now: Uptime) {
  require one.size == other.size,
    every index, source in one {
      source.history == other[index].history and source.unanswered == other[index].unanswered
    }

  claim identical(ranges_at(one, now), ranges_at(other, now))
  claim most_are_answering(one) == most_are_answering(other)
  claim every since: Uptime {
    count_agreeing_anew(since, one, now) == count_agreeing_anew(since, other, now)
  }
}

pub proof fn same_unbarred_ranges(
  before: [Source],
  after: [Source],
  other_before: [Source],
  other_after: [Source],
  now: Uptime,
) {
  require before.size == other_before.size,
    every index, source in before { source.is_barred == other_before[index].is_barred }
  require after.size == other_after.size,
    every index, source in after { source.history == other_after[index].history }

  claim identical(
    ranges_unbarred_in(before, after, now),
    ranges_unbarred_in(other_before, other_after, now),
  )
}

// Their ranges all hold the truth, so none is clear of another.
pub proof fn right_sources_dont_bar_each_other(
  before: [Source],
  after: [Source],
  now: Uptime,
  oscillator: Oscillator,
) {
  require bars_only_by_the_unbarred(before, after, now), have_sound_histories(after, oscillator)

  claim spares_right_sources(before, after, oscillator)

  prove every truth: Truth {
    if truth.keeps_to(oscillator) and are_right_or_were_barred(before, after, truth) {
      every index, source in after { before[index].is_barred or not source.is_barred }
    }
  } by {
    point = truth.offset(now).floor_div(billion)
    prove every index, source in after {
      if not before[index].is_barred and source.history is not none {
        range_has(source, point, now)
      }
    } by {
      right_source_tells_truth(source, now, oscillator, truth)
    }
  }
}

proof fn agreeing_anew_is_answering(sources: [Source], now: Uptime) {
  claim every since: Uptime {
    count_agreeing_anew(since, sources, now) <= sources.count(source => is_answering(source))
  }
}

// The right sources overlap, so they're a majority, and one of them agrees with every majority. If
// nobody else is left, that one is cleared.
proof fn fair_vote_withstands_one_bad_source(
  before: [Source],
  after: [Source],
  now: Uptime,
  can_bar: Bool,
  oscillator: Oscillator,
) {
  require is_fair_vote(before, after, now, can_bar), have_sound_histories(after, oscillator)

  claim withstands_one_bad_source(before, after, oscillator)

  prove every truth: Truth, bad: Int {
    if after.size >= 3 and truth.keeps_to(oscillator) and are_right_but_for(bad, after, truth) {
      believes_someone(after) or not believes_someone(before)
    }
  } by {
    point = truth.offset(now).floor_div(billion)
    prove every index, source in after {
      if index != bad { range_has(source, point, now) }
    } by {
      right_source_tells_truth(source, now, oscillator, truth)
    }

    some_right_source_agrees(after, bad, point, now)
  }
}

spec fn range_has(source: Source, point: Int, now: Uptime) -> Bool {
  source.history is some(history)
    and history.range_at(now).low <= point <= history.range_at(now).high
}

// The right sources all share `point`, so only a majority that has the bad one can outvote any.
proof fn some_right_source_agrees(sources: [Source], bad: Int, point: i128, now: Uptime) {
  require sources.size >= 3
  require every index, source in sources {
    index == bad or (is_answering(source) and range_has(source, point, now))
  }

  claim has_majority(sources, now) and most_are_answering(sources)
  claim any source in sources { is_answering(source) and not dissents(source, sources, now) }

  counts_ranges_that_have(sources, point, now)
  counts_all_but_one(sources, bad, source => range_has(source, point, now))
  counts_all_but_one(sources, bad, source => is_answering(source))
  prove 2 * votes(ranges_at(sources, now), point) > sources.size

  // Such a majority has a right source too, which then overlaps every range.
  prove every shared: i128 {
    if 0 <= bad < sources.size
        and range_has(sources[bad], shared, now)
        and 2 * votes(ranges_at(sources, now), shared) > sources.size {
      any source in sources { is_answering(source) and not dissents(source, sources, now) }
    }
  } by {
    counts_ranges_that_have(sources, shared, now)
    counts_overlap(
      sources,
      source => range_has(source, shared, now),
      source => is_answering(source) and range_has(source, point, now),
    )
    counts_all_but_one(
      sources,
      bad,
      source => is_answering(source) and range_has(source, point, now),
    )
  }

  first = sources[if bad == 0 { 1 } else { 0 }]
  prove is_answering(first) and range_has(first, point, now)
}

proof fn counts_all_but_one(sources: [Source], bad: Int, test: fn(Source) -> Bool) {
  require every index, source in sources { index == bad or test(source) }

  claim sources.count(test) >= sources.size - 1
}

proof fn counts_ranges_that_have(sources: [Source], point: i128, now: Uptime) {
  claim votes(ranges_at(sources, now), point)
    == sources.count(source => range_has(source, point, now))
}
