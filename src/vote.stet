// Decides which sources to believe. Every source that has ever answered has a vote, since an old
// range is still true, though it widens with age.

part terms/vote, proofs/vote

import ./history { Oscillator }
import ./majority { Majority, disagrees, find_majority, majority_of, votes }
import ./range { Range }
import ./source { Source, have_sound_histories, right_source_tells_truth }
import ./truth { Truth }
import ./units { Uptime, billion }

// The ranges move and widen with time, so a vote can come due without any reply.
pub fn is_vote_due(sources: [Source], now: Uptime) -> Bool {
  claim result == not are_up_to_date(sources, now)

  majority = find_majority(ranges_at(sources, now), sources.size) else return false
  sources.any(source => {
    not source.is_barred
      and source.history is some(history)
      and majority.agrees_with(history.range_at(now)) == (source.standing is :outvoted)
  })
}

// Sets each source's standing, and returns the majority if there is one. `can_bar` says whether a
// source is barred if it loses to a majority that has no barred source in it.
pub fn hold_vote(edit sources: List<Source>, now: Uptime, can_bar: Bool) -> Majority? {
  claim is_fair_vote(old sources, sources, now, can_bar)
  claim clears_only_in_reach(old sources, sources)
  claim bars_only_by_the_unbarred(old sources, sources, now)
  claim every oscillator: Oscillator {
    if have_sound_histories(sources, oscillator) {
      spares_right_sources(old sources, sources, oscillator)
    }
  } by {
    right_sources_dont_bar_each_other(old sources, sources, now, oscillator)
  }

  claim every oscillator: Oscillator {
    if have_sound_histories(sources, oscillator) {
      withstands_one_bad_source(old sources, sources, oscillator)
    }
  } by {
    fair_vote_withstands_one_bad_source(old sources, sources, now, can_bar, oscillator)
  }

  claim are_up_to_date(sources, now)
  claim (result is not none) == has_majority(sources, now)
  claim if result is some(majority) {
    majority.allows_for_any_minority(ranges_at(sources, now), sources.size)
  }

  claim sources.size == old sources.size
  claim every index, source in sources {
    source.pending == (old sources)[index].pending
      and source.history == (old sources)[index].history
      and source.last_asked == (old sources)[index].last_asked
      and source.unanswered == (old sources)[index].unanswered
  }

  majority = find_majority(ranges_at(sources, now), sources.size) else {
    for edit source in sources {
      if source.standing is :believed { source.standing = :unconfirmed }
    }

    return none
  }

  barring = if can_bar { barring_majority(sources, majority, now) } else { none }
  had_believed = has_believed(sources)
  agreeing_replies = sources.filter_map(source => agreeing_reply(source, majority, now))
  needed = majority_of(sources.size)
  spec before = sources
  spec unbarred = ranges_unbarred_in(before, before, now)
  prove every since: Uptime {
    agreeing_replies.count(at => at > since) == count_agreeing_anew(since, before, now)
  } by {
    counts_agreeing_replies(before, before, majority, since, now)
  }

  for index, edit source in sources {
    invariant every at in 0..index {
      is_fairly_judged(
        before[at],
        sources[at],
        before,
        now,
        can_bar,
        unbarred,
        is_last_resort: false,
      )
    }

    judge(edit source, majority, agreeing_replies, needed, now, barring)
  }

  proof standings_dont_count(before, sources, now)
  spec is_last_resort = needs_last_resort(before, before, now)
  prove is_last_resort
    == (believes_someone(before) and not believes_someone(sources) and most_are_answering(sources))
  if had_believed and not has_believed(sources) {
    clear_as_last_resort(edit sources, majority, now)
  }

  prove every at in 0..sources.size {
    is_fairly_judged(before[at], sources[at], before, now, can_bar, unbarred, is_last_resort)
  }

  proof standings_dont_count(before, sources, now)
  prove needs_last_resort(before, sources, now) == is_last_resort
  proof same_unbarred_ranges(before, before, before, sources, now)
  proof agreeing_anew_is_answering(sources, now)
  majority
}

pub fn ranges_at(sources: [Source], now: Uptime) -> List<Range> {
  sources.filter_map(source => source.history?.range_at(now))
}

// Returns the majority among the sources that aren't barred, which still takes more than half of
// them all. If each agrees with the whole `majority`, there's nobody to bar, and no need to search.
fn barring_majority(sources: [Source], majority: Majority, now: Uptime) -> Majority? {
  claim every source in sources {
    if unbarred_range(source, now) is some(range) and not majority.agrees_with(range) {
      (result?.agrees_with(range) == false)
        == loses_to(source, ranges_unbarred_in(sources, sources, now), sources.size, now)
    }
  }

  ranges = sources.filter_map(source => unbarred_range(source, now))
  prove identical(ranges, ranges_unbarred_in(sources, sources, now))
  if ranges.all(range => majority.agrees_with(range)) { return none }
  find_majority(ranges, sources.size)
}

fn unbarred_range(source: Source, now: Uptime) -> Range? {
  if source.is_barred { none } else { source.history?.range_at(now) }
}

// Returns when the source last replied, if it's in reach and agrees with the majority.
fn agreeing_reply(source: Source, majority: Majority, now: Uptime) -> Uptime? {
  history = try source.history
  if not source.is_reachable() { return none }
  if majority.agrees_with(history.range_at(now)) { history.summary.at } else { none }
}

fn judge(
  edit source: Source,
  majority: Majority,
  agreeing_replies: [Uptime],
  needed: Int,
  now: Uptime,
  barring: Majority?,
) {
  history = source.history else return
  range = history.range_at(now)
  if not majority.agrees_with(range) {
    source.standing = :outvoted
    source.outvoted_at = now
    if barring?.agrees_with(range) == false { source.is_barred = true }
    return
  }

  // In a long outage, the ranges widen until even a bad source overlaps the rest. So it's only
  // cleared here by new replies, both its own and a majority's, while they're all still in reach.
  since = source.outvoted_at
  is_cleared = agreeing_reply(source, majority, now) is some(replied)
    and replied > since
    and agreeing_replies.count(at => at > since) >= needed
  if is_cleared { source.is_barred = false }
  if not source.is_barred { source.standing = :believed }
}

fn has_believed(sources: [Source]) -> Bool { sources.any(source => source.standing is :believed) }

// A bad source can get the right ones outvoted in turn, by overlapping each alone. So that this
// doesn't leave nobody believed, those that agree now needn't wait for new replies. In an outage
// they still must, since old ranges are wide enough to agree with anything.
fn clear_as_last_resort(edit sources: List<Source>, majority: Majority, now: Uptime) {
  claim sources.size == old sources.size and every index, source in sources {
    spec before = (old sources)[index]
    source
      == if most_are_answering(old sources) and agreeing_reply(before, majority, now) is not none {
        Source { ..before, is_barred: false, standing: :believed }
      } else {
        before
      }
  }

  in_reach = sources.count(source => source.history is not none and source.is_reachable())
  if in_reach < majority_of(sources.size) { return }

  for edit source in sources {
    if agreeing_reply(source, majority, now) is not none {
      source.is_barred = false
      source.standing = :believed
    }
  }
}
