// Decides which sources to believe. Every source that has ever answered has a vote, since an old
// range is still true, though it widens with age.

part terms/vote, proofs/vote

import ./history { Oscillator }
import ./majority { Majority, disagrees, find_majority, majority_of, votes }
import ./range { Range }
import ./source { Source, have_sound_histories, right_source_tells_truth }
import ./truth { Truth }
import ./units { Uptime, billion }

// The ranges move and widen with time, so a vote can come due without any reply.
pub fn is_vote_due(sources: [Source], now: Uptime) -> Bool {
  claim result == not are_up_to_date(sources, now)

  majority = find_majority(ranges_at(sources, now), sources.size) else return false
  sources.any(source => {
    not source.is_barred
      and source.history is some(history)
      and majority.agrees_with(history.range_at(now)) == (source.standing is :outvoted)
  })
}

// Sets each source's standing, and returns the majority if there is one. `can_bar` says whether a
// source is barred if it loses to a majority that has no barred source in it.
pub fn hold_vote(edit sources: List<Source>, now: Uptime, can_bar: Bool) -> Majority? {
  claim is_fair_vote(old sources, sources, now, can_bar)
  claim clears_only_in_reach(old sources, sources)
  claim bars_only_by_the_unbarred(old sources, sources, now)
  claim every oscillator: Oscillator {
    if have_sound_histories(sources, oscillator) {
      spares_right_sources(old sources, sources, oscillator)
    }
  } by {
    right_sources_dont_bar_each_other(old sources, sources, now, oscillator)
  }

  claim every oscillator: Oscillator {
    if have_sound_histories(sources, oscillator) {
      withstands_one_bad_source(old sources, sources, oscillator)
    }
  } by {
    fair_vote_withstands_one_bad_source(old sources, sources, now, can_bar, oscillator)
  }

  claim are_up_to_date(sources, now)
  claim (result is not none) == has_majority(sources, now)
  claim if result is some(majority) {
    majority.allows_for_any_minority(ranges_at(sources, now), sources.size)
  }

  claim only_standings_differ(old sources, sources)

  majority = find_majority(ranges_at(sources, now), sources.size) else {
    believe_nobody(edit sources)
    return none
  }

  had_believed = has_believed(sources)
  judge_each(edit sources, majority, now, can_bar)
  spec judged = sources
  if had_believed and not has_believed(sources) {
    clear_as_last_resort(edit sources, majority, now)
  }

  proof the_steps_make_a_fair_vote(old sources, judged, sources, majority, now, can_bar)
  majority
}

pub fn ranges_at(sources: [Source], now: Uptime) -> List<Range> {
  sources.filter_map(source => source.history?.range_at(now))
}

fn believe_nobody(edit sources: List<Source>) {
  for edit source in sources {
    if source.standing is :believed { source.standing = :unconfirmed }
  }
}

// What each source is judged by. It's all counted before any standing changes.
data Tally {
  now: Uptime,
  majority: Majority,
  // A source that disagrees with this one too is barred.
  barring: Majority?,
  // When each source that's in reach and agrees last replied.
  agreeing_replies: List<Uptime>,
  // How many sources make a majority.
  needed: Int,
}

fn judge_each(edit sources: List<Source>, majority: Majority, now: Uptime, can_bar: Bool) {
  proved require settles_every_source(majority, sources, now)

  claim only_standings_differ(old sources, sources)
  claim are_judged_up_to(sources.size, old sources, sources, now, can_bar)

  tally = Tally {
    now,
    majority,
    barring: if can_bar { barring_majority(sources, majority, now) } else { none },
    agreeing_replies: sources.filter_map(source => agreeing_reply(source, majority, now)),
    needed: majority_of(sources.size),
  }

  prove every since: Uptime {
    tally.agreeing_replies.count(at => at > since) == count_agreeing_anew(since, sources, now)
  } by {
    counts_agreeing_replies(sources, sources, majority, since, now)
  }

  for index, edit source in sources {
    invariant are_judged_up_to(index, old sources, sources, now, can_bar)

    tally.judge(edit source)
  }
}

fn Tally.judge(self, edit source: Source) {
  history = source.history else return
  range = history.range_at(@now)
  if not @majority.agrees_with(range) {
    source.standing = :outvoted
    source.outvoted_at = @now
    if @barring?.agrees_with(range) == false { source.is_barred = true }
    return
  }

  // In a long outage, the ranges widen until even a bad source overlaps the rest. So it's only
  // cleared here by new replies, both its own and a majority's, while they're all still in reach.
  since = source.outvoted_at
  is_cleared = agreeing_reply(source, @majority, @now) is some(replied)
    and replied > since
    and @agreeing_replies.count(at => at > since) >= @needed
  if is_cleared { source.is_barred = false }
  if not source.is_barred { source.standing = :believed }
}

// Returns the majority among the sources that aren't barred, which still takes more than half of
// them all. If each agrees with the whole `majority`, there's nobody to bar, and no need to search.
fn barring_majority(sources: [Source], majority: Majority, now: Uptime) -> Majority? {
  claim every source in sources {
    if unbarred_range(source, now) is some(range) and not majority.agrees_with(range) {
      (result?.agrees_with(range) == false)
        == loses_to(source, ranges_unbarred_in(sources, sources, now), sources.size, now)
    }
  }

  ranges = sources.filter_map(source => unbarred_range(source, now))
  prove identical(ranges, ranges_unbarred_in(sources, sources, now))
  if ranges.all(range => majority.agrees_with(range)) { return none }
  find_majority(ranges, sources.size)
}

fn unbarred_range(source: Source, now: Uptime) -> Range? {
  if source.is_barred { none } else { source.history?.range_at(now) }
}

// Returns when the source last replied, if it's in reach and agrees with the majority.
fn agreeing_reply(source: Source, majority: Majority, now: Uptime) -> Uptime? {
  history = try source.history
  if not source.is_reachable() { return none }
  if majority.agrees_with(history.range_at(now)) { history.summary.at } else { none }
}

fn has_believed(sources: [Source]) -> Bool { sources.any(source => source.standing is :believed) }

// A bad source can get the right ones outvoted in turn, by overlapping each alone. So that this
// doesn't leave nobody believed, those that agree now needn't wait for new replies. In an outage
// they still must, since old ranges are wide enough to agree with anything.
fn clear_as_last_resort(edit sources: List<Source>, majority: Majority, now: Uptime) {
  claim has_tried_last_resort(old sources, sources, majority, now)

  in_reach = sources.count(source => source.history is not none and source.is_reachable())
  if in_reach < majority_of(sources.size) { return }

  for edit source in sources {
    if agreeing_reply(source, majority, now) is not none {
      source.is_barred = false
      source.standing = :believed
    }
  }
}
