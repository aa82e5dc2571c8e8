// Decides which sources to believe. Every source that has ever answered has a vote, since an old
// range is still true, though it widens with age.

import ./majority { Majority, disagrees, find_majority, majority_of }
import ./range { Range }
import ./source { Source }
import ./units { Uptime }

// No source that's believed disagrees with an overlapping majority.
pub spec fn believes_no_dissenter(sources: [Source], now: Uptime) -> Bool {
  every source in sources {
    if source.standing is :believed and source.history is some(history) {
      not disagrees(history.range_at(now), ranges_at(sources, now), sources.size)
    }
  }
}

// Sets each source's standing, and returns the majority if there is one.
pub fn hold_vote(edit sources: List<Source>, now: Uptime) -> Majority? {
  claim believes_no_dissenter(sources, now)
  claim sources.size == old sources.size
  claim every index, source in sources {
    source.pending == (old sources)[index].pending
      and source.history == (old sources)[index].history
  }

  majority = find_majority(ranges_at(sources, now), sources.size) else {
    for edit source in sources {
      if source.standing is :believed { source.standing = :unconfirmed }
    }

    return none
  }

  agreeing_replies = sources.filter_map(source => agreeing_reply(source, majority, now))
  needed = majority_of(sources.size)
  for edit source in sources { judge(edit source, majority, agreeing_replies, needed, now) }

  majority
}

fn ranges_at(sources: [Source], now: Uptime) -> List<Range> {
  sources.filter_map(source => source.history?.range_at(now))
}

// Returns when the source last replied, if it agrees with the majority.
fn agreeing_reply(source: Source, majority: Majority, now: Uptime) -> Uptime? {
  history = try source.history
  if majority.agrees_with(history.range_at(now)) { history.summary.at } else { none }
}

fn judge(
  edit source: Source,
  majority: Majority,
  agreeing_replies: [Uptime],
  needed: Int,
  now: Uptime,
) {
  if source.history is none { return }

  replied = agreeing_reply(source, majority, now) else {
    source.standing = :outvoted
    source.outvoted_at = now
    return
  }

  // In a long outage, the ranges widen until even a bad source overlaps the rest. So it's only
  // cleared by new replies, both its own and a majority's.
  since = source.outvoted_at
  is_cleared = replied > since and agreeing_replies.count(at => at > since) >= needed
  if source.standing is not :outvoted or is_cleared { source.standing = :believed }
}
