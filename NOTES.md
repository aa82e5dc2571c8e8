# Notes

## Open questions about the spec
1. Should a kept drift remember how well it was known? Only samples say that for now, and a source loses
   its samples at a disturbance, or at its first reply after a restore. So if the good sources then
   answer for just ten minutes, a vague one that stays in reach can replace the kept drift within hours.

## Rules that must always hold
1. The clock is never stepped while a survey is recording.
2. No speed adjustment is beyond the limit that we set.
3. A source that disagrees with an overlapping majority never steers the clock. That includes its
   rate: once a source is outvoted, the clock no longer runs at a drift that was learned from it since
   the last disturbance, even if no other source can be reached.
4. A duplicate or unrequested reply changes nothing.
5. The clock is never further from the true time than the uncertainty says, however lopsided the
   delays are, and after any number of restarts. This takes an honest majority, an oscillator that's
   as good as the settings say, and a true doubt at each restore.
6. The uncertainty grows while no source can be reached, apart from what it loses as a known offset
   is worked off.
7. Nothing that arrives from the network can crash the daemon. Nor can any bytes that are given as a
   save, in the restore or in any later call.
8. With three or more sources of which just one is bad, a vote never goes from believing some source
   to believing none, while all the right ones have answered and are in reach.
9. A barred source is only cleared while it and most of the sources are in reach.
10. A restore that keeps everything clears no barred source, and never lets an outvoted one steer, by
    its time or its rate.
11. However often the daemon says that the link is up, that never gets a source asked twice within the
    shortest poll.
12. A daemon that never says that the link is up has its sources polled by the same rules as before
    there was such a call.
13. No vote bars a source on the strength of one that's barred already.

## Other rules
- A majority is more than half of the configured sources, and not of those that have answered. So a
  camp that starts up with half its sources out of reach gets no steering until more of them answer.
- A source that disagrees with any overlapping majority doesn't steer. A vague source can agree with
  two precise ones that contradict each other, and then neither of those steers, even if one is right.
- An outvoted source's vote still counts, so it can get a right source outvoted. Once it's barred
  itself, it can't get another barred.
- Only a source's time is voted on, and not its rate. README.md gives the limit that follows.
- Outside a survey, a step may go either way.
- A step is only made if the clock is certain to be wrong by more than the threshold. A smaller or
  doubtful error is slewed away over 64 s, or as fast as the limit allows.
- A slew goes on until the next call of `steer`, so a daemon that misses `wake_at` overshoots.
- If the speed limit is less than the drift, the limit wins, and the clock falls behind or runs ahead.
- Only the latest request to a source can be answered, and a step cancels every open request.
- A request is known by its clock reading alone. If the clock goes back, and a source is asked at the
  very same reading again, a late copy of the old reply passes for the new one.
- A source is asked every `min_poll_ns` at first. That doubles for each 8 samples that are kept, or
  each 2 requests in a row that go unanswered, whichever gives more, up to `max_poll_ns`. An outvoted
  source is asked every `max_poll_ns`. No source is ever given up for good.
- Once the link is said to be up, only the requests since then count toward a source's polling,
  whatever its samples or its standing. Its next accepted reply ends that, even if it answers a request
  from before the call. So does a disturbance or a restart, and a save holds nothing of it.
- That call forgets unanswered requests for polling, and not for reach. So if no replies follow it, a
  source that was in reach is out of it in about a minute, and not an hour.
- A source is out of reach from the fourth request after its last reply, whether or not the link has
  come up in between. It keeps its vote, with a range that widens, so one believed source can go on
  steering while the others are cut off.
- If every believed source is out of reach when the vote changes, the clock is left where it is,
  unless their old ranges rule its time out.
- A vote is held on each accepted reply. Once the clock has an aim, `steer` holds one too if the ranges
  have moved enough to change who's outvoted. That one never narrows the margin.
- A source is *barred* if it disagrees with an overlapping majority of sources that weren't barred
  before that vote. That still takes more than half of all the configured sources. It's *cleared*, and
  believed again, once it and a majority have replied anew and agree, while they're all still in reach.
- The only other way to be cleared is the *last resort*. If any vote outvotes the last of the believed
  sources, and would leave nobody believed, it clears every barred source that's in reach and agrees
  with every overlapping majority. That takes no new replies, but more than half of the configured
  sources must have answered and be in reach. A vote that began with nobody believed doesn't do this.
- So an outage can clear a source only until most are out of reach, which takes about an hour at the
  usual longest poll.
- A vote in `steer`, or on a barred source's reply, bars nobody new. A source that loses only those,
  or only to majorities that need a barred source, is believed again as soon as it agrees, unless a
  restore has barred it.
- A restore bars every source that was outvoted at the save, so even a right one stays outvoted until
  most sources answer again.
- While no majority overlaps, the clock follows the last estimate. If a vote then outvotes the sources
  that gave it and still leaves nobody believed, the estimate goes with them. The clock is left where
  it is, even if it's certain to be wrong, until some source is believed again.
- A source that contradicts its own earlier samples loses them, and starts again.
- A source that's wrong by less than the ranges are wide overlaps the majority, so it's believed. A
  delay that's always lopsided can't be seen either. Both are within the uncertainty.
- The learned drift is kept through outages, disturbances, restores and the lack of a majority, until
  the believed sources give a usable one that counts, by the rules below.
- A source's old replies only correct its fresh ones by as much as queues can explain. So if the fresh
  ones are as quick as any that it has given, they alone set its time. For its drift, the fresh ones
  go back to the last that's at least 20 hours older than its newest.
- A source's say in the time goes by how far out it may be by now, and is less while it has given few
  replies. Of the sources out of reach that are known no better than one in reach, only the best has
  a say.
- A source's say in the drift goes by its errors over the time between its replies, plus how far the
  drift may have wandered since. Its quickest round trip counts a quarter, and its queues and stated
  errors count in full. No reply counts as stating less than its newest does.
- It has no say in the drift while a believed source that's out of reach knows that *far better*, which
  is with under half the error. If no source in reach counts, and silent ones know the drift far better
  than those that gave it did, or nobody gave it, it comes from them.
- The times that a source gives never gain it say, and it loses some if they contradict each other. Nor
  does one reply gain it any by stating a smaller error, or a longer hold, than all its others.
- A source whose say is at least two thirds of the best one's counts as its equal.
- The drift is dropped by the vote that outvotes any source that had a part in it, however small. It
  then comes from the believed sources in reach that have a say, or else from those out of reach. If
  none gives a usable one, it's the drift that was carried over the last disturbance, or 0 if there has
  been none, until any believed source gives one. Outvoting a source that had no part in it doesn't
  drop it.
- An outvoted source may be one of the right ones, so while it's close to the majority, it can still
  make the uncertainty larger or grow faster. Once it's believed again, it can give a drift again.
- A clock reading that's earlier than the last one counts as a disturbance. If the clock is set in
  any other way without `clock_was_disturbed`, the uncertainty is wrong until most sources reply. If
  it's set by less than a round trip, the old samples still count, and that can take hours longer.
- Besides the cases in README.md, a restore keeps only the drift if the save's own reading showed a
  disturbance, or if the saved times no longer fit in their numbers, which takes centuries between the
  readings or of doubt.
- A restore that keeps everything isn't a disturbance, so the carried drift stays as it was. If the
  drift is dropped later, the saved samples can give a new one.
- After such a restore no request is open, every source is due, and polling starts over. A source is
  out of reach until its first accepted reply, which replaces its saved samples.
- If a restore has several faults, it names a bad setting first, then a negative doubt, then the bytes.
- The small daemon starts afresh on a negative doubt too, and its first save replaces the stored one.
