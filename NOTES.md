# Notes

There are no open questions about the spec. README.md explains the words that are used here.

## Rules that must always hold

**Steering**
1. The clock is never stepped while a survey is recording.
2. No speed adjustment is beyond the limit in the settings.

**Voting**

3. A source that disagrees with an overlapping majority never steers the clock, even after a restore
   that keeps everything. That includes its rate: once a source is outvoted, the clock no longer runs
   at a drift that was learned from it since the last disturbance, even if no other source can be
   reached.
4. With three or more sources of which just one is bad, a vote never goes from believing some source
   to believing none, while all the right ones have answered and are in reach.
5. No vote bars a source on the strength of one that's barred already.
6. A barred source is only cleared while it and most of the sources are in reach. A restore that keeps
   everything clears none.

**The uncertainty**

7. The clock is never further from the true time than the uncertainty says, however lopsided the
   delays are, and after any number of restarts. This takes an honest majority, an oscillator that's
   as good as the settings say, and a true doubt at each restore.
8. The uncertainty grows while no source can be reached, apart from what it loses as a known offset
   is worked off.

**Requests, replies and saves**

9. A duplicate or unrequested reply changes nothing.
10. However often the daemon says that the link is up, that never gets a source asked twice within the
    shortest poll.
11. Nothing that arrives from the network can crash the daemon. Nor can any bytes that are given as a
    save, in the restore or in any later call.

## Other rules

**Steering**
- A slew goes on until the next call of `steer`, so a daemon that misses `wake_at` overshoots.
- If the speed limit is less than the drift, the limit wins, and the clock falls behind or runs ahead.
- While no majority overlaps, the clock follows the last aim. If a vote then outvotes the sources that
  gave it and still leaves nobody believed, the aim goes with them. The clock is left where it is, even
  if it's certain to be wrong, until some source is believed again.

**Requests and replies**
- Only the latest request to a source can be answered, and a step cancels every open request.
- A request is known by its clock reading alone. If the clock goes back, and a source is asked at the
  very same reading again, a late copy of the old reply passes for the new one.
- A source that contradicts its own earlier samples loses them, and starts again.

**Polling and reach**
- A source is asked every `min_poll_ns` at first. That doubles for each 8 samples that are kept, or
  each 2 requests in a row that go unanswered, whichever gives more, up to `max_poll_ns`. An outvoted
  source is asked every `max_poll_ns`.
- The quick polling after the link comes up ends at a source's next accepted reply, even if that
  answers a request from before the call. A save holds nothing of it.
- That call forgets unanswered requests for polling, and not for reach. So if no replies follow it, a
  source that was in reach is out of it in about a minute. At the usual longest poll, that takes an hour.

**Voting**
- A source that has never answered still counts toward the size of a majority. So a camp that starts up
  with half its sources out of reach gets no steering until more of them answer.
- A source is outvoted if it disagrees with any overlapping majority. A vague source can agree with two
  precise ones that contradict each other, and then neither of those steers, even if one is right.
- A source that's wrong by less than the ranges are wide overlaps the majority, so it's believed. A
  delay that's always lopsided can't be seen either. Both are within the uncertainty.
- One believed source can go on steering while the others are cut off, since they keep their votes.
- A vote is held on each accepted reply. Once the clock has an aim, `steer` holds one too if the ranges
  have moved enough to change who's outvoted.
- An outvoted source may be one of the right ones, so while it's close to the majority, it can still
  make the uncertainty larger or grow faster.

**Barring and clearing**
- A source is barred if it disagrees with an overlapping majority of sources that weren't barred before
  that vote. That still takes more than half of all the configured sources. A vote in `steer`, or on a
  barred source's reply, bars nobody new.
- A source that's outvoted but not barred is believed again as soon as it agrees.
- A barred source is cleared once it and a majority have replied anew and agree, while they're all
  still in reach.
- The only other way to be cleared is the *last resort*. If any vote outvotes the last of the believed
  sources, and would leave nobody believed, it clears every barred source that's in reach and agrees
  with every overlapping majority. That takes no new replies, but more than half of the configured
  sources must have answered and be in reach. A vote that began with nobody believed doesn't do this.

**A source's say**
- A source's old replies only correct its fresh ones by as much as queues can explain. So if the fresh
  ones are as quick as any that it has given, they alone set its time. For its drift, the fresh ones
  go back to the last that's at least 20 hours older than its newest.
- Its say in the time goes by how far out it may be by now, and is less while it has given few replies.
  Of the sources out of reach that are known no better than one in reach, only the best has a say.
- Its say in the drift goes by its errors over the time between its replies, plus how far the drift may
  have wandered since. Its quickest round trip counts a quarter, and its queues and stated errors count
  in full. No reply counts as stating less than its newest does.
- It loses some say if its times contradict each other. One reply doesn't gain it any by stating a
  smaller error, or a longer hold, than all its others.
- A source whose say is at least two thirds of the best one's counts as its equal.

**The drift**
- The learned drift is kept through outages, disturbances, restores and the lack of a majority, until
  the believed sources give a usable one that counts.
- A source doesn't count while a believed one that's out of reach knows the drift *far better*, which
  is with under half the error. If no source in reach counts, and silent ones know the drift far better
  than those that gave it did, or nobody gave it, it comes from them.
- The drift is dropped by the vote that outvotes any source that had a part in it, however small, and
  by no other vote. It then comes from the believed sources in reach that count, or else from those out
  of reach, even by their saved samples. If none gives a usable one, it's the carried drift until any
  believed source does. That can be the outvoted one, once it's believed again.

**Disturbances and restores**
- A clock reading that's earlier than the last one counts as a disturbance. If the clock is set in
  any other way without `clock_was_disturbed`, the uncertainty is wrong until most sources reply. If
  it's set by less than a round trip, the old samples still count, and that can take hours longer.
- Besides the cases in README.md, a restore keeps only the drift if the save's own reading showed a
  disturbance, or if the saved times no longer fit in their numbers, which takes centuries between the
  readings or of doubt.
- A restore that keeps everything isn't a disturbance, so the carried drift stays as it was. Polling
  starts over, as if no source had any samples.
- If a restore has several faults, it names a bad setting first, then a negative doubt, then the bytes.
- The small daemon starts afresh on a negative doubt too, and its first save replaces the stored one.
