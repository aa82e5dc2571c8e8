# Notes

## Open questions about the spec
- **A majority of what?** Here it's more than half of all the configured sources, and not of those
  that have answered, since otherwise a bad source that answers first would set the clock. So a camp
  that starts up with half its sources out of reach gets no steering until more of them answer.
- **What if two majorities overlap only in part?** A vague source can agree with two precise ones
  that contradict each other. Each of those two then disagrees with an overlapping majority, so
  neither steers, even though one of them may be right.
- **May the clock be stepped when no survey is recording?** Here it may, in either direction.

## Rules that must always hold
1. The clock is never stepped while a survey is recording.
2. No speed adjustment is beyond the limit that we set.
3. A source that disagrees with an overlapping majority never steers the clock.
4. A duplicate or unrequested reply changes nothing.
5. The clock is never further from the true time than the uncertainty says, however lopsided the
   delays are. This takes an honest majority, and an oscillator that's as good as the settings say.
6. The uncertainty grows while no source can be reached, apart from what it loses as a known offset
   is worked off.
7. Nothing that arrives from the network can crash the daemon.
