# Reviews

The four bugs below have since been fixed.

## 2027-01-09, of 576672e

I followed README.md's build steps in a clean clone, and ran hosts/c/daemon.c on a simulated platform
of my own. That covered 3,000 two-day camps with drawn settings, up to seven sources, a bad minority,
lopsided trips, outages, surveys and restarts; up to two weeks of a link that's up for ten minutes a
day; vague, late and dying sources; 256 sources; and saves that were cut short, changed or doubled.
While README.md's terms held, the clock never left its uncertainty. There was no crash, no step in a
survey and no speed over the limit, and no damaged save was accepted.

Unless a case says otherwise, the settings are the defaults, the clock starts right, the oscillator is
a steady 37 ppm slow, and sources 0 to 2 are right and take exactly 300 ms each way. A *poor link* adds
a random queue that averages 30 ms to each trip, and loses one exchange in five.

### Bugs

**1. A vague or barely known source pulls a right clock far out when the better ones fall silent.**

- *Input:* A survey is recording, and sources 0 to 2 are silent from hour 24. Source 3 is in camp, 1 ms
  each way. It starts right, gains 14 ppm, and states an error of 5 s, so it's honest throughout.
- *Right answer:* The clock stays within a few milliseconds, as it does with no source 3 (0.0 ms at hour
  48). README.md says that the more precise sources have more say, and a vague one next to none. At
  hour 25, the others' ranges are still over ten times narrower than source 3's.
- *What it did:* At hour 25, the drift went from 37,000 to 51,000 ppb, and the clock was slewed at the
  limit from 0 to **392 ms ahead** within a quarter of an hour. At hour 48 it was **1,628 ms ahead**,
  with an uncertainty of 3.6 s in place of 2.0 s. All four were believed, and it said that it was
  tracking. NOTES.md does let a source in reach replace the drift, but even that rate comes to just
  13 ms in a quarter of an hour, and 1.2 s in the day.
- *It also happens when every source is exactly right.* Take just sources 0 to 2, on a poor link.
  Sources 0 and 1 are silent from hour 24, and source 2 is silent until hour 25.5. In 300 runs, the
  worst error from then to hour 30 had a median of **104 ms**, and reached 285 ms. If source 2 never
  answers at all, those are 2 ms and 10 ms.

**2. README.md's build command fails, so no release can be made.**

- *Input:* In a clean clone, run `stet release steerer.stet --lib c -o out`.
- *Right answer:* It writes out/steerer.h and out/libsteerer.a, as it does at 43333d1, before the last
  ticket's work. It's the only way to build the library that README.md gives.
- *What it did:* It wrote nothing, and ended with `release: FAILED at steerer.stet:1:1
  (unrecorded-schemas)`, saying "The saved types have changed since they were recorded (`Save`)". The
  gate doesn't make a release, so it doesn't see this.

### For the owner to decide

Each of these follows a written rule or a gap that's already named, but could hurt a camp. The first
four come from the link being up for just ten minutes a day.

1. **With the generator off each night too, the drift is never learned.** Ten minutes of a poor link
   aren't enough, and no drift is measured across a restart. After two weeks it was still 0 in all 300
   runs, and the clock was 1.9 s out 14 hours after each connection, against 6 ms with no restarts. With
   15 minutes a day, the first rough drift is kept for good, since no replies are ever an hour apart.
   It was up to 25 ppm out. Should days of connections add up across restarts?
2. **After a restart, ten minutes of the link leave the uncertainty worse than none.** The link is
   lost at hour 12, the computer is off from hour 16 to 24, and the doubt is 2 s plus 50 ppm. At hour 40
   the uncertainty is 5.5 s with no connection, and **12.1 s** with one at hour 26. The first replies
   replace the saved samples, and it then grows at 237 ppm. Should what was known of the drift be kept?
3. **One bad source can still get all three outvoted for a day.** Take three sources on a poor link,
   with round trips of about 900 ms, and one of them 1 s ahead. Nobody was believed after 36 of 3,000
   daily connections, and the clock then loses 3.2 s a day. In a like run that I traced, all three had
   answered, but the last right one came into reach just too late for the last resort, and nobody was
   asked again before the link went. README.md's "fewer than 1 in 100" is for a link that was up for
   hours beforehand. Should an outvoted source be asked again within a connection?
4. **One slow first reply wastes the connection.** In case 1 of "Ask at once when the link comes up",
   let the first request to each source queue for 4 s. Its reply is accepted, so the next request is
   1,024 s later. Half an hour on, the clock is 167 ms out and the uncertainty is 1,752 ms, against 2 ms
   and 327 ms. Should the quick polling last until a reply is of some use?
5. **A power cut between a step and its save repeats the step.** In an outage, a clock that's 39 s
   behind is stepped when a survey ends, and the power fails before the save. With README.md's sample
   doubt, the next daemon steps the right clock to 39 s ahead, and gives an uncertainty of 4.5 s.
   README.md leaves this to `step_clock`, but daemon.h doesn't say so. Should the daemon see to it?
6. **The small daemon doesn't notice the clock being set back while it waits,** as for a leap second.
   It waits for the same reading, so the library never sees an earlier one, and `wait_for_event` has no
   event for it. Set back 1 s in an outage, the clock stayed 1 s out, with an uncertainty of 449 ms an
   hour later. Should the daemon pass on a disturbance, as it does a connection?

## 2027-01-09, a second review, of 6187f98

The code is the same as in the review above, so its two bugs still stand. I ran hosts/c/daemon.c on a
simulated platform of my own, and looked at what that review doesn't mention: an oscillator whose rate
changes, up to 100 days of a link that's up ten minutes a day, single wrong replies, sources that jump,
run off or die for good, a link that keeps reconnecting, and changing `max_poll_ns` or `wander_ppb` alone.

I also tried the C side, and found nothing wrong there. A year with restarts and disturbances had no
leak or memory error under Valgrind. A steerer carried on after a fork, and four threads with a steerer
each gave the same answers. Of 200,000 forged saves with a right checksum, none caused a crash, a hang or
a speed over the limit.

The cases start from the same camp as above, with a survey recording. In both bugs, the clock stays
within the uncertainty, and the advice says that it's tracking.

### Bugs

**1. When the oscillator's rate changes a little, replies from days ago hold the clock up to 300 ms
out, though every source is exactly right.**

- *Input:* From hour 24, the link is up for the first ten minutes of each day, and the daemon is told.
  From hour 168, the oscillator is 42 ppm slow. That change is half of what `wander_ppb` allows.
- *Right answer:* The clock is within 50 ms half an hour after each call. That's what case 1 of "Ask at
  once when the link comes up" asks for after the same change, and with the change at hour 24 it's
  within 3 ms. All three sources have just given the exact time, over equal trips.
- *What it did:* Half an hour after the next five calls, the clock was 135, 210, 252, 271 and **273 ms
  behind**. It was over 100 ms out after **ten connections in a row**. On a poor link, the median of 200
  runs at hour 336.5 was 258 ms, against 6 ms with no change of rate.
- *It also happens with the link up all day, after an outage.* The sources are silent from hour 24 to
  hour 96, and the oscillator is 42 ppm slow from hour 96. The clock was within 37 ms until hour 106.
  It was then steered away, to **300 ms ahead** at hours 112 to 114, and was right again at hour 115.
  With no outage, the worst error is 16 ms. With `clock_was_disturbed` at hour 96, it's 8 ms.

**2. One wrong reply from one source overrules all the right ones for hours, even if it was outvoted.**

- *Input:* Source 2's reply to its first request after hour 24 is 550 ms ahead. Every other reply, from
  it and from the others, is exactly right.
- *Right answer:* The clock stays within a few milliseconds. The sources are equally far away and state
  the same error, and all but one give the exact time. NOTES.md lets such a source be believed, but it's
  no more precise than the rest, so it shouldn't have more say than all of them together. If source 2 is
  550 ms ahead in *every* reply, the clock does stay at 0.0 ms.
- *What it did:* The clock was slewed to **276 ms ahead**, and was over 100 ms out for **9.6 hours**. With
  six right sources against the one, it was still 276 ms, and 5.4 hours. On a poor link, the median of
  200 runs was 270 ms. If an outage begins at hour 24.5, the clock stays 274 ms out for the day that I ran.
- *With the one reply 700 ms ahead,* source 2 is outvoted, and the clock doesn't move. Its next reply is
  right, and it's believed again. The clock then goes **250 ms ahead, and then 269 ms behind,** over two
  hours in which every reply is right. So a reply that disagreed with the majority does move the clock
  in the end, which is what SPEC.md's rule is there to prevent. One that's 1 s ahead does nothing here,
  but with the link up ten minutes a day, one at hour 96 left the clock 300 ms out at hour 120.5.

### For the owner to decide

Each of these follows a written rule or a gap that's already named, but could hurt a camp.

1. **A link that keeps reconnecting makes the next outage far worse.** A poor link reconnects every 30 s
   from hour 24 to hour 25, the daemon is told each time, and the link is then lost. A day later the
   uncertainty is **20.8 s**, and the clock is 61 ms out, as medians of 200 runs. With no reconnections,
   those are 1.9 s and 5 ms. The extra replies push the older ones out of the 64 that are kept. A
   `max_poll_ns` of 16 s gives 20.8 s too, and at 2 s the drift is never learned. README.md warns of
   neither. Should more replies ever leave less known?
2. **A source that's long dead gets the right ones outvoted, and is then the one believed.** Source 2
   only answers for the first minute, and source 0 is 2 s ahead from hour 72. Sources 0 and 1 are both
   outvoted, the drift goes to 0, and the clock **loses 3.2 s a day** with the link up. If source 2 has
   never answered at all, the clock stays right. With five sources, of which one is 2 s ahead and two
   right ones die at hour 24, the two right ones that still answer are outvoted by hour 48, and still
   were at hour 168. Should a dead source keep its vote for ever?
3. **A drift from an outvoted source can run the clock for a day after a disturbance.** The link is poor.
   Source 3 is in camp, and gains 50 ppm from hour 23. The link is lost at hour 24, and there's a
   disturbance at hour 24.5. Ten minutes of the link at hour 30 get source 3 outvoted, but in the run that
   I traced, the drift that it had pulled to 75,940 ppb stayed. The clock was **3.4 s ahead** by the next
   day's connection. Should a carried drift remember who gave it?
4. **Nothing tells the daemon that the oscillator has broken its limits.** If it slows by 50 ppm over two
   hours, the clock is up to 300 ms *beyond* the uncertainty, with every source right and answering.
   With 25 ppm it stayed within. README.md does make `wander_ppb` a term, but a camp may not know its
   hardware in the cold. Should the advice say when the replies rule the settings out?
