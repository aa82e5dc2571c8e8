// Decides which time sources to ask and believe, and how to steer a computer's clock. The daemon
// that calls it keeps the sockets and the clock.
//
// A time is in nanoseconds since 1970. Each `now` must be a fresh reading of the system clock.
//
// A claim with a heading in bold is a promise to the daemon. src/terms/ defines the claims' terms.

// A panic would abort the daemon.
must not panic

part src/terms/steerer, src/laws

import ./src/correction { Survey, choose_speed, choose_step, slew_time }
import ./src/doubt { Doubt }
import ./src/estimate { Estimate, clock_error_holds, margin_grows }
import ./src/majority { Majority }
import ./src/sample { Answer, Sample, measure }
import ./src/save { Kept, Refusal, Save }
import ./src/settings { BadSetting, Config, Settings }
import ./src/source {
  Request, Source, Standing, Unanswered, believes_only_answerers, have_sound_histories,
  most_are_right, one_more, who_is_believed,
}
import ./src/timeline { Timeline }
import ./src/truth { Truth }
import ./src/units { Rate, Uptime, billion, second }
import ./src/vote {
  are_up_to_date, bars_only_by_the_unbarred, clears_only_in_reach, hold_vote, is_fair_vote,
  is_vote_due, outvotes_every_dissenter, same_unbarred_ranges, spares_right_sources,
  withstands_one_bad_source,
}

// The four timestamps of an exchange with a source.
pub data Exchange {
  source: Int,
  // The `now` that `next_request` was given, as the reply quotes it.
  request_sent: Int,
  // These two are by the source's clock.
  request_received: Int,
  reply_sent: Int,
  // This is by the system clock.
  reply_received: Int,
  // How wrong the source says that its own clock may be. In NTP, that's half of the root delay plus
  // the root dispersion.
  source_error_ns: Int,
}

pub type Receipt =
  | accepted
  // It isn't the first reply to the latest request to that source.
  | unrequested
  // Its timestamps contradict each other. The request can still be answered.
  | impossible

// How far the system clock is from the true time.
pub data Accuracy {
  // The best guess at how far the clock is behind. It's negative if the clock is ahead.
  offset_ns: Int,
  // The most that the clock can be wrong by, either way. This includes the offset.
  uncertainty_ns: Int,
}

// What to do to the clock. Later answers rely on its being done at once.
pub data Advice {
  // Add this to the clock first, unless it's 0. The times below are by the clock after that.
  step_ns: Int,
  // Then run the clock this much faster than it does unadjusted, in place of the last adjustment.
  speed_ppb: Int,
  // When the next source is due to be asked.
  next_poll_at: Int,
  // When to call `next_request` and `steer` again, if no reply comes first. It's never after
  // `next_poll_at`.
  wake_at: Int,
  // The speed adjustment that would keep a right clock right, as far as that's been learned.
  drift_ppb: Int,
  // Whether any believed source is still answering.
  is_tracking: Bool,
  // This is what `accuracy` would return after the step.
  accuracy: Accuracy?,
}

// All that's known of the sources and the clock.
//
// A release's header lists the claims on `every method` as not proved. They are proved, on each
// method in turn, and a release fails if one is broken.
pub type Steerer {
  config: Config,
  timeline: Timeline,
  sources: List<Source>,
  estimate: Estimate,
  // For each source that hasn't replied since the link came up, how often it's been asked since.
  // It's kept apart from the sources, since it has no part in a vote or a save.
  since_link_up: List<Unanswered?>,
} where sources.size == config.source_count and since_link_up.size == config.source_count
  claim every method { @config == old @config }
  // **No time or drift from an outvoted source.**
  claim not @estimate.rests_on_outvoted(@sources)
  // **The aim is the believed sources'.**
  claim believes_only_answerers(@sources) and @estimate.follows_believed(@sources)
  // **No clearing in an outage.**
  claim every method { clears_only_in_reach(old @sources, @sources) }
  // **No bar on the strength of a barred source.**
  claim every method {
    bars_only_by_the_unbarred(old @sources, @sources, @timeline.uptime)
  }
  claim every method {
    spares_right_sources(old @sources, @sources, @config.oscillator)
  }
  // **One bad source can't leave nobody believed.**
  claim every method {
    withstands_one_bad_source(old @sources, @sources, @config.oscillator)
  }
  // **A kept drift isn't traded for a rough one.**
  claim every method {
    if (old @estimate.drift).has_to_be_kept(@sources) {
      @estimate.drift.rate == old @estimate.drift.rate and @estimate.drift.is_protected
    }
  }
  // The proofs about the uncertainty and the polls rely on these.
  claim @estimate.was_made_by(@timeline.uptime) and @timeline.speed <= @config.max_speed
  claim have_sound_histories(@sources, @config.oscillator)
  claim @config.min_poll <= @config.max_poll
  // Nothing but a reply makes the estimate surer, and nothing but a vote changes the drift.
  claim every pub method except [report] {
    @has_no_news_since(old self) or @has_started_again_since(old self)
  }
  claim every pub method except [report, steer] { @estimate.drift.rate == old @estimate.drift.rate }
  // **One reply to each request.** Nothing but `next_request` opens one.
  claim every method except [next_request] {
    every source: Int, sent: Int {
      if @awaits(source, sent) { (old self).awaits(source, sent) }
    }
  }
  // Nor does anything else change when a source was last asked, short of starting again.
  claim every pub method except [next_request] {
    @has_started_again_since(old self)
      or every index, source in @sources { source.last_asked == (old @sources)[index].last_asked }
  }
  // **No clean slate unless the link is said to be up.**
  claim every method except [link_came_up] {
    if (old self).polls_as_usual() { @polls_as_usual() }
  }

export fn Steerer.new(settings: Settings, now: Int) -> Steerer fails BadSetting {
  claim succeeds == settings.are_in_range()
  claim if succeeds { result.config.is_from(settings) and result.polls_as_usual() }
  claim if succeeds {
    result.estimate.drift.rate == 0 and result.estimate.drift.carried == 0
  }

  claim if succeeds { result.awaits_nothing() }

  Steerer.blank(settings.checked(), Timeline { clock: now }, Estimate.new(0))
}

// No source has been asked or heard from, and the link hasn't been said to be up.
fn Steerer.blank(config: Config, timeline: Timeline, take estimate: Estimate) -> Steerer {
  proved require config.min_poll <= config.max_poll and timeline.speed <= config.max_speed
  proved require estimate.was_made_by(timeline.uptime)

  Steerer {
    config,
    timeline,
    sources: List.filled(config.source_count, Source {}),
    estimate,
    since_link_up: List.filled(config.source_count, none),
  }
}

// Returns a source that's due to be asked, if there is one. Send it a request that carries `now`,
// and call this again for the next.
export fn Steerer.next_request(edit self, now: Int) -> Int? {
  claim @has_only_read(now, old self)
  claim if result is some(source) {
    @awaits(source, now) and @sources[source].pending?.uptime == @timeline.uptime
  }

  claim @timeline.clock == now and @timeline.speed == old @timeline.speed
  claim every index, source in @sources {
    result == index or source.pending is none or source.pending == (old @sources)[index].pending
  }

  claim every source: Int, sent: Int {
    if @awaits(source, sent) {
      (old self).awaits(source, sent) or (result == source and sent == now)
    }
  }

  // No source is given up, and none is pestered.
  claim if result is none {
    every source in @sources {
      source.last_asked is some(asked) and @timeline.uptime - asked < @config.max_poll
    }
  }

  claim if result is some(index)
      and (old self).uptime_at(now) is some(uptime)
      and (old @sources)[index].last_asked is some(asked) {
    uptime - asked >= @config.min_poll
  }

  claim every index, source in @sources {
    spec before = if (old self).uptime_at(now) is none {
      none
    } else {
      (old @sources)[index].last_asked
    }

    source.last_asked == if result == index { some(@timeline.uptime) } else { before }
  }

  // **Once the link is up,** a source is polled as a new one is, whatever its standing.
  claim if (old self).uptime_at(now) is some(uptime) {
    every index, count in old @since_link_up {
      if count is some(requests) {
        spec is_due = is_due_as_new((old @sources)[index], requests, uptime, @config)
        if result == index {
          is_due and @since_link_up[index] == min(requests + 1, 128)
        } else {
          (result is not none or not is_due) and @since_link_up[index] == requests
        }
      }
    }
  }

  @advance_to(now)
  index = try @first_due()
  @sources[index].ask(Request { clock: now, uptime: @timeline.uptime })
  @since_link_up[index] = @since_link_up[index].map(one_more)
  index
}

fn Steerer.first_due(self) -> Size? {
  for index in 0..@sources.size {
    if @wait_for(index) == 0 { return index }
  }

  none
}

fn Steerer.wait_for(self, source: Size) -> Uptime {
  require source < @sources.size

  @sources[source].wait(@timeline.uptime, @config, @since_link_up[source])
}

// Call this when the link comes up, and then call `next_request` and `steer`. Each source is due as
// soon as the shortest poll allows, and is polled as a new one is until its next accepted reply.
export fn Steerer.link_came_up(edit self) {
  claim every count in @since_link_up { count == 0 }

  // **Only the polling changes.** No source is put back in reach, where its old range could help to
  // clear a barred one. Nor is it forgotten when one was last asked, so none is pestered.
  claim identical(self, Steerer { ..old self, since_link_up: @since_link_up })

  @since_link_up = List.filled(@config.source_count, some(0))
}

// Takes in a reply, whose fields may hold anything. Unless it's accepted, nothing changes.
export fn Steerer.report(edit self, exchange: Exchange) -> Receipt {
  // **One reply to each request.**
  claim (result is :unrequested) == not (old self).awaits(exchange.source, exchange.request_sent)
  claim if result is not :accepted { identical(self, old self) }
  claim if result is :accepted { @sources[exchange.source].pending is none }

  // **An honest reply is accepted.**
  claim every truth: Truth, arrived: Uptime {
    if truth.keeps_to(@config.oscillator) and (old self).is_honest(exchange, arrived, truth) {
      result is :accepted
    }
  }

  // **An accepted reply becomes a sample,** and ends the quick polling of just its source.
  claim if result is :accepted { @has_recorded(exchange, old self) }
  claim if result is :accepted { @has_ended_quick_polling_of(exchange.source, old self) }

  // **Majority.** A source that disagrees with one is outvoted, and one that agrees is believed.
  claim if result is :accepted { outvotes_every_dissenter(@sources, @timeline.uptime) }
  claim if result is :accepted { @has_voted_fairly_on(exchange.source, old self) }

  // **The aim is the believed sources'.** A new estimate comes from them as they now stand, and a
  // reply from one of them always gives one.
  claim if result is :accepted { @has_taken_in(exchange.source, old @estimate) }

  // **No drift from an outvoted source.** A reply can't pass a drift off as the carried one.
  claim @estimate.drift.carried == old @estimate.drift.carried

  // The rest are steps toward the laws in src/laws.stet.
  claim @has_left_others_alone(exchange.source, old self)
  claim @keeps_an_honest_source_right(exchange, old self)
  claim @is_right_if_revised(old @estimate)
  claim if result is :accepted {
    @timeline == (old @timeline).advanced_to(max(exchange.reply_received, old @timeline.clock))
  }

  request = @request_answered_by(exchange) else return :unrequested
  if exchange.reply_received < exchange.request_sent { return :impossible }

  // A reply may have waited in its socket while other calls were made.
  timeline =
    @timeline.advanced_to(max(exchange.reply_received, @timeline.clock)) else return :impossible
  received =
    timeline.latest_uptime_at(exchange.reply_received, @config.max_speed) else return :impossible
  answer = Answer {
    received: exchange.request_received,
    sent: exchange.reply_sent,
    error: exchange.source_error_ns,
  }

  sample =
    measure(request.uptime, answer, received, @config.oscillator.max_drift) else return :impossible

  @timeline = timeline
  @take_in(exchange.source, sample)
  :accepted
}

// A reply from a source that isn't believed is only news if it changes who is, or outvotes a source
// that had a part in the estimate. That source may have stopped being believed when a majority
// broke up.
fn Steerer.take_in(edit self, replier: Size, sample: Sample) {
  require replier < @sources.size

  @sources[replier].record(sample, @config.oscillator)
  @since_link_up[replier] = none
  were_believed = who_is_believed(@sources)

  // In an outage, a bad source could otherwise bar the good ones in turn, by overlapping each
  // alone.
  can_bar = not @sources[replier].is_barred
  spec voters = @sources
  outcome = hold_vote(edit @sources, @timeline.uptime, can_bar)
  proof same_unbarred_ranges(voters, @sources, old @sources, @sources, @timeline.uptime)
  majority = outcome else return
  are_believed = who_is_believed(@sources)
  if are_believed[replier]
      or are_believed != were_believed
      or @estimate.rests_on_outvoted(@sources) {
    @estimate = @estimate.revised(@sources, majority, @timeline, @config.oscillator)
  }
}

// Says what to do to the clock. Call it at the start, after each accepted reply, when it's time to
// wake, and when a survey ends. It can be called more often than that. It may outvote a source
// whose range has drifted clear of the majority's, and so change what `standing` and `accuracy`
// say.
export fn Steerer.steer(edit self, now: Int, survey: Survey) -> Advice {
  // **No step in a survey.**
  claim if survey is :recording { result.step_ns == 0 }

  // **Speed limit.**
  claim -@config.max_speed <= result.speed_ppb <= @config.max_speed

  // **Majority.** A source that disagrees with one by now is outvoted, so it has no part in this.
  claim if @estimate.has_fix() { are_up_to_date(@sources, @timeline.uptime) }

  // **The clock goes to the aim, and nowhere else.**
  claim @heads_for_the_aim(result, now)

  // **A step takes certainty.** Outside a survey, that's all that it takes.
  claim if result.step_ns != 0 { @was_certainly_wrong(now) }
  claim if survey is :idle and @could_step_from(now) {
    (result.step_ns != 0) == @was_certainly_wrong(now)
  }

  // **A slew is ended in time.**
  claim result.wakes_in_time(now)

  // **No reply is timed across a step.**
  claim if result.step_ns != 0 { @awaits_nothing() }

  // **Later answers suppose that the clock was given this advice.**
  claim @timeline.clock == now + result.step_ns and @timeline.speed == result.speed_ppb
  claim result.accuracy == @accuracy(now + result.step_ns)

  // The rest are steps toward the laws in src/laws.stet.
  claim @has_only_read_and_voted(now, old self)
  claim @has_opened_no_request_since(old self)
  claim @is_right_if_revised(old @estimate)

  @advance_to(now)
  @vote_if_due()
  spec voters = @sources
  prove @is_right_if_revised(old @estimate)

  var step = 0, behind: i128 = 0
  if @estimate.clock_error(@timeline) is some(error) {
    step = choose_step(error, now, survey, @config.step_threshold)
    behind = error.behind - step
  }

  if step != 0 { @step_to(now + step) }

  // A step leaves the samples alone. Without this, the proof takes a long search.
  prove every truth: Truth {
    @sources.count(source => source.is_right(truth))
      == voters.count(source => source.is_right(truth))
  }

  @timeline.speed = choose_speed(behind, @estimate.drift.rate, @config.max_speed)

  // A slew has to be ended, or it would overshoot.
  poll_wait = @time_to_next_poll()
  wake_wait = if @timeline.speed == @estimate.drift.rate {
    poll_wait
  } else {
    min(poll_wait, slew_time)
  }

  proof a_slew_time_on_the_clock(@timeline, wake_wait)

  // A shorter wait ends no later. Without this, the proof takes a long search.
  prove @timeline.clock_after(wake_wait) <= @timeline.clock_after(poll_wait)

  Advice {
    step_ns: step,
    speed_ppb: @timeline.speed,
    next_poll_at: @timeline.clock_after(poll_wait),
    wake_at: @timeline.clock_after(wake_wait),
    drift_ppb: @estimate.drift.rate,
    is_tracking: @sources.any(source => source.standing is :believed and source.is_reachable()),
    accuracy: @accuracy(@timeline.clock),
  }
}

// In an outage, a source's range can drift clear of the majority's with no reply to call a vote.
// Such a vote has no news to go on, so it bars nobody.
fn Steerer.vote_if_due(edit self) {
  claim if @estimate.has_fix() { are_up_to_date(@sources, @timeline.uptime) }
  claim @has_no_news_since(old self)
  claim identical(self, old self) or @has_revised(old @estimate)
  claim identical(self, old self)
    or is_fair_vote(old @sources, @sources, @timeline.uptime, can_bar: false)
  claim @is_right_if_revised(old @estimate)

  if not @estimate.has_fix() or not is_vote_due(@sources, @timeline.uptime) { return }

  majority = hold_vote(edit @sources, @timeline.uptime, can_bar: false)
    else panic("a due vote has a majority")
  var estimate = @estimate.revised(@sources, majority, @timeline, @config.oscillator)
  estimate.keep_margins_of(@estimate)
  @estimate = estimate
}

// A reply that's on its way might be stamped before the step or after it, so it can't be used.
fn Steerer.step_to(edit self, clock: Int) {
  claim @awaits_nothing()

  @timeline.clock = clock
  for edit source in @sources { source.pending = none }
}

fn Steerer.time_to_next_poll(self) -> Uptime {
  List.filled_by(@sources.size, source => @wait_for(source)).min() else panic("there's a source")
}

// Returns none if no majority has agreed since the start or the last disturbance, or if the
// uncertainty is too large to state, at over 292 years.
export fn Steerer.accuracy(self, now: Int) -> Accuracy? {
  claim if result is some(accuracy) { @aim(now) == now + accuracy.offset_ns }
  claim if result is some(accuracy) and @timeline.advanced_to(now) is some(timeline) {
    @estimate.clock_error(timeline)?.margin == accuracy.margin()
  }

  claim (result is not none)
    == (@timeline.advanced_to(now) is some(timeline)
      and @estimate.clock_error(timeline) is some(error)
      and error.behind.abs() + error.margin <= Int.max_value())

  // **Within the uncertainty.**
  claim every truth: Truth {
    if truth.keeps_to(@config.oscillator) and @estimate.holds(truth) and result is some(accuracy) {
      @true_error(now, truth) is some(wrong_by)
        and wrong_by.abs() <= accuracy.uncertainty_ns * billion
    }
  } by {
    if @timeline.advanced_to(now) is some(timeline) {
      clock_error_holds(@estimate, timeline, truth)
    }
  }

  error = try @estimate.clock_error(try @timeline.advanced_to(now))
  Accuracy {
    offset_ns: try Int.of(error.behind),
    uncertainty_ns: try Int.of(error.behind.abs() + error.margin),
  }
}

// Says whether a source is believed. Returns none if there's no such source.
export fn Steerer.standing(self, source: Int) -> Standing? { @sources.get(source)?.standing }

fn Steerer.request_answered_by(self, exchange: Exchange) -> Request? {
  request = try @sources.get(exchange.source)?.pending
  if request.clock == exchange.request_sent { request } else { none }
}

// Call this if something else has set the clock, or the computer has been asleep. It forgets every
// measurement but the drift, and asks the sources again. So does any `now` that's earlier than the
// last reading.
export fn Steerer.clock_was_disturbed(edit self, now: Int) {
  claim @has_started_again_since(old self)
  claim @timeline.clock == now and @timeline.speed == old @timeline.speed
  claim @awaits_nothing()

  timeline = Timeline { clock: now, speed: @timeline.speed }
  self = Steerer.blank(@config, timeline, @estimate.after_disturbance())

  // No two sources are answering now. Without this, the proof takes a long search.
  prove @sources.size < 2 or (@sources[0].history is none and @sources[1].history is none)
}

fn Steerer.advance_to(edit self, now: Int) {
  match @timeline.advanced_to(now) {
    some(timeline) => @timeline = timeline
    none => @clock_was_disturbed(now)
  }
}

// Returns bytes for the daemon to store, and to give to `restore` when it next starts.
export fn Steerer.save(self, now: Int) -> List<u8> {
  claim Save.from_bytes(result) is some(save) and @is_held_by(save, now)

  Save.new(@config.oscillator, @timeline.advanced_to(now), @sources, @estimate).to_bytes()
}

pub data Restored { steerer: Steerer, kept: Kept }

// Carries on from the bytes of a save, which may hold anything. Each source must have the number
// that it had then. As after `new`, the clock has to run unadjusted until the first advice.
export fn Steerer.restore(settings: Settings, stored: [u8], now: Int, doubt: Doubt) -> Restored
    fails Refusal {
  claim succeeds
    == (settings.are_in_range() and not doubt.is_negative() and Save.from_bytes(stored) is not none)
  claim if succeeds { result.steerer.has_just_started(settings, now) }
  claim if succeeds {
    Save.from_bytes(stored) is some(save) and match result.kept {
      :everything => result.steerer.has_resumed(save, doubt)
      :only_drift => result.steerer.has_only_drift_of(save)
    }
  }

  config = settings.checked() catch bad { fail :bad_setting(bad) }
  if doubt.is_negative() { fail :negative_doubt }
  save = Save.from_bytes(stored) else fail :not_a_save
  if Steerer.resuming(config, save, now, doubt) is some(steerer) {
    return Restored { steerer, kept: :everything }
  }

  saved_drift = save.estimate.drift.rate
  drift = if saved_drift.abs() <= config.oscillator.max_drift { saved_drift } else { 0 }
  steerer = Steerer.blank(config, Timeline { clock: now }, Estimate.new(drift))
  Restored { steerer, kept: :only_drift }
}

// Returns none unless everything in the save can be kept.
fn Steerer.resuming(config: Config, save: Save, now: Int, doubt: Doubt) -> Steerer? {
  proved require not doubt.is_negative() and config.min_poll <= config.max_poll

  if save.sources.size != config.source_count or save.oscillator != config.oscillator {
    return none
  }

  saved = try save.timeline
  gap = try doubt.gap(saved.clock, now)
  var sources = List<Source>()
  for index, source in save.sources {
    invariant sources.size == index
      and every at in 0..index { sources[at].is_restored_from(save.sources[at], gap) }

    sources.push(try source.restored(gap))
  }

  timeline = Timeline { clock: now, uptime: saved.uptime }
  Steerer { ..Steerer.blank(config, timeline, try save.estimate.restored(gap)), sources }
}
