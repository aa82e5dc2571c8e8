// The terms that the claims about a Steerer use.

part of steerer

// The part of the uncertainty that steering can't work off.
spec fn Accuracy.margin(self) -> Int { @uncertainty_ns - @offset_ns.abs() }

// Whether the request that was sent to `source` at `sent` may still be answered.
spec fn Steerer.awaits(self, source: Int, sent: Int) -> Bool {
  0 <= source < @sources.size
    and @sources[source].pending is some(request)
    and request.clock == sent
}

spec fn Steerer.awaits_nothing(self) -> Bool {
  every source in @sources { source.pending is none }
}

spec fn Steerer.has_opened_no_request_since(self, before: Steerer) -> Bool {
  @sources.size == before.sources.size and every index, source in @sources {
    source.pending is none or source.pending == before.sources[index].pending
  }
}

// It's none if the reading shows that the clock was disturbed.
spec fn Steerer.uptime_at(self, now: Int) -> Uptime? { @timeline.advanced_to(now)?.uptime }

// No source is being polled as a new one because the link came up.
spec fn Steerer.polls_as_usual(self) -> Bool {
  every count in @since_link_up { count is none }
}

// The replier is back on the usual polling, and every other source is polled as it was.
spec fn Steerer.has_ended_quick_polling_of(self, replier: Int, before: Steerer) -> Bool {
  @since_link_up.size == before.since_link_up.size and every index, count in @since_link_up {
    count == if index == replier { none } else { before.since_link_up[index] }
  }
}

// The shortest poll has passed, doubled for each two `requests` after the first, or the longest
// has.
spec fn is_due_as_new(source: Source, requests: Unanswered, now: Uptime, config: Config) -> Bool {
  asked = source.last_asked else return true
  now - asked >= min(config.min_poll << (max(requests - 1, 0) / 2), config.max_poll)
}

// Time may have passed, but the samples are the same, and the estimate has become no surer.
spec fn Steerer.has_no_news_since(self, before: Steerer) -> Bool {
  @estimate.is_no_surer_than(before.estimate)
    and @timeline.uptime >= before.timeline.uptime
    and @sources.size == before.sources.size
    and every index, source in @sources { source.history == before.sources[index].history }
}

// Nor have the estimate or the standings changed at all.
spec fn Steerer.has_not_voted_since(self, before: Steerer) -> Bool {
  @has_no_news_since(before)
    and identical(@estimate, before.estimate)
    and every index, source in @sources {
      source.standing == before.sources[index].standing
        and source.outvoted_at == before.sources[index].outvoted_at
        and source.is_barred == before.sources[index].is_barred
    }
}

// Nothing is known but the drift.
spec fn Steerer.has_started_again_since(self, before: Steerer) -> Bool {
  identical(@estimate, before.estimate.after_disturbance())
    and @polls_as_usual()
    and every source in @sources { source.history is none and source.standing is :unconfirmed }
}

// The clock has been read, and has either just run on, or been found to be disturbed.
spec fn Steerer.has_only_read(self, now: Int, before: Steerer) -> Bool {
  uptime = before.uptime_at(now) else return @has_started_again_since(before)
  @timeline.uptime == uptime and @has_not_voted_since(before)
}

// The same, unless a vote was due. Even that brings no news, and leaves the carried drift alone.
spec fn Steerer.has_only_read_and_voted(self, now: Int, before: Steerer) -> Bool {
  was_vote_due = @estimate.has_fix() and not are_up_to_date(before.sources, @timeline.uptime)
  @timeline.uptime == (before.uptime_at(now) else 0)
    and (was_vote_due or @has_only_read(now, before))
    and if before.uptime_at(now) is not none {
      @has_no_news_since(before)
        and @estimate.drift.carried == before.estimate.drift.carried
        and @since_link_up == before.since_link_up
    }
}

// While most of the sources are right, any new estimate is too, even if the last one wasn't.
spec fn Steerer.is_right_if_revised(self, before: Estimate) -> Bool {
  every truth: Truth {
    if truth.keeps_to(@config.oscillator) and most_are_right(@sources, truth) {
      identical(@estimate, before) or @estimate.holds(truth)
    }
  }
}

// What the clock should read when it reads `now`, if that's known.
spec fn Steerer.aim(self, now: Int) -> Int? { @estimate.aim(try @uptime_at(now)) }

spec fn Exchange.answer(self) -> Answer {
  Answer { received: @request_received, sent: @reply_sent, error: @source_error_ns }
}

// The reply answers an open request, the clock read `reply_received` at the uptime `arrived`, and
// the source told the truth.
spec fn Steerer.is_honest(self, exchange: Exchange, arrived: Uptime, truth: Truth) -> Bool {
  @awaits(exchange.source, exchange.request_sent)
    and exchange.request_sent <= exchange.reply_received
    and @timeline.advanced_to(max(exchange.reply_received, @timeline.clock)) is some(timeline)
    and timeline.could_have_read(exchange.reply_received, arrived, @config.max_speed)
    and @sources[exchange.source].pending is some(request)
    and exchange.answer().is_honest(request.uptime, arrived, truth)
}

spec fn Steerer.keeps_an_honest_source_right(self, exchange: Exchange, before: Steerer) -> Bool {
  @sources.size == before.sources.size and every truth: Truth, arrived: Uptime {
    if truth.keeps_to(@config.oscillator) and before.is_honest(exchange, arrived, truth) {
      @sources[exchange.source].is_right(truth)
        or not before.sources[exchange.source].is_right(truth)
    }
  }
}

// The reply is its source's newest sample. The first since a start, a disturbance or a restore is
// its only one, and its hour begins there.
spec fn Steerer.has_recorded(self, exchange: Exchange, before: Steerer) -> Bool {
  earlier = before.sources.get(exchange.source) else return false
  request = earlier.pending else return false
  history = @sources.get(exchange.source)?.history else return false
  sample =
    measure(request.uptime, exchange.answer(), history.summary.at, @config.oscillator.max_drift)
  history.samples.last() == sample
    and if earlier.history is some(kept) and not kept.is_restored {
      history.first_reply == kept.first_reply
    } else {
      history.samples.size == 1 and history.first_reply == history.summary.at
    }
}

// Every source but the replier has the same samples, and the same open request.
spec fn Steerer.has_left_others_alone(self, replier: Int, before: Steerer) -> Bool {
  @sources.size == before.sources.size and every index, source in @sources {
    index == replier
      or (source.history == before.sources[index].history
        and source.pending == before.sources[index].pending)
  }
}

// A vote on a barred source's reply bars nobody.
spec fn Steerer.has_voted_fairly_on(self, replier: Int, before: Steerer) -> Bool {
  source = before.sources.get(replier) else return false
  is_fair_vote(before.sources, @sources, @timeline.uptime, can_bar: not source.is_barred)
}

// How far the clock really is behind when it reads `now`, in billionths of a nanosecond.
spec fn Steerer.true_error(self, now: Int, truth: Truth) -> Int? {
  truth.time(try @uptime_at(now)) - now * billion
}

// How far behind the aim a clock was that read `reading` at the last call. It's 0 with no aim.
spec fn Steerer.was_behind(self, reading: Int) -> Int {
  (@estimate.aim(@timeline.uptime) else reading) - reading
}

// Even at the near end of the margin, a clock that read `reading` at the last call was out by more
// than the step threshold.
spec fn Steerer.was_certainly_wrong(self, reading: Int) -> Bool {
  @estimate.clock_error(Timeline { ..@timeline, clock: reading }) is some(error)
    and error.behind.abs() - error.margin > @config.step_threshold
}

// The step from `reading` to the aim fits in 64 bits, and so does the aim.
spec fn Steerer.could_step_from(self, reading: Int) -> Bool {
  @was_behind(reading).abs() <= Int.max_value()
    and Int.min_value() <= reading + @was_behind(reading) <= Int.max_value()
}

// Any step goes right to the aim. What's left is worked off over 64 s, on top of the drift.
spec fn Steerer.heads_for_the_aim(self, advice: Advice, reading: Int) -> Bool {
  behind = @was_behind(reading)
  speed = advice.drift_ppb + (behind - advice.step_ns) / 64
  (advice.step_ns == 0 or advice.step_ns == behind)
    and advice.speed_ppb == speed.clamp(-@config.max_speed, @config.max_speed)
    and advice.drift_ppb == @estimate.drift.rate
}

// The daemon is woken by the next poll, and within 64 s if the clock is being slewed.
spec fn Advice.wakes_in_time(self, reading: Int) -> Bool {
  stepped = reading + @step_ns
  stepped <= @wake_at <= @next_poll_at
    and (@speed_ppb == @drift_ppb or @wake_at - stepped <= 64 * (billion + @speed_ppb))
}

// The estimate is a revision of `before` by the sources as they now stand. It may be left as it was
// only if the replier isn't believed.
spec fn Steerer.has_taken_in(self, replier: Size, before: Estimate) -> Bool {
  if identical(@estimate, before) and @standing(replier) != :believed { return true }

  any majority: Majority {
    identical(@estimate, before.revised(@sources, majority, @timeline, @config.oscillator))
  }
}

// The aim and the drift are those of a revision of `before` by the sources as they now stand.
spec fn Steerer.has_revised(self, before: Estimate) -> Bool {
  opaque
  any majority: Majority {
    @estimate.steers_like(before.revised(@sources, majority, @timeline, @config.oscillator))
  }
}

spec fn Steerer.is_held_by(self, save: Save, now: Int) -> Bool {
  save.oscillator == @config.oscillator
    and save.timeline == @timeline.advanced_to(now)
    and identical(save.sources, @sources)
    and identical(save.estimate, @estimate)
}

// The settings apply, the clock is unadjusted, no request is open, and every source is due.
spec fn Steerer.has_just_started(self, settings: Settings, now: Int) -> Bool {
  @config.is_from(settings)
    and @polls_as_usual()
    and @timeline == Timeline { clock: now, uptime: @timeline.uptime }
    and every source in @sources { source.pending is none and source.last_asked is none }
}

// It's as after a disturbance, unless the drift is beyond the limit.
spec fn Steerer.has_only_drift_of(self, save: Save) -> Bool {
  is_allowed = save.estimate.drift.rate.abs() <= @config.oscillator.max_drift
  identical(@estimate, if is_allowed { save.estimate.after_disturbance() } else { Estimate.new(0) })
    and every source in @sources { source.history is none and source.standing is :unconfirmed }
}

// Nothing rules out keeping everything, and it's all been kept.
spec fn Steerer.has_resumed(self, save: Save, doubt: Doubt) -> Bool {
  not doubt.is_negative()
    and save.timeline is some(saved)
    and doubt.gap(saved.clock, @timeline.clock) is some(gap)
    and @config.oscillator == save.oscillator
    and @timeline.uptime == saved.uptime
    and @estimate.is_restored_from(save.estimate, gap)
    and @sources.size == save.sources.size
    and every index, source in @sources { source.is_restored_from(save.sources[index], gap) }
}
