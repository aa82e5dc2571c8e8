// The terms that the claims about a Steerer use.

part of steerer

// The part of the uncertainty that steering can't work off.
spec fn Accuracy.margin(self) -> Int { @uncertainty_ns - @offset_ns.abs() }

// Whether the request that was sent to `source` at `sent` may still be answered.
spec fn Steerer.awaits(self, source: Int, sent: Int) -> Bool {
  0 <= source < @sources.size
    and @sources[source].pending is some(request)
    and request.clock == sent
}

// It's none if the reading shows that the clock was disturbed.
spec fn Steerer.uptime_at(self, now: Int) -> Uptime? { @timeline.advanced_to(now)?.uptime }

// No source is being polled as a new one because the link came up.
spec fn Steerer.polls_as_usual(self) -> Bool {
  every count in @since_link_up { count is none }
}

// The shortest poll has passed, doubled for each two `requests` after the first, or the longest
// has.
spec fn is_due_as_new(source: Source, requests: Unanswered, now: Uptime, config: Config) -> Bool {
  asked = source.last_asked else return true
  now - asked >= min(config.min_poll << (max(requests - 1, 0) / 2), config.max_poll)
}

// Time may have passed, but the samples are the same, and the estimate has become no surer.
spec fn Steerer.has_no_news_since(self, before: Steerer) -> Bool {
  @estimate.is_no_surer_than(before.estimate)
    and @timeline.uptime >= before.timeline.uptime
    and @sources.size == before.sources.size
    and every index, source in @sources { source.history == before.sources[index].history }
}

// Nor have the estimate or the standings changed at all.
spec fn Steerer.has_not_voted_since(self, before: Steerer) -> Bool {
  @has_no_news_since(before)
    and identical(@estimate, before.estimate)
    and every index, source in @sources {
      source.standing == before.sources[index].standing
        and source.outvoted_at == before.sources[index].outvoted_at
        and source.is_barred == before.sources[index].is_barred
    }
}

// Nothing is known but the drift.
spec fn Steerer.has_started_again_since(self, before: Steerer) -> Bool {
  identical(@estimate, before.estimate.after_disturbance())
    and @polls_as_usual()
    and every source in @sources { source.history is none and source.standing is :unconfirmed }
}

// The clock has been read, and has either just run on, or been found to be disturbed.
spec fn Steerer.has_only_read(self, now: Int, before: Steerer) -> Bool {
  uptime = before.uptime_at(now) else return @has_started_again_since(before)
  @timeline.uptime == uptime and @has_not_voted_since(before)
}

// What the clock should read when it reads `now`, if that's known.
spec fn Steerer.aim(self, now: Int) -> Int? { @estimate.aim(try @uptime_at(now)) }

spec fn Exchange.answer(self) -> Answer {
  Answer { received: @request_received, sent: @reply_sent, error: @source_error_ns }
}

// The reply answers an open request, the clock read `reply_received` at the uptime `arrived`, and
// the source told the truth.
spec fn Steerer.is_honest(self, exchange: Exchange, arrived: Uptime, truth: Truth) -> Bool {
  @awaits(exchange.source, exchange.request_sent)
    and exchange.request_sent <= exchange.reply_received
    and @timeline.advanced_to(max(exchange.reply_received, @timeline.clock)) is some(timeline)
    and timeline.could_have_read(exchange.reply_received, arrived, @config.max_speed)
    and @sources[exchange.source].pending is some(request)
    and exchange.answer().is_honest(request.uptime, arrived, truth)
}

// How far the clock really is behind when it reads `now`, in billionths of a nanosecond.
spec fn Steerer.true_error(self, now: Int, truth: Truth) -> Int? {
  truth.time(try @uptime_at(now)) - now * billion
}

// How far behind the aim a clock was that read `reading` at the last call. It's 0 with no aim.
spec fn Steerer.was_behind(self, reading: Int) -> Int {
  (@estimate.aim(@timeline.uptime) else reading) - reading
}

// Even at the near end of the margin, a clock that read `reading` at the last call was out by more
// than the step threshold.
spec fn Steerer.was_certainly_wrong(self, reading: Int) -> Bool {
  @estimate.clock_error(Timeline { ..@timeline, clock: reading }) is some(error)
    and error.behind.abs() - error.margin > @config.step_threshold
}

// The estimate is a revision of `before` by the sources as they now stand. It may be left as it was
// only if the replier isn't believed.
spec fn Steerer.has_taken_in(self, replier: Size, before: Estimate) -> Bool {
  if identical(@estimate, before) and @standing(replier) != :believed { return true }

  any majority: Majority {
    identical(@estimate, before.revised(@sources, majority, @timeline, @config.oscillator))
  }
}

// The aim and the drift are those of a revision of `before` by the sources as they now stand.
spec fn Steerer.has_revised(self, before: Estimate) -> Bool {
  opaque
  any majority: Majority {
    @estimate.steers_like(before.revised(@sources, majority, @timeline, @config.oscillator))
  }
}

spec fn Steerer.is_held_by(self, save: Save, now: Int) -> Bool {
  save.oscillator == @config.oscillator
    and save.timeline == @timeline.advanced_to(now)
    and identical(save.sources, @sources)
    and identical(save.estimate, @estimate)
}

// The settings apply, the clock is unadjusted, no request is open, and every source is due.
spec fn Steerer.has_just_started(self, settings: Settings, now: Int) -> Bool {
  @config.is_from(settings)
    and @polls_as_usual()
    and @timeline == Timeline { clock: now, uptime: @timeline.uptime }
    and every source in @sources { source.pending is none and source.last_asked is none }
}

// It's as after a disturbance, unless the drift is beyond the limit.
spec fn Steerer.has_only_drift_of(self, save: Save) -> Bool {
  is_allowed = save.estimate.drift.rate.abs() <= @config.oscillator.max_drift
  identical(@estimate, if is_allowed { save.estimate.after_disturbance() } else { Estimate.new(0) })
    and every source in @sources { source.history is none and source.standing is :unconfirmed }
}

// Nothing rules out keeping everything, and it's all been kept.
spec fn Steerer.has_resumed(self, save: Save, doubt: Doubt) -> Bool {
  not doubt.is_negative()
    and save.timeline is some(saved)
    and doubt.gap(saved.clock, @timeline.clock) is some(gap)
    and @config.oscillator == save.oscillator
    and @timeline.uptime == saved.uptime
    and @estimate.is_restored_from(save.estimate, gap)
    and @sources.size == save.sources.size
    and every index, source in @sources { source.is_restored_from(save.sources[index], gap) }
}
