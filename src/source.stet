// What's known of one source, and when to ask it next.

import ./doubt { Gap }
import ./history { History, Oscillator, window }
import ./sample { Sample, aged_sample_holds }
import ./settings { Config }
import ./truth { Truth }
import ./units { Uptime }

// When a request was sent. Its reply has to quote `clock`.
pub data Request { clock: Int, uptime: Uptime }

// Counting further would change nothing, since no interval can be doubled this often.
const max_unanswered = 128

pub type Unanswered = Int where 0 <= it <= max_unanswered

pub fn one_more(count: Unanswered) -> Unanswered { min(count + 1, max_unanswered) }

// The interval doubles each time that a source has given this many more samples, or has left this
// many more requests unanswered.
const samples_per_doubling = 8
const misses_per_doubling = 2

type SampleCount = Int where 0 <= it <= window

pub type Standing =
  // It hasn't answered yet, or no majority of the sources overlaps.
  | unconfirmed
  // It agrees with every overlapping majority. Only these sources steer the clock.
  | believed
  // It disagreed with an overlapping majority, and hasn't been believed since.
  | outvoted

pub data Source {
  history: History? = none,
  // The one request that may still be answered.
  pending: Request? = none,
  last_asked: Uptime? = none,
  // The requests since the last good reply, including the pending one.
  unanswered: Unanswered = 0,
  standing: Standing = :unconfirmed,
  // When it last disagreed with a majority.
  outvoted_at: Uptime = 0,
  // A barred source stays outvoted until a vote clears it. Any other is only outvoted while it
  // disagrees.
  is_barred: Bool = false,
} where not is_barred or standing is :outvoted

// What's kept of its replies holds the true offset. That includes one that has never answered.
pub spec fn Source.is_right(self, truth: Truth) -> Bool {
  if @history is some(history) { history.is_right(truth) } else { true }
}

// What a source's history says at `now` is right.
pub spec fn tells_truth(source: Source, now: Uptime, truth: Truth) -> Bool {
  source.history is some(history)
    and truth.is_between(now, history.range_at(now).low, history.range_at(now).high)
    and truth.drifts_between(history.drift.low, history.drift.high)
}

pub proof fn right_source_tells_truth(
  source: Source,
  now: Uptime,
  oscillator: Oscillator,
  truth: Truth,
) {
  require truth.keeps_to(oscillator), source.is_right(truth)
  require source.history is some(history) and history.is_sound(oscillator)

  claim tells_truth(source, now, truth)

  if source.history is some(history) {
    aged_sample_holds(history.summary, now, history.drift, truth)
  }
}

pub spec fn most_are_right(sources: [Source], truth: Truth) -> Bool {
  2 * sources.count(source => source.is_right(truth)) > sources.size
}

pub spec fn have_sound_histories(sources: [Source], oscillator: Oscillator) -> Bool {
  every source in sources {
    if source.history is some(history) { history.is_sound(oscillator) }
  }
}

pub spec fn believes_only_answerers(sources: [Source]) -> Bool {
  every source in sources {
    source.standing is not :believed or source.history is not none
  }
}

pub fn who_is_believed(sources: [Source]) -> List<Bool> {
  claim result.size == sources.size
  claim every index, source in sources { result[index] == (source.standing is :believed) }

  sources.map(source => source.standing is :believed)
}

// A poor link often loses a request or two, so this only turns false at the fourth. After a
// restore, it's false until the source replies.
pub fn Source.is_reachable(self) -> Bool { @unanswered < 4 and not @is_restored() }

fn Source.is_restored(self) -> Bool { @history is some(history) and history.is_restored }

// It has the same standing and a wider range. It's out of reach, and barred if it's outvoted.
pub spec fn Source.is_restored_from(self, saved: Source, gap: Gap) -> Bool {
  @standing == saved.standing
    and @is_barred == (saved.standing is :outvoted)
    and @pending is none
    and @last_asked is none
    and if saved.history is some(before) {
      @history is some(history) and history.is_widened_from(before, gap) and not @is_reachable()
    } else {
      @history is none
    }
}

// Returns none if its offsets no longer fit.
pub fn Source.restored(self, gap: Gap) -> Source? {
  claim if result is some(source) { source.is_restored_from(self, gap) }

  // An outvoted source is barred, or the doubt alone could widen the ranges until it agreed.
  var source = Source {
    standing: @standing,
    outvoted_at: @outvoted_at,
    is_barred: @standing is :outvoted,
  }

  if @history is some(history) { source.history = try history.restored(gap) }
  source
}

pub fn Source.ask(edit self, request: Request) {
  @pending = request
  @last_asked = request.uptime
  @unanswered = one_more(@unanswered)
}

pub fn Source.record(edit self, sample: Sample, oscillator: Oscillator) {
  @pending = none
  @unanswered = 0
  @history = match @history {
    some(history) => history.with_sample(sample, oscillator)
    none => History.new(sample, oscillator)
  }
}

// Returns how long it is until the source should be asked, which is 0 if it's due.
// `since_link_up` counts its requests since the link came up, unless it has replied since then.
pub fn Source.wait(self, now: Uptime, config: Config, since_link_up: Unanswered?) -> Uptime {
  asked = @last_asked else return 0
  interval = @poll_interval(config, since_link_up)
  interval - (now - asked).clamp(0, interval)
}

// To spare the link, a source is asked less often as it gets better known, and while it's outvoted
// or silent. The last also gives a very slow reply time to arrive before its request is replaced.
fn Source.poll_interval(self, config: Config, since_link_up: Unanswered?) -> Uptime {
  claim min(config.min_poll, config.max_poll) <= result <= config.max_poll

  // Once the link is up, it's polled as a new source is, whatever its samples or its standing.
  if since_link_up is some(unanswered) { return backed_off(0, unanswered, config) }
  if @standing is :outvoted { return config.max_poll }

  sample_count = if @is_restored() { 0 } else { @history?.samples.size else 0 }
  backed_off(sample_count, @unanswered, config)
}

fn backed_off(sample_count: SampleCount, unanswered: Unanswered, config: Config) -> Uptime {
  doublings = max(sample_count / samples_per_doubling, (unanswered - 1) / misses_per_doubling)
  Uptime(min(i128(config.min_poll) << doublings, config.max_poll))
}
