// Decides how much say a source has, by how well it's known at the moment. That goes by when it
// replied and how precisely. The times that it gave can cost it say, but never gain it any, or one
// wrong reply could overrule the right sources.

import ./history { History, Oscillator }
import ./sample { Sample }
import ./units { Uptime, billion }

// A reply, without the time that it gave. If it's honest, its middle is out by no more than its
// error, which comes from the trips and from what the source stated.
pub data Reply { seconds_ago: F64, trip_error: F64, stated_error: F64 }

pub fn Reply.error(self) -> F64 { @trip_error + @stated_error }

// How well a source is known at some moment.
pub type Knowledge {
  // There's one for each sample.
  pub readonly replies: List<Reply>,
  // The error of the quickest exchange.
  pub readonly quickest: F64,
  // How much less than that the samples' overlap allows. A wrong reply does this, since it only
  // overlaps the others in part, so it counts against the source.
  conflict: F64,
  // What restarts have added to the error.
  doubt: F64,
  // The reply that says most about the present.
  best: Reply,
  oscillator: Oscillator,
} where replies.size >= 1

pub fn Knowledge.new(history: History, now: Uptime, oscillator: Oscillator) -> Knowledge {
  claim result.replies.size == history.samples.size

  // A reply may be wrong about how precise it is too, so it takes two to show that.
  lowest = second_least(history.samples.map(sample => F64(sample.error_less_hold))) else 0.0
  replies = history.samples.map(sample => {
    // A sample only keeps the difference between the two. If the hold is the larger, what's left of
    // it wasn't spent traveling, so it shortens the trips. Otherwise what's left is stated error.
    error_less_hold = max(F64(sample.error_less_hold), lowest) / 2.0
    round_trip = F64(sample.width() - sample.error_less_hold)
    Reply {
      seconds_ago: F64(now - sample.at).abs() / F64(billion),
      trip_error: round_trip / 2.0 + min(error_less_hold, 0.0),
      stated_error: max(error_less_hold, 0.0),
    }
  })

  quickest = least(replies, reply => reply.error())
  overlap = history.overlap_width()
  Knowledge {
    quickest,
    conflict: max(quickest - F64(overlap) / 2.0, 0.0),
    doubt: F64(history.summary.width() - overlap) / 2.0,
    best: replies.min_by(reply => reply.error() + reply.seconds_ago * F64(oscillator.wander))
      else panic("a history has a sample"),
    replies,
    oscillator,
  }
}

// The quickest exchange may have been held up too, but that's less likely among many.
pub fn Knowledge.least_error(self) -> F64 { @quickest / F64(@replies.size) }

// How far queues can have moved the middle of the source's summary. The quickest exchange may have
// queued too, and the gap to the next quickest shows by about how much.
pub fn Knowledge.queuing_in(self, summary: Sample) -> F64 {
  next = second_least(@replies.map(reply => reply.error())) else @quickest
  (F64(summary.width()) / 2.0 - @quickest).abs() + 2.0 * (next - @quickest)
}

// A reply's error grows as fast as the source's drift may be out.
pub fn Knowledge.say_in_time(self) -> F64 {
  drift_error = @mean_drift_error(reply => reply.error()) + F64(@oscillator.wander)
  growth = min(drift_error, F64(@oscillator.max_drift))
  aged = least(@replies, reply => reply.error() + reply.seconds_ago * growth)
  weight_for(aged + @least_error() + @conflict + @doubt)
}

// A link's own lopsidedness seldom changes by much, and only a change tilts the drift. So this
// share of the quickest trips' error is taken to be steady, and doesn't count. Queues count in
// full.
const steady_share = 0.75

pub fn Knowledge.say_in_drift(self) -> F64 {
  steady = steady_share * least(@replies, reply => reply.trip_error)

  // A source may wander over all of the error that it states, and one that has turned vague is no
  // better than it says now.
  stated_now = @replies.last()?.stated_error else panic("a history has a sample")
  measured =
    @mean_drift_error(reply => reply.trip_error - steady + max(reply.stated_error, stated_now))

  // The drift may have moved by the usual wander each hour, but never by more than the whole.
  hours = max(@best.seconds_ago / 3600.0, 1.0)
  weight_for(measured + min(hours * F64(@oscillator.usual_wander()), F64(@oscillator.wander)))
}

// How closely the best reply and some other give the mean drift. It's infinite if there's no other.
fn Knowledge.mean_drift_error(self, error_of: fn(Reply) -> F64) -> F64 {
  least(@replies, reply => {
    span = (reply.seconds_ago - @best.seconds_ago).abs()
    (error_of(@best) + error_of(reply) + 2.0 * @conflict) / span
  })
}

fn least(replies: [Reply], term: fn(Reply) -> F64) -> F64 {
  var lowest = F64.infinity()
  for reply in replies { lowest = min(lowest, term(reply)) }
  lowest
}

fn second_least(values: [F64]) -> F64? {
  var lowest = F64.infinity(), next = F64.infinity()
  for value in values {
    next = min(next, max(lowest, value))
    lowest = min(lowest, value)
  }

  if values.size >= 2 { next } else { none }
}

// Nothing is known more finely than its unit, which also keeps the weight finite.
pub fn weight_for(error: F64) -> F64 { 1.0 / (error * error + 1.0) }
