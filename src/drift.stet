// The drift that's been learned, and which sources it was learned from.

import bytes { Bytes }
import ./guess { Guess, all_leveled, blend, guess_drift, most_weight }
import ./history { Oscillator }
import ./source { Source }
import ./units { Rate, Uptime, second }

pub type Drift {
  pub readonly rate: Rate = 0,
  // The guesses that the rate came from, by source. A source that had no part in it has none.
  guesses: List<Guess?> = [],
  // What the rate was at the last disturbance.
  pub readonly carried: Rate = 0,
  // Whether it was kept from before a disturbance or a restart, and so mustn't be traded for a
  // rough one.
  pub readonly is_protected: Bool = false,
}
  // Nothing else has a part in the rate.
  claim @rate == (blend(@guesses.filter_map(guess => guess)) else @carried)

pub Drift is Bytes { removed = ["is_fallback"] }

// A drift that no source has a part in.
pub fn Drift.new(carried: Rate) -> Drift { Drift { rate: carried, carried } }

// A rate of 0 is what there is before anything's been learned, so any guess is better.
pub fn Drift.protected(self) -> Drift {
  claim result.rate == @rate and result.carried == @carried and identical(result.guesses, @guesses)
  claim result.is_protected == (@rate != 0)

  Drift { ..self, is_protected: @rate != 0 }
}

pub fn Drift.rests_on_outvoted(self, sources: [Source]) -> Bool {
  claim result == any index, source in sources {
    source.standing is :outvoted and index < @guesses.size and @guesses[index] is not none
  }

  for index, guess in @guesses {
    if guess is not none and sources.get(index)?.standing == :outvoted { return true }
  }

  false
}

// It was kept over a disturbance or a restart, it needn't be dropped, and no believed source has
// replies an hour apart since then.
pub spec fn Drift.has_to_be_kept(self, sources: [Source]) -> Bool {
  @is_protected and @rate != 0 and not @rests_on_outvoted(sources) and every source in sources {
    source.standing is not :believed or not has_answered_for_an_hour(source)
  }
}

spec fn has_answered_for_an_hour(source: Source) -> Bool {
  source.history is some(history)
    and not history.is_restored
    and history.summary.at - history.first_reply >= 3600 * second
}

// A guess is far better than another if it has over this many times the weight, or half the error.
const far_better = 4.0

// A source has no say while a silent one knows the drift far better. But silent ones have only old
// news, so they only give the rate if it has to be dropped, or came from far worse guesses or none.
pub fn Drift.revised(self, sources: [Source], now: Uptime, oscillator: Oscillator) -> Drift {
  claim not result.rests_on_outvoted(sources)
  claim result.carried == @carried

  // A new guess is put down to the source whose samples gave it.
  claim identical(result, self) or every index, guess in result.guesses {
    guess is none
      or (sources.get(index)?.history is some(history)
        and guess?.value == guess_drift(history, now, oscillator)?.value)
  }

  // **A kept drift isn't traded for a rough one,** though it can still be dropped.
  claim if @has_to_be_kept(sources) { identical(result, self) }
  claim if @is_protected and not @rests_on_outvoted(sources) and not identical(result, self) {
    result.guesses.any(guess => guess is not none) and every index, guess in result.guesses {
      guess is none or (index < sources.size and has_answered_for_an_hour(sources[index]))
    }
  }

  // Once it's been replaced or dropped, that's over.
  claim identical(result, self) or not result.is_protected

  silent = Terms { now, oscillator, is_reachable: false }
  least_weight = most_weight(given(silent.guesses_of(sources))) / far_better
  is_dropped = @rests_on_outvoted(sources)
  terms = Terms { ..silent, needs_an_hour: @is_protected and not is_dropped, least_weight }
  if @learned_from(sources, Terms { ..terms, is_reachable: true }) is some(drift) { return drift }

  if not is_dropped and most_weight(given(@guesses)) >= least_weight { return self }
  @learned_from(sources, terms) else if is_dropped { Drift.new(@carried) } else { self }
}

// Returns none if no source meets the terms.
fn Drift.learned_from(self, sources: [Source], terms: Terms) -> Drift? {
  guesses = leveled(terms.guesses_of(sources))
  rate = try blend(given(guesses))
  Drift { rate: Rate(rate), guesses, carried: @carried }
}

fn leveled(guesses: [Guess?]) -> List<Guess?> {
  claim result.size == guesses.size
  claim every index, guess in guesses { result[index]?.value == guess?.value }
  claim identical(given(result), all_leveled(given(guesses)))

  most = most_weight(given(guesses))
  proof leveling_skips_gaps(guesses, most)
  guesses.map(guess => guess?.leveled(most))
}

proof fn leveling_skips_gaps(guesses: [Guess?], most: F64) {
  claim identical(
    guesses.map(guess => guess?.leveled(most)).filter_map(guess => guess),
    guesses.filter_map(guess => guess).map(guess => guess.leveled(most)),
  )

  if not guesses.is_empty() { leveling_skips_gaps(guesses[..guesses.size - 1], most) }
}

fn given(guesses: [Guess?]) -> List<Guess> { guesses.filter_map(guess => guess) }

// Which of the believed sources count, at some moment.
data Terms {
  now: Uptime,
  oscillator: Oscillator,
  is_reachable: Bool,
  needs_an_hour: Bool = false,
  least_weight: F64 = 0.0,
}

fn Terms.guesses_of(self, sources: [Source]) -> List<Guess?> {
  claim result.size == sources.size
  claim every index, source in sources { identical(result[index], @guess_of(source)) }
  claim identical(
    given(result),
    sources.filter(source => source.standing is :believed).filter_map(source => @guess_of(source)),
  )

  guesses = sources.map(source => @guess_of(source))
  prove identical(given(guesses), sources.filter_map(source => @guess_of(source)))
  guesses
}

fn Terms.guess_of(self, source: Source) -> Guess? {
  if source.standing is not :believed or source.is_reachable() != @is_reachable { return none }
  history = try source.history
  if @needs_an_hour and not history.has_replies_an_hour_apart() { return none }
  guess = try guess_drift(history, @now, @oscillator)
  if guess.weight >= @least_weight { guess } else { none }
}
