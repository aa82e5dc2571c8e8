// The drift that's been learned, and which sources it was learned from.

import bytes { Bytes }
import ./guess { Guess, blend, guess_drift }
import ./history { Oscillator }
import ./source { Source }
import ./units { Rate, second }

pub type Drift {
  pub readonly rate: Rate = 0,
  // The guesses that the rate came from, by source. A source that had no part in it has none.
  guesses: List<Guess?> = [],
  // What the rate was at the last disturbance.
  pub readonly carried: Rate = 0,
  // Whether the rate went back to that because a learned one was dropped.
  is_fallback: Bool = false,
  // Whether it was kept from before a disturbance or a restart, and so mustn't be traded for a
  // rough one.
  pub readonly is_protected: Bool = false,
}
  // Nothing else has a part in the rate.
  claim @rate == (blend(@guesses.filter_map(guess => guess)) else @carried)

pub Drift is Bytes

// A drift that no source has a part in.
pub fn Drift.new(carried: Rate) -> Drift { Drift { rate: carried, carried } }

// A rate of 0 is what there is before anything's been learned, so any guess is better.
pub fn Drift.protected(self) -> Drift {
  claim result.rate == @rate and result.carried == @carried and identical(result.guesses, @guesses)
  claim result.is_protected == (@rate != 0)

  Drift { ..self, is_protected: @rate != 0 }
}

pub fn Drift.rests_on_outvoted(self, sources: [Source]) -> Bool {
  claim result == any index, source in sources {
    source.standing is :outvoted and index < @guesses.size and @guesses[index] is not none
  }

  for index, guess in @guesses {
    if guess is not none and sources.get(index)?.standing == :outvoted { return true }
  }

  false
}

// It was kept over a disturbance or a restart, it needn't be dropped, and no believed source has
// replies an hour apart since then.
pub spec fn Drift.has_to_be_kept(self, sources: [Source]) -> Bool {
  @is_protected and @rate != 0 and not @rests_on_outvoted(sources) and every source in sources {
    source.standing is not :believed or not has_answered_for_an_hour(source)
  }
}

spec fn has_answered_for_an_hour(source: Source) -> Bool {
  source.history is some(history)
    and not history.is_restored
    and history.summary.at - history.first_reply >= 3600 * second
}

// Sources that are out of reach have only old news, so they count only if the rate can't be kept,
// or if it's a fallback.
pub fn Drift.revised(self, sources: [Source], oscillator: Oscillator) -> Drift {
  claim not result.rests_on_outvoted(sources)
  claim result.carried == @carried

  // A new guess is put down to the source whose samples gave it.
  claim identical(result, self) or every index, guess in result.guesses {
    guess is none
      or (sources.get(index)?.history is some(history)
        and identical(guess, guess_drift(history, oscillator)))
  }

  // **A kept drift isn't traded for a rough one,** though it can still be dropped.
  claim if @has_to_be_kept(sources) { identical(result, self) }
  claim if @is_protected and not @rests_on_outvoted(sources) and not identical(result, self) {
    result.guesses.any(guess => guess is not none) and every index, guess in result.guesses {
      guess is none or (index < sources.size and has_answered_for_an_hour(sources[index]))
    }
  }

  // Once it's been replaced or dropped, that's over.
  claim identical(result, self) or not result.is_protected

  is_dropped = @rests_on_outvoted(sources)
  needs_an_hour = @is_protected and not is_dropped
  if @learned_from(sources, oscillator, needs_an_hour, is_reachable: true) is some(drift) {
    return drift
  }

  if not (@is_fallback or is_dropped) { return self }
  @learned_from(sources, oscillator, needs_an_hour, is_reachable: false)
    else if is_dropped { Drift { ..Drift.new(@carried), is_fallback: true } } else { self }
}

// Blends the guesses of the believed sources that are in reach, or of those that aren't. Returns
// none if none of them gives a usable drift.
fn Drift.learned_from(
  self,
  sources: [Source],
  oscillator: Oscillator,
  needs_an_hour: Bool,
  is_reachable: Bool,
) -> Drift? {
  claim result?.rate == blend(
    sources
      .filter(source => source.standing is :believed)
      .filter_map(source => guess_of(source, oscillator, needs_an_hour, is_reachable))
  )

  guesses = sources.map(source => guess_of(source, oscillator, needs_an_hour, is_reachable))
  prove identical(
    guesses.filter_map(guess => guess),
    sources.filter_map(source => guess_of(source, oscillator, needs_an_hour, is_reachable)),
  )
  prove identical(
    guesses.filter_map(guess => guess),
    sources
      .filter(source => source.standing is :believed)
      .filter_map(source => guess_of(source, oscillator, needs_an_hour, is_reachable)),
  )
  rate = try blend(guesses.filter_map(guess => guess))
  Drift { rate: Rate(rate), guesses, carried: @carried }
}

fn guess_of(
  source: Source,
  oscillator: Oscillator,
  needs_an_hour: Bool,
  is_reachable: Bool,
) -> Guess? {
  if source.standing is not :believed or source.is_reachable() != is_reachable { return none }
  history = try source.history
  if needs_an_hour and not history.has_replies_an_hour_apart() { return none }
  guess_drift(history, oscillator)
}
