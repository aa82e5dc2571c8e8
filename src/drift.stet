// The drift that's been learned, and which sources it was learned from.

import ./guess { Guess, blend, guess_drift }
import ./history { Oscillator }
import ./source { Source }
import ./units { Rate }

pub type Drift {
  pub readonly rate: Rate = 0,
  // The guesses that the rate came from, by source. A source that had no part in it has none.
  guesses: List<Guess?> = [],
  // What the rate was at the last disturbance.
  pub readonly carried: Rate = 0,
  // Whether the rate went back to that because a learned one was dropped.
  is_fallback: Bool = false,
}
  // Nothing else has a part in the rate.
  claim @rate == (blend(@guesses.filter_map(guess => guess)) else @carried)

// A drift that no source has a part in.
pub fn Drift.new(carried: Rate) -> Drift { Drift { rate: carried, carried } }

pub fn Drift.rests_on_outvoted(self, sources: [Source]) -> Bool {
  claim result == any index, source in sources {
    source.standing is :outvoted and index < @guesses.size and @guesses[index] is not none
  }

  for index, guess in @guesses {
    if guess is not none and sources.get(index)?.standing == :outvoted { return true }
  }

  false
}

// Sources that are out of reach have only old news, so they count only if the rate can't be kept,
// or if it's a fallback.
pub fn Drift.revised(self, sources: [Source], oscillator: Oscillator) -> Drift {
  claim not result.rests_on_outvoted(sources)
  claim result.carried == @carried

  // A new guess is put down to the source whose samples gave it.
  claim identical(result, self) or every index, guess in result.guesses {
    guess is none
      or (sources.get(index)?.history is some(history)
        and identical(guess, guess_drift(history, oscillator)))
  }

  if @learned_from(sources, oscillator, is_reachable: true) is some(drift) { return drift }
  if not (@is_fallback or @rests_on_outvoted(sources)) { return self }
  @learned_from(sources, oscillator, is_reachable: false)
    else Drift { ..Drift.new(@carried), is_fallback: true }
}

// Blends the guesses of the believed sources that are in reach, or of those that aren't. Returns
// none if none of them gives a usable drift.
fn Drift.learned_from(
  self,
  sources: [Source],
  oscillator: Oscillator,
  is_reachable: Bool,
) -> Drift? {
  claim result?.rate == blend(
    sources
      .filter(source => source.standing is :believed)
      .filter_map(source => guess_of(source, oscillator, is_reachable))
  )

  guesses = sources.map(source => guess_of(source, oscillator, is_reachable))
  prove identical(
    guesses.filter_map(guess => guess),
    sources.filter_map(source => guess_of(source, oscillator, is_reachable)),
  )
  prove identical(
    guesses.filter_map(guess => guess),
    sources
      .filter(source => source.standing is :believed)
      .filter_map(source => guess_of(source, oscillator, is_reachable)),
  )
  rate = try blend(guesses.filter_map(guess => guess))
  Drift { rate: Rate(rate), guesses, carried: @carried }
}

fn guess_of(source: Source, oscillator: Oscillator, is_reachable: Bool) -> Guess? {
  if source.standing is not :believed or source.is_reachable() != is_reachable { return none }
  guess_drift(try source.history, oscillator)
}
