// The drift that's been learned, and which sources it was learned from.

part proofs/drift

import bytes { Bytes }
import ./blend { blend, leveled, most_weight }
import ./guess { Guess, guess_drift }
import ./history { Oscillator }
import ./source { Source }
import ./units { Offset, Rate, Uptime, max_rate, second }

pub type Drift {
  pub readonly rate: Rate = 0,
  // The guesses that the rate came from, by source. A source that had no part in it has none.
  guesses: List<Guess?> = [],
  // What the rate was at the last disturbance.
  pub readonly carried: Rate = 0,
  // Whether it was kept from before a disturbance or a restart, and so mustn't be traded for a
  // rough one.
  pub readonly is_protected: Bool = false,
}
  // Nothing else has a part in the rate.
  claim @rate == (blend(@guesses.filter_map(guess => guess)) else @carried)

pub Drift is Bytes { removed = ["is_fallback"] }

// A drift that no source has a part in.
pub fn Drift.new(carried: Rate) -> Drift { Drift { rate: carried, carried } }

// A rate of 0 is what there is before anything's been learned, so any guess is better.
pub fn Drift.protected(self) -> Drift {
  claim result.rate == @rate and result.carried == @carried and identical(result.guesses, @guesses)
  claim result.is_protected == (@rate != 0)

  Drift { ..self, is_protected: @rate != 0 }
}

pub fn Drift.rests_on_outvoted(self, sources: [Source]) -> Bool {
  claim result == any index, source in sources {
    source.standing is :outvoted and index < @guesses.size and @guesses[index] is not none
  }

  for index, guess in @guesses {
    if guess is not none and sources.get(index)?.standing == :outvoted { return true }
  }

  false
}

// It was kept over a disturbance or a restart, it needn't be dropped, and no believed source has
// replies an hour apart since then.
pub spec fn Drift.has_to_be_kept(self, sources: [Source]) -> Bool {
  @is_protected and @rate != 0 and not @rests_on_outvoted(sources) and every source in sources {
    source.standing is not :believed or not has_answered_for_an_hour(source)
  }
}

spec fn has_answered_for_an_hour(source: Source) -> Bool {
  source.history is some(history)
    and not history.is_restored
    and history.summary.at - history.first_reply >= 3600 * second
}

// A guess is far better than another if it has over this many times the weight, or half the error.
const far_better = 4.0

// Takes the first of four choices that gives a rate. Silent sources have only old news, so they
// come after the rate as it is.
pub fn Drift.revised(self, sources: [Source], now: Uptime, oscillator: Oscillator) -> Drift {
  claim not result.rests_on_outvoted(sources)
  claim result.carried == @carried

  // A new guess is put down to the source whose samples gave it.
  claim identical(result, self) or every index, guess in result.guesses {
    guess is none
      or (sources.get(index)?.history is some(history)
        and guess?.value == guess_drift(history, now, oscillator)?.value)
  }

  // **A kept drift isn't traded for a rough one,** though it can still be dropped.
  claim if @has_to_be_kept(sources) { identical(result, self) }
  claim if @is_protected and not @rests_on_outvoted(sources) and not identical(result, self) {
    result.guesses.any(guess => guess is not none) and every index, guess in result.guesses {
      guess is none or (index < sources.size and has_answered_for_an_hour(sources[index]))
    }
  }

  // Once it's been replaced or dropped, that's over.
  claim identical(result, self) or not result.is_protected

  // A source has no say while a silent one knows the drift far better.
  anyone = Criteria { now, oscillator }
  least_weight = most_weight(given(anyone.guesses_of(sources, :silent))) / far_better
  is_dropped = @rests_on_outvoted(sources)
  criteria = Criteria { ..anyone, least_weight, needs_an_hour: @is_protected and not is_dropped }

  // 1. What the sources in reach give.
  if @learned_from(criteria.guesses_of(sources, :in_reach)) is some(drift) { return drift }

  // 2. The rate as it is, unless silent sources know far better than those that gave it.
  if not is_dropped and most_weight(given(@guesses)) >= least_weight { return self }

  // 3. What the silent sources give.
  if @learned_from(criteria.guesses_of(sources, :silent)) is some(drift) { return drift }

  // 4. The rate as it is after all, or the carried one if it has to be dropped.
  if is_dropped { Drift.new(@carried) } else { self }
}

// `guesses` has an entry for each source. Returns none if they're all none.
fn Drift.learned_from(self, guesses: [Guess?]) -> Drift? {
  proved require every guess in guesses { (guess?.value else 0).abs() <= max_rate }

  claim result?.rate == rate_from(given(guesses))
  claim if result is some(drift) {
    drift.guesses.size == guesses.size
      and every index, guess in guesses { drift.guesses[index]?.value == guess?.value }
  }

  most = most_weight(given(guesses))
  kept = guesses.map(entry => entry.map(guess => leveled(guess, most)))
  proof leveling_skips_gaps(guesses, most)
  rate = try blend(given(kept))
  Drift { rate: Rate(rate), guesses: kept, carried: @carried }
}

fn given(guesses: [Guess?]) -> List<Guess> { guesses.filter_map(guess => guess) }

type Reach = in_reach | silent

// What it takes for a believed source's guess to count, at some moment.
data Criteria {
  now: Uptime,
  oscillator: Oscillator,
  least_weight: F64 = 0.0,
  // Whether the source must have given replies an hour apart.
  needs_an_hour: Bool = false,
}

// Returns an entry for each source, which is none unless its guess counts.
fn Criteria.guesses_of(self, sources: [Source], reach: Reach) -> List<Guess?> {
  claim result.size == sources.size
  claim every index, source in sources { identical(result[index], @guess_of(source, reach)) }
  claim identical(
    given(result),
    sources
      .filter(source => source.standing is :believed)
      .filter_map(source => @guess_of(source, reach)),
  )

  guesses = sources.map(source => @guess_of(source, reach))
  prove identical(given(guesses), sources.filter_map(source => @guess_of(source, reach)))
  guesses
}

fn Criteria.guess_of(self, source: Source, reach: Reach) -> Guess? {
  if source.standing is not :believed or source.is_reachable() != (reach is :in_reach) {
    return none
  }

  history = try source.history
  if @needs_an_hour and not history.has_replies_an_hour_apart() { return none }
  guess = try guess_drift(history, @now, @oscillator)
  if guess.weight >= @least_weight { guess } else { none }
}
