// Combines several sources' guesses into one.

import ./guess { Guess }
import ./units { Offset }

pub fn most_weight(guesses: [Guess]) -> F64 { guesses.map(guess => guess.weight).max() else 0.0 }

// Equal sources' weights differ a little by chance, which could let a wrong one into a blend. So
// one that's two thirds of the `most` counts as the same, and the rise fades out at a half.
pub fn leveled(guess: Guess, most: F64) -> Guess {
  Guess { ..guess, weight: min(max(guess.weight, 3.0 * guess.weight - most), most) }
}

// Of the silent sources that are known no better than one in reach, only the best has a say.
// Otherwise enough of them could outweigh a source that's as good as they are, and has newer news.
pub fn blend_offsets(in_reach: [Guess], silent: [Guess]) -> Offset? {
  claim (result is none) == (in_reach.is_empty() and silent.is_empty())
  claim if result is some(value) {
    (in_reach + silent).any(guess => guess.value <= value)
      and (in_reach + silent).any(guess => guess.value >= value)
  }

  to_beat = most_weight(in_reach)
  better_count = silent.count(guess => guess.weight > to_beat)
  best_first = silent.sorted_by(guess => -guess.weight)
  heard = in_reach + best_first.first_items(better_count + 1)
  most = most_weight(heard)
  blend(heard.map(guess => leveled(guess, most)))
}

// Combines several sources' guesses, by taking the mean of the middle third of their weight. So
// three equal sources give their median, a far better source is followed alone, and the result
// doesn't hop about as the weights change. Returns none if there are no guesses.
pub fn blend(guesses: [Guess]) -> Offset? {
  claim (result is none) == guesses.is_empty()
  claim if result is some(value) {
    guesses.any(guess => guess.value <= value) and guesses.any(guess => guess.value >= value)
  }

  sorted = guesses.sorted_by(guess => guess.value)
  lowest = (try sorted.first()).value
  highest = (try sorted.last()).value

  var total = 0.0
  for guess in sorted { total += guess.weight }

  // The mean is measured from the first guess that has a share in it. One that's lower may be
  // centuries away, which a float can't span exactly.
  var below = 0.0, base = lowest, above_base = 0.0
  for guess in sorted {
    if below <= 1.0 / 3.0 { base = guess.value }
    above = below + guess.weight / total
    share = 3.0 * (above.clamp(1.0 / 3.0, 2.0 / 3.0) - below.clamp(1.0 / 3.0, 2.0 / 3.0))
    above_base += share * F64(guess.value - base)
    below = above
  }

  // Rounding mustn't take it past the highest guess.
  min(base + above_base.round().to_int_clamped(0, Int.max_value()), highest)
}
