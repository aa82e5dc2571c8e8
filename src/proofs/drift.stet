// Why the sources that give no guess make no difference to a drift.

part of drift

spec fn rate_from(guesses: [Guess]) -> Offset? {
  opaque
  most = most_weight(guesses)
  blend(guesses.map(guess => leveled(guess, most)))
}

proof fn leveling_skips_gaps(guesses: [Guess?], most: F64) {
  claim identical(
    guesses.map(entry => entry.map(guess => leveled(guess, most))).filter_map(guess => guess),
    guesses.filter_map(guess => guess).map(guess => leveled(guess, most)),
  )

  if not guesses.is_empty() { leveling_skips_gaps(guesses[..guesses.size - 1], most) }
}

pub proof fn only_believed_sources_set_the_drift(
  drift: Drift,
  sources: [Source],
  other_sources: [Source],
  now: Uptime,
  oscillator: Oscillator,
) {
  require identical(
    sources.filter(source => source.standing is :believed),
    other_sources.filter(source => source.standing is :believed),
  )
  require drift.rests_on_outvoted(sources) == drift.rests_on_outvoted(other_sources)

  claim if drift.revised(sources, now, oscillator) returns one {
    if drift.revised(other_sources, now, oscillator) returns other { one.rate == other.rate }
  }
}
