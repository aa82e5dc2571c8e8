// Restores a save that an earlier version of the library made.

import /src/doubt { Doubt }
import /src/settings { default_settings }
import /src/units { second }
import /steerer { Accuracy, Steerer }

// The version before `link_came_up` made this at hour 24 of the C tests' steady camp, and gave this
// accuracy at the time. Every version before `Sample.stated` makes the same bytes. Don't make it
// again, or it would stop showing that old saves open.
const stored: [u8] = embed "saves/hour_24.save"
const saved_at = 1_800_086_400_000_048_836
const saved = Accuracy { offset_ns: 61, uncertainty_ns: 310_169_175 }

test "an old save is restored with everything kept" {
  restored = Steerer.restore(default_settings(3), stored, saved_at, Doubt.at_most(second, 0))
  expect restored.kept == :everything
  expect restored.steerer.accuracy(saved_at)
    == Accuracy { ..saved, uncertainty_ns: saved.uncertainty_ns + second }
}
