// Restores saves that earlier versions of the library made. Don't make them again, or they would
// stop showing that old saves open.

import /src/doubt { Doubt }
import /src/settings { default_settings }
import /src/units { second }
import /steerer { Accuracy, Steerer }

// Each was made at hour 24 of the C tests' steady camp. The first layout's samples have just a time
// and a range. The second is still the one in use, which hosts/c/tests/restarts.c checks.
const first_layout: [u8] = embed "saves/first_layout.save"
const second_layout: [u8] = embed "saves/second_layout.save"

test "an old save is restored with everything kept" {
  (stored, saved_at, saved) = each(
    (
      first_layout,
      1_800_086_400_000_048_836,
      Accuracy { offset_ns: 61, uncertainty_ns: 310_169_175 },
    ),
    (
      second_layout,
      1_800_086_400_000_048_857,
      Accuracy { offset_ns: 41, uncertainty_ns: 310_169_161 },
    ),
  )

  restored = Steerer.restore(default_settings(3), stored, saved_at, Doubt.at_most(second, 0))
  expect restored.kept == :everything
  expect restored.steerer.accuracy(saved_at)
    == Accuracy { ..saved, uncertainty_ns: saved.uncertainty_ns + second }
}
