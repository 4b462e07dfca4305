import test_tabs
import ../testing/page { levels_shown, open_with }
import ../testing/plates { short_series, small_plate }

with test_tabs

test "the line under the plate gives a painted well's level, if any well carries solvent" {
  expect levels_shown(open_with(short_series()), "A1–A5")
    == ["Total DMSO 1%", "Total DMSO ≈0.333%", "Total DMSO ≈0.111%", "Total DMSO 1%"]
  expect levels_shown(open_with(small_plate()), "A1").is_empty()
}
