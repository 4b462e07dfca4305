test "a concentration is the same however it was reached" (amount: Amount, fold: Fold) {
  stronger = Amount.of(amount * fold) else return
  expect Concentration(stronger, divided_by: fold) == Concentration(amount)
  expect Concentration(stronger).fold_to(Concentration(amount)) == fold
}

test "a third isn't any decimal that's near it" {
  expect Concentration(100, divided_by: 3) != Concentration(33.3333)
}

test "only a whole fold from 2 to 20 links two concentrations" {
  ten = Concentration(10)
  expect ten.fold_to(Concentration(0.5)) == 20
  expect ten.fold_to(Concentration(4)) is none
  expect ten.fold_to(ten) is none
  expect ten.fold_to(Concentration(0.1)) is none
  expect ten.fold_to(Concentration(20)) is none
}

test "concentrations read as they're written at the bench" {
  expect Concentration(12.3456).text_in(:micromolar) == "12.3456 µM"
  expect Concentration(10, divided_by: 3).text_in(:micromolar) == "3.33 µM"
  expect Concentration(10, divided_by: 243).text_in(:micromolar) == "41.2 nM"
  expect Concentration(0.0007).text_in(:mg_per_ml) == "0.7 µg/mL"
  expect Concentration(500_000).text_in(:cells_per_ml) == "500,000 cells/mL"
  expect Concentration(1, divided_by: 300_000).text_in(:percent) == "3.33e-6%"
}

test "a well's label is short" {
  expect Concentration(100, divided_by: 3).short_text() == "33.3"
  expect Concentration(10, divided_by: 27).short_text() == "0.37"
  expect Concentration(10, divided_by: 243).short_text() == ".041"
  expect Concentration(0.0005).short_text() == "5e-4"
  expect Concentration(99_999).short_text() == "1e5"
}

// Splits a unit such as "nM" into what it's a fraction of, and that fraction.
fn in_base_unit(label: Str) -> (Text, F64) {
  for (prefix, scale) in [("m", 1e-3), ("µ", 1e-6), ("n", 1e-9), ("p", 1e-12)] {
    if label.strip_prefix(prefix) is some(base) { return (base, scale) }
  }

  (label, 1.0)
}

type Exponent = Int where -22 <= it <= 5
type FourFigures = Int where 1000 <= it <= 9999

test "a strength reads back to three figures, in whichever unit it's shown" (
  figures: FourFigures,
  exponent: Exponent,
  unit: Unit,
) {
  value = F64(figures) * 10.0.powi(exponent)
  text = strength_text(value, unit).replace(",", "").replace("%", " %").replace("×", " ×")
  (number, label) = text.cut(' ')
  (shown, meant) = (in_base_unit(label else ""), in_base_unit(unit.label))
  expect shown.0 == meant.0
  expect ((number.to_float() else 0.0) * shown.1 / (value * meant.1) - 1.0).abs() <= 0.005
}
