test "a concentration is the same however it was reached" (amount: Amount, fold: Fold) {
  stronger = Amount.of(amount * fold) else return
  expect Concentration(stronger, divided_by: fold) == Concentration(amount)
  expect Concentration(stronger).fold_to(Concentration(amount)) == fold
}

test "a third isn't any decimal that's near it" {
  expect Concentration(100, divided_by: 3) != Concentration(33.3333)
}

test "only a whole fold from 2 to 20 links two concentrations" {
  ten = Concentration(10)
  expect ten.fold_to(Concentration(0.5)) == 20
  expect ten.fold_to(Concentration(4)) is none
  expect ten.fold_to(ten) is none
  expect ten.fold_to(Concentration(0.1)) is none
  expect ten.fold_to(Concentration(20)) is none
}

test "concentrations read as they're written at the bench" {
  expect Concentration(12.3456).text_in(:micromolar) == "12.3456 µM"
  expect Concentration(10, divided_by: 3).text_in(:micromolar) == "≈3.33 µM"
  expect Concentration(10, divided_by: 243).text_in(:micromolar) == "≈41.2 nM"
  expect Concentration(0.0007).text_in(:mg_per_ml) == "0.7 µg/mL"
  expect Concentration(500_000).text_in(:cells_per_ml) == "500,000 cells/mL"
  expect Concentration(1, divided_by: 300_000).text_in(:percent) == "≈3.33e-6%"
}

test "a well's label is short" {
  expect Concentration(100, divided_by: 3).short_text() == "33.3"
  expect Concentration(10, divided_by: 27).short_text() == "0.37"
  expect Concentration(10, divided_by: 243).short_text() == ".041"
  expect Concentration(0.0005).short_text() == "5e-4"
  expect Concentration(99_999).short_text() == "1e5"
}

// Splits a unit such as "nM" into what it's a fraction of, and that fraction.
fn in_base_unit(label: Str) -> (Text, F64) {
  for (prefix, scale) in [("m", 1e-3), ("µ", 1e-6), ("n", 1e-9), ("p", 1e-12)] {
    if label.strip_prefix(prefix) is some(base) { return (base, scale) }
  }

  (label, 1.0)
}

type Exponent = Int where -22 <= it <= 5
type FourFigures = Int where 1000 <= it <= 9999

test "a strength reads back to three figures, in whichever unit it's shown" (
  figures: FourFigures,
  exponent: Exponent,
  unit: Unit,
) {
  value = F64(figures) * 10.0.powi(exponent)
  text = strength_text(value, unit).replace(",", "").replace("%", " %").replace("×", " ×")
  (number, label) = text.cut(' ')
  (shown, meant) = (in_base_unit(label else ""), in_base_unit(unit.label))
  expect shown.0 == meant.0
  expect ((number.to_float() else 0.0) * shown.1 / (value * meant.1) - 1.0).abs() <= 0.005
}

test "a figure that's been rounded is marked, and one that's exact isn't" {
  expect [1, 3, 9].map(it => Concentration(100, divided_by: it).text_in(:micromolar))
    == ["100 µM", "≈33.3 µM", "≈11.1 µM"]
  expect Concentration(33.3).text_in(:micromolar) == "33.3 µM"
  expect [64, 128].map(it => Concentration(100, divided_by: it).text_in(:micromolar))
    == ["1.5625 µM", "≈0.781 µM"]
  expect Concentration(0.0001, divided_by: 2).text_in(:micromolar) == "50 pM"
}

// Reads the figure back as whole digits and a power of ten, and compares that with the fraction.
fn is_exactly(text: Str, concentration: Concentration, unit: Unit) -> Bool {
  spaced = text.replace("≈", "").replace(",", "").replace("%", " %").replace("×", " ×")
  (number, label) = spaced.cut(' ')
  (figure, exponent) = number.cut('e')
  unit_power = (in_base_unit(label else "").1 / in_base_unit(unit.label).1).log10().round()
  power =
    4 + (exponent?.to_int() else 0) + unit_power.to_int_clamped() - (figure.cut('.').1?.size else 0)
  digits = i128(figure.replace(".", "").to_int() else panic("{text} has no figure"))
  var shown = digits * concentration.divisor, exact = i128(concentration.parts)
  for _ in 0..power.abs() {
    if power > 0 { shown *= 10 } else { exact *= 10 }
  }

  shown == exact
}

test "along any series, the mark is there just when the figure isn't the exact value" (
  amount: Amount,
  any_fold: Fold,
  unit: Unit,
) {
  // Only folds such as these give figures that end.
  for fold in [2, 5, 10, Int(any_fold)] {
    for step in 0..12 {
      concentration = Concentration(amount, divided_by: fold.pow(step))
      text = concentration.text_in(unit)
      expect text.starts_with("≈") != is_exactly(text, concentration, unit)
    }
  }
}
