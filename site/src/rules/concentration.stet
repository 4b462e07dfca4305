// Concentrations are exact fractions, so that rounding never decides whether two wells match.
import json { Json }

part proofs/concentration

pub type FourPlaces = Decimal(4)

// A concentration as someone types it.
pub type Amount = FourPlaces where 0 < it <= 1_000_000_000

// How many times weaker each well of a series is than the one before.
pub type Fold = Int where 2 <= it <= 20

// The limit leaves room for the largest fold along a whole row, which is 20 to the 11th.
pub type Divisor = Int where 1 <= it <= 1_000_000_000_000_000

type TenThousandths = Int where 1 <= it <= 10_000_000_000_000

// The fraction is always in its lowest terms, so `==` compares values.
pub type Concentration { pub readonly parts: TenThousandths, pub readonly divisor: Divisor }
  where parts.gcd(divisor) == 1

pub Concentration is Json

pub fn Concentration.new(amount: Amount, divided_by: Divisor = 1) -> Concentration {
  claim result.parts * divided_by == amount.units * result.divisor
  claim never panics

  common = amount.units.gcd(divided_by)
  proof reducing_leaves_no_factor(amount.units, divided_by, common)
  Concentration { parts: amount.units / common, divisor: divided_by / common }
}

// Two concentrations match just when their values are equal, however each was reached.
pub proof fn matches_by_value(a: Concentration, b: Concentration) {
  claim (a == b) == (a.parts * b.divisor == b.parts * a.divisor)

  if a.parts * b.divisor == b.parts * a.divisor {
    lowest_terms_are_unique(a.parts, a.divisor, b.parts, b.divisor)
  }
}

// The same holds of what's typed, so 10 ÷ 2 matches 5, and 100 ÷ 3 doesn't match 33.3333.
pub proof fn dilutions_match_by_value(a: Amount, a_by: Divisor, b: Amount, b_by: Divisor) {
  claim (Concentration(a, divided_by: a_by) == Concentration(b, divided_by: b_by))
    == (a.units * b_by == b.units * a_by)

  matches_by_value(Concentration(a, divided_by: a_by), Concentration(b, divided_by: b_by))
}

pub fn Concentration.to_float(self) -> F64 { F64(@parts) / 10_000.0 / F64(@divisor) }

pub fn Concentration.is_weaker_than(self, other: Concentration) -> Bool {
  i128(@parts) * other.divisor < i128(other.parts) * @divisor
}

// The fold that dilutes this to exactly `weaker`, if there is one.
pub fn Concentration.fold_to(self, weaker: Concentration) -> Fold? {
  claim every fold: Fold {
    (result == fold) == (@parts * weaker.divisor == fold * weaker.parts * @divisor)
  }

  above = i128(@parts) * weaker.divisor
  below = i128(weaker.parts) * @divisor
  if above % below != 0 { return none }
  Fold.of(try Int.of(above / below))
}

pub table Unit  | label: Str {
  molar         | "M"
  millimolar    | "mM"
  micromolar    | "µM"
  nanomolar     | "nM"
  picomolar     | "pM"
  mg_per_ml     | "mg/mL"
  ug_per_ml     | "µg/mL"
  ng_per_ml     | "ng/mL"
  pg_per_ml     | "pg/mL"
  units_per_ml  | "U/mL"
  cells_per_ml  | "cells/mL"
  copies_per_ul | "copies/µL"
  percent       | "%"
  times         | "×"
}

pub Unit is Json

table thousandth_of(unit: Unit) -> Unit? {
  :molar      => :millimolar
  :millimolar => :micromolar
  :micromolar => :nanomolar
  :nanomolar  => :picomolar
  :mg_per_ml  => :ug_per_ml
  :ug_per_ml  => :ng_per_ml
  :ng_per_ml  => :pg_per_ml
  else        => none
}

// A value that could have been typed is shown in full, and any other to three figures.
pub fn Concentration.text_in(self, unit: Unit) -> Text {
  if @divisor == 1 { return strength_text(@to_float(), unit, figures: 14) }
  mark = if @fits_three_figures() { "" } else { "≈" }
  "{mark}{strength_text(@to_float(), unit, figures: 3)}"
}

// Moves the point until there are three figures before it, and sees whether any are left after it.
fn Concentration.fits_three_figures(self) -> Bool {
  var shifted: Int = @parts
  while shifted < 100 * @divisor { shifted *= 10 }
  shifted % @divisor == 0
}

// Moves to a smaller unit where that saves zeros, as with 41.2 nM for 0.0412 µM.
pub fn strength_text(value: F64, unit: Unit, figures: Int = 3) -> Text {
  if value < 0.1 and thousandth_of(unit) is some(smaller) {
    return strength_text(value * 1000.0, smaller, figures)
  }

  number = if value < 0.0001 { scientific(value, 2) } else { rounded(value, figures).with_commas() }
  if unit is :percent | :times { "{number}{unit.label}" } else { "{number} {unit.label}" }
}

// The number alone, short enough to fit in a well.
pub fn Concentration.short_text(self) -> Text {
  value = @to_float()
  if value >= 10_000.0 { return scientific(value, 1) }
  if value < 0.001 { return scientific(value, 0) }
  if value < 0.1 { return rounded(value, 2).replace("0.", ".") }
  rounded(value, if value < 1.0 { 2 } else { 3 })
}

fn magnitude(value: F64) -> Int { value.log10().floor().to_int_clamped(-99, 99) }

// Digits before the point are always kept.
fn rounded(value: F64, figures: Int) -> Text {
  value.to_fixed((figures - 1 - magnitude(value)).clamp(0, 20)).without_trailing_zeros()
}

fn scientific(value: F64, places: Int) -> Text {
  exponent = magnitude(value)
  leading = (value / 10.0.powi(exponent)).to_fixed(places).without_trailing_zeros()
  if leading == "10" { "1e{exponent + 1}" } else { "{leading}e{exponent}" }
}
