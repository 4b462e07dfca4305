// Numbers as they're typed into fields. A field that's tied to a Decimal would show 100 as
// 100.0000.
import ./concentration { Amount, FourPlaces }
import ./experiment { WholePercent }
import ./liquid { DecimalPercent, Supply, TwoPlaces, WellVolume }
import ./volume { Microliters }

pub fn entry_text<D: Decimal>(number: D) -> Text { number.text().without_trailing_zeros() }

pub fn read_amount(typed: Str) -> Amount? { Amount.of(try FourPlaces.read(try respelled(typed))) }

pub fn read_decimal_percent(typed: Str) -> DecimalPercent? {
  DecimalPercent.of(try TwoPlaces.read(try respelled(typed)))
}

pub fn read_whole_percent(typed: Str) -> WholePercent? {
  WholePercent.of(try typed.trim().to_int())
}

pub fn read_supply(typed: Str) -> Supply? { Supply.of(try read_volume(typed)) }
pub fn read_well_volume(typed: Str) -> WellVolume? { WellVolume.of(try read_volume(typed)) }

pub fn amount_problem(typed: Str) -> Literal? {
  if read_amount(typed) is none { "Enter 0.0001 to 1e9, with up to four decimals." } else { none }
}

pub fn whole_percent_problem(typed: Str) -> Literal? {
  if read_whole_percent(typed) is none { "Enter a whole number from 0 to 100." } else { none }
}

pub fn decimal_percent_problem(typed: Str) -> Literal? {
  if read_decimal_percent(typed) is none {
    "Enter 0 to 100, with up to two decimals."
  } else {
    none
  }
}

pub fn supply_problem(typed: Str) -> Literal? {
  if read_supply(typed) is none { "Enter 0 to 1e7, with up to two decimals." } else { none }
}

pub fn well_volume_problem(typed: Str) -> Literal? {
  if read_well_volume(typed) is none { "Enter 0.1 to 2500, with up to two decimals." } else { none }
}

fn read_volume(typed: Str) -> Microliters? { Microliters.read(try respelled(typed)) }

// A comma is a decimal point, except that 1,500 could mean two things, and is refused.
fn respelled(typed: Str) -> Text? {
  (whole, after_comma) = typed.trim().cut(',')
  if after_comma?.size == 3 and whole != "0" { return none }
  typed.trim().replace(",", ".")
}

expect read_amount(" 2.5 ") == 2.5 and read_amount("2,5") == 2.5 and read_amount("0,125") == 0.125
expect read_amount("5e5") == 500_000
expect ["", "0", "-1", "1,500", "0.00001", "ten", "2e9"].all(it => read_amount(it) is none)

expect read_decimal_percent("0") == 0
  and read_decimal_percent("0,25") == 0.25
  and read_decimal_percent("100") == 100

expect ["", "-0.01", "0.001", "100.01"].all(it => read_decimal_percent(it) is none)
