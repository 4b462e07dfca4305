// Volumes are exact to a hundredth of a microliter, which is the finest that a pipette is set to.

pub type Microliters = Decimal(2)

pub fn volume_text(volume: Microliters) -> Text {
  // Milliliters are used only where they hide no digit.
  if volume >= 1000 and volume.units % 1000 == 0 {
    return "{plain(Microliters.units(volume.units / 1000))} mL"
  }

  "{plain(volume)} µL"
}

fn plain(number: Microliters) -> Text { number.text().without_trailing_zeros().with_commas() }

expect volume_text(0.5) == "0.5 µL"
expect volume_text(100) == "100 µL"
expect volume_text(1250) == "1.25 mL"
expect volume_text(1251.5) == "1,251.5 µL"
