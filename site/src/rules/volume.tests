test "a volume's text hides no digit" (figures: u16) {
  volume = Microliters.units(Int(figures) * each(1, 10, 100, 1000))
  (number, unit) = volume_text(volume).replace(",", "").cut(' ')
  expect Microliters.read(number).map(it => if unit == "mL" { it * 1000 } else { it }) == volume
}
