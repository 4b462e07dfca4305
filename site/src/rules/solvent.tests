import ../testing/answers { readings }
import ../testing/painting { add_painted, evened }
import ../testing/plates {
  blank, crossed_series, drug, dyed_pair, short_series, trace_pair, vehicle,
}
import ./concentration { Amount, Concentration, Divisor }

test "a well's level is what its liquids carry between them" {
  expect readings(short_series(), "A1–A4") == ["1%", "≈0.333%", "≈0.111%", "1%"]
  expect readings(dyed_pair(0.49), "A1–A2") == ["1%", "0.99%"]
  expect readings(dyed_pair(0.4899), "A2") == ["0.9899%"]
  expect readings(crossed_series(), "A1, A3, C1, C3, D1")
    == ["1%", "0.625%", "0.625%", "0.25%", "0.5%"]
  expect readings(trace_pair(), "A1–A2") == ["0.01%", "0%"]
}

test "evened out, each painted well has the most that any carries, and an empty one has none" {
  expect readings(evened(short_series(control: blank)), "A1–A5") == ["1%", "1%", "1%", "1%", "0%"]
  expect readings(evened(dyed_pair(0.51)), "A1–A2") == ["1.01%", "1.01%"]
}

test "no level is shown for solvent that's in no well, or that a blank had as a control" {
  var plate = Experiment("Test")
  _ = plate.add(drug)
  add_painted(edit plate, vehicle, "A1", 1)
  expect shown_levels(plate) is not none
  plate.update(Liquid { ..plate.liquid(2), role: :blank })
  expect shown_levels(plate) is none and shown_levels(evened(plate)) is none
}

test "a level reads just as a concentration of the same value does" (amount: Amount, by: Divisor) {
  divisor = each<Divisor>(by, 1, 3, 64, 3125, 2_000_000)
  level = Fraction(amount.units, below: divisor).times(1, below: 10_000)
  (text, expected) =
    (level_text(level), Concentration(amount, divided_by: divisor).text_in(:percent))

  // These two differ only for a value that's halfway between two figures, which may go either way.
  rounded =
    [1.0 - 1e-14, 1.0 + 1e-14].map(it => "≈{strength_text(level.to_float() * it, :percent)}")
  expect text == expected or (rounded.has(text) and rounded.has(expected))
}

expect level_text(Fraction(1195, below: 100_000_000_000)) == "≈1.19e-8%"
