import ./concentration { Amount, Concentration, Divisor, Fold }
import ./experiment { paint_all }
import ./grid { at, wells }
import ./liquid { LiquidId }
import ./stroke { Direction, Stroke }

pub const drug = Liquid { name: "Drug", role: :sample, stock: 10_000, per_well: 50, solvent: 100 }
pub const vehicle = Liquid { ..drug, name: "Vehicle", role: :negative, unit: :percent, stock: 100 }
pub const blank = Liquid { name: "Blank", role: :blank }

pub fn add_painted(edit plate: Experiment, liquid: Liquid, names: Str, amount: Amount) {
  id = plate.add(liquid)
  paint_all(edit plate, names, id, amount)
}

pub fn add_series(
  edit plate: Experiment,
  liquid: Liquid,
  names: Str,
  amount: Amount,
  fold: Fold,
  direction: Direction = :along_rows,
) {
  (id, positions) = (plate.add(liquid), wells(names))
  Stroke.filling(:series(id, amount, fold, direction), positions[0], positions[positions.size - 1])
    .apply(edit plate)
}

pub fn evened(take plate: Experiment) -> Experiment {
  plate.settings.evens_solvent = true
  plate
}

// Drug falls threefold from 1% of DMSO in A1–A3, beside a control in A4.
pub fn short_series(control: Liquid = vehicle) -> Experiment {
  var plate = Experiment("Series")
  add_series(edit plate, drug, "A1–A3", 100, 3)
  add_painted(edit plate, control, "A4", 1)
  plate
}

// Dye brings 0.5% to A1 and A2. Drug brings 0.5% more to A1, and Vehicle is in A2.
pub fn dyed_pair(vehicle_at: Amount) -> Experiment {
  var plate = Experiment("Dyed")
  dye = Liquid { name: "Dye", role: :reagent, unit: :times, stock: 100, per_well: 10, solvent: 50 }
  add_painted(edit plate, dye, "A1–A2", 1)
  add_painted(edit plate, drug, "A1", 50)
  add_painted(edit plate, vehicle, "A2", vehicle_at)
  plate
}

// Two series cross in A1–C3, where they leave no top-up, and D1 has only Drug.
pub fn crossed_series() -> Experiment {
  var plate = Experiment("Crossed")
  add_series(edit plate, drug, "A1–C3", 50, 2)
  paint_all(edit plate, "D1", 1, 50)
  inhibitor = Liquid { ..drug, name: "Inhibitor", role: :reagent }
  add_series(edit plate, inhibitor, "A1–C3", 50, 2, direction: :along_columns)
  plate
}

// A1 has 0.01% of DMSO, and the blank in A2 has none.
pub fn trace_pair() -> Experiment {
  var plate = Experiment("Trace")
  add_painted(edit plate, drug, "A1", 1)
  add_painted(edit plate, blank, "A2", 1)
  plate
}

pub fn readings(plate: Experiment, names: Str) -> List<Text> {
  levels = levels_of(plate)
  wells(names).map(it => level_text(levels[it]))
}

test "a well's level is what its liquids carry between them" {
  expect readings(short_series(), "A1–A4") == ["1%", "≈0.333%", "≈0.111%", "1%"]
  expect readings(dyed_pair(0.49), "A1–A2") == ["1%", "0.99%"]
  expect readings(dyed_pair(0.4899), "A2") == ["0.9899%"]
  expect readings(crossed_series(), "A1, A3, C1, C3, D1")
    == ["1%", "0.625%", "0.625%", "0.25%", "0.5%"]
  expect readings(trace_pair(), "A1–A2") == ["0.01%", "0%"]
}

test "evened out, each painted well has the most that any carries, and an empty one has none" {
  expect readings(evened(short_series(control: blank)), "A1–A5") == ["1%", "1%", "1%", "1%", "0%"]
  expect readings(evened(dyed_pair(0.51)), "A1–A2") == ["1.01%", "1.01%"]
}

test "no level is shown for solvent that's in no well, or that a blank had as a control" {
  var plate = Experiment("Test")
  _ = plate.add(drug)
  add_painted(edit plate, vehicle, "A1", 1)
  expect shown_levels(plate) is not none
  plate.update(Liquid { ..plate.liquid(2), role: :blank })
  expect shown_levels(plate) is none and shown_levels(evened(plate)) is none
}

test "a level reads just as a concentration of the same value does" (amount: Amount, by: Divisor) {
  divisor = each<Divisor>(by, 1, 3, 64, 3125, 2_000_000)
  level = Fraction(amount.units, below: divisor).times(1, below: 10_000)
  (text, expected) =
    (level_text(level), Concentration(amount, divided_by: divisor).text_in(:percent))

  // These two differ only for a value that's halfway between two figures, which may go either way.
  rounded =
    [1.0 - 1e-14, 1.0 + 1e-14].map(it => "≈{strength_text(level.to_float() * it, :percent)}")
  expect text == expected or (rounded.has(text) and rounded.has(expected))
}

expect level_text(Fraction(1195, below: 100_000_000_000)) == "≈1.19e-8%"

// Drug brings 1% of DMSO to A1. The control in A2 is at 1% too, but its stock is said to have none.
pub fn named_pair(name: Str = "DMSO") -> Experiment {
  var plate = evened(Experiment("Named"))
  add_painted(edit plate, Liquid { ..drug, per_well: 25 }, "A1", 100)
  add_painted(edit plate, Liquid { ..vehicle, name, per_well: 25, solvent: 0 }, "A2", 1)
  plate
}
