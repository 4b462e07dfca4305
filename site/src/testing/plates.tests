// The liquids and the plates that several files of tests use.
import ../rules/concentration { Amount }
import ../rules/experiment { Experiment, Settings }
import ../rules/grid { row_name }
import ../rules/liquid { Liquid }
import ../rules/volume { Microliters }
import ./painting { add_painted, add_series, evened, paint_all }

// Drug and Vehicle come in neat solvent.
pub const drug = Liquid { name: "Drug", role: :sample, stock: 10_000, per_well: 50, solvent: 100 }
pub const vehicle = Liquid { ..drug, name: "Vehicle", role: :negative, unit: :percent, stock: 100 }
pub const blank = Liquid { name: "Blank", role: :blank }

pub const cells = Liquid {
  name: "Cells",
  role: :reagent,
  unit: :cells_per_ml,
  stock: 1_000_000,
  per_well: 50,
}

// Four wells, which each get 50 µL of a drug, 10 µL of an undiluted dye and 40 µL of buffer.
pub fn small_plate() -> Experiment {
  var plate = Experiment("Small")
  sample = plate.add(Liquid { name: "Drug", role: :sample, stock: 10_000, per_well: 50 })
  dye = plate.add(Liquid {
    name: "Dye",
    role: :reagent,
    color: :green,
    unit: :times,
    stock: 10,
    per_well: 10,
  })

  paint_all(edit plate, "A1–B1", sample, 10)
  paint_all(edit plate, "A2–B2", sample, 5)
  paint_all(edit plate, "A1–B2", dye, 1)
  plate
}

// A drug with no solvent is at 100 µM in these wells, and the edge wells aren't filled.
pub fn drug_plate(names: Str = "B2–G11", settings: Settings = Settings {}) -> Experiment {
  var plate = Experiment("Edges", settings)
  add_painted(edit plate, Liquid { name: "Drug", role: :sample, per_well: 50 }, names, 100)
  plate
}

// Four wells, which each get 10 µL of undiluted ATP, and 90 µL of diluent.
pub fn atp_plate(on_hand: Microliters, settings: Settings = Settings {}) -> Experiment {
  var plate = Experiment("Test", settings)
  atp = plate.add(Liquid { name: "ATP", role: :reagent, stock: 100, on_hand, per_well: 10 })
  paint_all(edit plate, "A1–A4", atp, 10)
  plate
}

// Wells of 20 µL, which each get 10 µL of an undiluted Mix, premixed with one other reagent.
pub fn qpcr_plate(wells: Str, other: Liquid, amount: Amount) -> Experiment {
  var plate = Experiment("qPCR", Settings { final_volume: 20 })
  mix = Liquid { name: "Mix", role: :reagent, unit: :times, stock: 2, per_well: 10 }
  ids = [mix, other].map(it => plate.add(Liquid { ..it, is_premixed: true }))
  paint_all(edit plate, wells, ids[0], 1)
  paint_all(edit plate, wells, ids[1], amount)
  plate
}

pub fn enzyme_plate(wells: Str) -> Experiment {
  enzyme = Liquid { name: "Enzyme", role: :reagent, unit: :times, stock: 200, per_well: 0.1 }
  qpcr_plate(wells, enzyme, 1)
}

// Drug falls threefold from 1% of DMSO in A1–A3, beside a control in A4.
pub fn short_series(control: Liquid = vehicle) -> Experiment {
  var plate = Experiment("Series")
  add_series(edit plate, drug, "A1–A3", 100, 3)
  add_painted(edit plate, control, "A4", 1)
  plate
}

// Dye brings 0.5% to A1 and A2. Drug brings 0.5% more to A1, and Vehicle is in A2.
pub fn dyed_pair(vehicle_at: Amount) -> Experiment {
  var plate = Experiment("Dyed")
  dye = Liquid { name: "Dye", role: :reagent, unit: :times, stock: 100, per_well: 10, solvent: 50 }
  add_painted(edit plate, dye, "A1–A2", 1)
  add_painted(edit plate, drug, "A1", 50)
  add_painted(edit plate, vehicle, "A2", vehicle_at)
  plate
}

// Two series cross in A1–C3, where they leave no top-up, and D1 has only Drug.
pub fn crossed_series() -> Experiment {
  var plate = Experiment("Crossed")
  add_series(edit plate, drug, "A1–C3", 50, 2)
  paint_all(edit plate, "D1", 1, 50)
  inhibitor = Liquid { ..drug, name: "Inhibitor", role: :reagent }
  add_series(edit plate, inhibitor, "A1–C3", 50, 2, direction: :along_columns)
  plate
}

// A1 has 0.01% of DMSO, and the blank in A2 has none.
pub fn trace_pair() -> Experiment {
  var plate = Experiment("Trace")
  add_painted(edit plate, drug, "A1", 1)
  add_painted(edit plate, blank, "A2", 1)
  plate
}

// Drug brings 1% of DMSO to A1. The control in A2 is at 1% too, but its stock is said to have none.
pub fn named_pair(name: Str = "DMSO") -> Experiment {
  var plate = evened(Experiment("Named"))
  add_painted(edit plate, Liquid { ..drug, per_well: 25 }, "A1", 100)
  add_painted(edit plate, Liquid { ..vehicle, name, per_well: 25, solvent: 0 }, "A2", 1)
  plate
}

// B1 lacks 1 µL of DMSO, and has only its top-up to put it in.
pub fn serum_plate(per_well: Microliters) -> Experiment {
  var plate = Experiment("Serum")
  serum = Liquid { name: "Serum", role: :sample, unit: :percent, stock: 100, per_well }
  add_painted(edit plate, drug, "A1", 100)
  add_painted(edit plate, serum, "B1", 10)
  evened(plate)
}

// Eight compounds have a row each, and the cells leave no top-up.
pub fn screening_plate() -> Experiment {
  var plate = Experiment("Screen")
  for row in 0..8 {
    name = row_name(row)
    add_series(edit plate, Liquid { ..drug, name: "Drug {name}" }, "{name}1–{name}11", 10, 3)
  }

  add_painted(edit plate, vehicle, "A12–H12", 0.1)
  add_painted(edit plate, cells, "A1–H12", 50_000)
  plate
}

// Drug and drug share a name, which the form would refuse.
pub fn plate_with_twins() -> Experiment {
  var plate = small_plate()
  _ = plate.add(Liquid { name: "drug", role: :sample })
  plate
}
