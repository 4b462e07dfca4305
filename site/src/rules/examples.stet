// Finished plates to learn from.
import ./experiment { Experiment, Settings }
import ./grid { at }
import ./liquid { Liquid }
import ./stroke { Effect, Stroke }

pub table Example | title: Str {
  dose_response   | "Kinase dose response"
  standard_curve  | "qPCR standard curve"
  checkerboard    | "Antibiotic checkerboard"
}

pub fn Example.experiment(self) -> Experiment {
  var plate = Experiment(@title)
  match self {
    :dose_response => dose_response(edit plate)
    :standard_curve => standard_curve(edit plate)
    :checkerboard => checkerboard(edit plate)
  }

  plate
}

fn fill(edit plate: Experiment, from: Str, to: Str, effect: Effect) {
  Stroke.filling(effect, at(from), at(to)).apply(edit plate)
}

// Row H tries more ATP, and has no control for that, so that a newcomer sees a flag.
fn dose_response(edit plate: Experiment) {
  plate.settings.evens_solvent = true
  compound = Liquid { name: "Compound A", role: :sample, stock: 10_000, on_hand: 50, solvent: 100 }
  first = plate.add(compound)
  second = plate.add(Liquid { ..compound, name: "Compound B", color: :rose, stock: 5000 })
  kinase = plate.add(Liquid {
    name: "Kinase",
    role: :reagent,
    color: :teal,
    unit: :nanomolar,
    stock: 20_000,
    on_hand: 20,
  })

  atp = plate.add(Liquid { name: "ATP", role: :reagent, color: :violet, stock: 10_000 })
  vehicle = plate.add(Liquid {
    name: "DMSO",
    role: :negative,
    color: :slate,
    unit: :percent,
    stock: 100,
    solvent: 100,
  })

  inhibitor = plate.add(Liquid {
    name: "Staurosporine",
    role: :positive,
    color: :green,
    on_hand: 25,
    solvent: 100,
  })

  fill(edit plate, "A1", "C10", :series(first, 100, 3, :along_rows))
  fill(edit plate, "D1", "F10", :series(second, 50, 2, :along_rows))
  fill(edit plate, "A11", "F11", :block(vehicle, 1))
  fill(edit plate, "A12", "F12", :block(inhibitor, 5))
  fill(edit plate, "A1", "F12", :block(kinase, 2))
  fill(edit plate, "A1", "F12", :block(atp, 10))
  fill(edit plate, "H1", "H3", :block(first, 100))
  fill(edit plate, "H1", "H3", :block(kinase, 2))
  fill(edit plate, "H1", "H3", :block(atp, 500))
}

fn standard_curve(edit plate: Experiment) {
  plate.settings = Settings {
    final_volume: 20,
    well_capacity: 200,
    diluent: "Water",
    diluent_on_hand: 5000,
  }

  template = Liquid {
    name: "Standard",
    role: :sample,
    unit: :copies_per_ul,
    stock: 100_000_000,
    on_hand: 30,
    per_well: 5,
  }

  premixed = Liquid {
    name: "SYBR mix",
    role: :reagent,
    color: :green,
    unit: :times,
    stock: 2,
    per_well: 10,
    is_premixed: true,
  }

  standard = plate.add(template)
  liver = plate.add(Liquid {
    ..template,
    name: "Liver cDNA",
    color: :orange,
    unit: :ug_per_ml,
    stock: 50,
  })

  kidney =
    plate.add(Liquid { ..template, name: "Kidney cDNA", color: :rose, unit: :ug_per_ml, stock: 40 })
  dye = plate.add(premixed)
  primers = plate.add(Liquid {
    ..premixed,
    name: "Primers",
    color: :violet,
    unit: :micromolar,
    stock: 10,
    per_well: 5,
  })

  no_template = plate.add(Liquid { name: "No template", role: :blank, color: :slate })

  fill(edit plate, "A1", "G3", :series(standard, 1_000_000, 10, :along_columns))
  fill(edit plate, "A5", "D7", :series(liver, 5, 5, :along_columns))
  fill(edit plate, "A9", "D11", :series(kidney, 5, 5, :along_columns))
  fill(edit plate, "H1", "H3", :block(no_template, 1))
  for (from, to) in [("A1", "H3"), ("A5", "D7"), ("A9", "D11")] {
    fill(edit plate, from, to, :block(dye, 1))
    fill(edit plate, from, to, :block(primers, 0.4))
  }
}

fn checkerboard(edit plate: Experiment) {
  plate.settings = Settings { final_volume: 200, pipette_minimum: 2, diluent: "Broth" }
  drug = Liquid {
    name: "Ampicillin",
    role: :sample,
    color: :orange,
    unit: :ug_per_ml,
    stock: 50_000,
    per_well: 50,
  }

  ampicillin = plate.add(drug)
  sulbactam = plate.add(Liquid { ..drug, name: "Sulbactam", role: :reagent, color: :blue })
  cells = plate.add(Liquid {
    name: "E. coli",
    role: :reagent,
    color: :lime,
    unit: :cells_per_ml,
    stock: 100_000_000,
    per_well: 100,
  })

  growth = plate.add(Liquid { name: "No ampicillin", role: :blank, color: :slate })

  fill(edit plate, "A1", "H11", :series(ampicillin, 128, 2, :along_rows))
  fill(edit plate, "A1", "G12", :series(sulbactam, 32, 2, :along_columns))
  fill(edit plate, "A1", "H12", :block(cells, 500_000))
  fill(edit plate, "A12", "H12", :block(growth, 1))
}
