import ../testing/painting { add_painted, evened, paint_all }
import ../testing/plates { dyed_pair, screening_plate, short_series, trace_pair }
import ./grid { ranges }
import ./liquid { Liquid }

test "a control counts only with the same reagents, and no sample" {
  var plate = Experiment("Test")
  drug = plate.add(Liquid { name: "Drug", role: :sample })
  dye = plate.add(Liquid { name: "Dye", role: :reagent })
  vehicle = plate.add(Liquid { name: "Vehicle", role: :negative })
  paint_all(edit plate, "A1", drug, 5)
  paint_all(edit plate, "A1", dye, 2)
  tested = plate.wells[0]

  paint_all(edit plate, "H1", vehicle, 1)
  expect missing_controls(plate, tested) == [:negative]
  paint_all(edit plate, "H1", dye, 3)
  expect missing_controls(plate, tested) == [:negative]
  paint_all(edit plate, "H1", dye, 2)
  expect missing_controls(plate, tested).is_empty()
  paint_all(edit plate, "H1", drug, 5)
  expect missing_controls(plate, tested) == [:negative]
}

test "each kind of control stands only for itself, and a blank is a negative one" {
  var plate = Experiment("Test")
  plate.settings.needs_positive_control = true
  drug = plate.add(Liquid { name: "Drug", role: :sample })
  known = plate.add(Liquid { name: "Known", role: :positive })
  blank = plate.add(Liquid { name: "Blank", role: :blank })
  paint_all(edit plate, "A1", drug, 5)
  expect missing_controls(plate, plate.wells[0]) == [:negative, :positive]
  paint_all(edit plate, "A2", known, 1)
  expect missing_controls(plate, plate.wells[0]) == [:negative]
  paint_all(edit plate, "A2", blank, 1)
  expect missing_controls(plate, plate.wells[0]) == [:positive]
  expect missing_controls(plate, plate.wells[1]).is_empty()
}

fn unmatched(plate: Experiment) -> Text { ranges(unmatched_samples(plate)) }

test "a sample needs a negative control with its level of solvent, which evening out gives it" {
  uneven = [short_series(), short_series(control: plates.blank), screening_plate()]
  expect uneven.map(it => unmatched(it)) == ["A2–A3", "A1–A3", "A2–H11"]
  expect uneven.all(it => unmatched(evened(it)) == "")
}

test "a control may be just 0.01 percentage point off, either way" {
  expect [dyed_pair(0.49), dyed_pair(0.51), trace_pair()].all(it => unmatched(it) == "")
  expect [dyed_pair(0.4899), dyed_pair(0.5101)].all(it => unmatched(it) == "A1")
}

test "any one of a sample's own negative controls will do, and no other well" {
  var plate = short_series()
  add_painted(edit plate, Liquid { ..plates.vehicle, role: :positive }, "B1", 0.11)
  paint_all(edit plate, "B2", 2, 0.11)
  add_painted(edit plate, Liquid { name: "Dye", role: :reagent }, "B2", 1)
  paint_all(edit plate, "B3", 2, 0.33)
  expect unmatched(plate) == "A3"

  // A sample with no control at all has the other flag.
  plate.remove(2)
  expect unmatched(plate) == ""
}
