import ./experiment { paint_all }
import ./liquid { Liquid }

test "a control counts only with the same reagents, and no sample" {
  var plate = Experiment("Test")
  drug = plate.add(Liquid { name: "Drug", role: :sample })
  dye = plate.add(Liquid { name: "Dye", role: :reagent })
  vehicle = plate.add(Liquid { name: "Vehicle", role: :negative })
  paint_all(edit plate, "A1", drug, 5)
  paint_all(edit plate, "A1", dye, 2)
  tested = plate.wells[0]

  paint_all(edit plate, "H1", vehicle, 1)
  expect missing_controls(plate, tested) == [:negative]
  paint_all(edit plate, "H1", dye, 3)
  expect missing_controls(plate, tested) == [:negative]
  paint_all(edit plate, "H1", dye, 2)
  expect missing_controls(plate, tested).is_empty()
  paint_all(edit plate, "H1", drug, 5)
  expect missing_controls(plate, tested) == [:negative]
}

test "each kind of control stands only for itself, and a blank is a negative one" {
  var plate = Experiment("Test")
  plate.settings.needs_positive_control = true
  drug = plate.add(Liquid { name: "Drug", role: :sample })
  known = plate.add(Liquid { name: "Known", role: :positive })
  blank = plate.add(Liquid { name: "Blank", role: :blank })
  paint_all(edit plate, "A1", drug, 5)
  expect missing_controls(plate, plate.wells[0]) == [:negative, :positive]
  paint_all(edit plate, "A2", known, 1)
  expect missing_controls(plate, plate.wells[0]) == [:negative]
  paint_all(edit plate, "A2", blank, 1)
  expect missing_controls(plate, plate.wells[0]) == [:positive]
  expect missing_controls(plate, plate.wells[1]).is_empty()
}
