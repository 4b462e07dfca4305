import ../testing/painting { paint_all }
import ./concentration { Concentration }
import ./experiment { Experiment }
import ./grid { at, ranges }
import ./liquid { Liquid }

fn groups(plate: Experiment) -> List<Text> {
  conditions(plate.wells).map(it => ranges(it.positions))
}

test "an empty plate has no conditions" { expect groups(Experiment("Test")).is_empty() }

test "any difference keeps wells apart, but the order of painting doesn't" {
  var plate = Experiment("Test")
  drug = plate.add(Liquid { name: "Drug", role: :sample })
  dye = plate.add(Liquid { name: "Dye", role: :reagent })
  salt = plate.add(Liquid { name: "Salt", role: :reagent })
  paint_all(edit plate, "A1–A6", drug, 5)
  paint_all(edit plate, "A1", dye, 1)
  paint_all(edit plate, "A1–A4", salt, 1)
  paint_all(edit plate, "A2", dye, 1)
  paint_all(edit plate, "A3", dye, 1.0001)
  plate.paint(at("H12"), drug, Concentration(10, divided_by: 2))
  expect groups(plate) == ["A1–A2", "A3", "A4", "A5–A6, H12"]
}

test "blanks match whatever the brush was set to" {
  var plate = Experiment("Test")
  blank = plate.add(Liquid { name: "Blank", role: :blank })
  paint_all(edit plate, "A1", blank, 5)
  paint_all(edit plate, "A2", blank, 7)
  expect groups(plate) == ["A1–A2"]
}

test "a control's wells all match once it's been changed to a blank" {
  var plate = Experiment("Test")
  id = plate.add(Liquid { name: "Vehicle", role: :negative })
  paint_all(edit plate, "A1", id, 5)
  paint_all(edit plate, "A2", id, 7)
  plate.update(Liquid { id, name: "Vehicle", role: :blank })
  expect groups(plate) == ["A1–A2"]
}
