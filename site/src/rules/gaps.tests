import ../testing/painting { paint_all }
import ./concentration { Concentration }
import ./grid { at, ranges }

fn painted(names: Str) -> Experiment {
  var plate = Experiment("Test")
  drug = plate.add(Liquid { name: "Drug", role: :sample })
  paint_all(edit plate, names, drug, 1)
  plate
}

fn flags(plate: Experiment) -> List<Text> {
  control_gaps(plate).map(it => "{it.kind.name}: {ranges(it.positions)}")
}

test "a control that shares a well with a sample serves nobody, and that sample is flagged" {
  var plate = painted("A1–A2")
  vehicle = plate.add(Liquid { name: "Vehicle", role: :negative })
  paint_all(edit plate, "A2", vehicle, 1)
  expect flags(plate) == ["negative: A1–A2"]
}

test "wells share a flag if their reagents match, in whatever order those were painted" {
  var plate = painted("A1–A4")
  dye = plate.add(Liquid { name: "Dye", role: :reagent })
  salt = plate.add(Liquid { name: "Salt", role: :reagent })
  paint_all(edit plate, "A1", dye, 1)
  paint_all(edit plate, "A1–A3", salt, 1)
  paint_all(edit plate, "A2", dye, 1)
  paint_all(edit plate, "A3", dye, 1.0001)
  expect flags(plate) == ["negative: A1–A2", "negative: A3", "negative: A4"]
}

test "a plate with no control gets blanks, in the next empty wells" {
  var plate = painted("A2, H10–H12")
  gap = control_gaps(plate)[0]
  expect ranges(gap.room(plate)) == "A1, A3–A4"
  gap.fill(edit plate)
  expect control_gaps(plate).is_empty() and plate.liquids.map(it => it.name) == ["Drug", "Blank"]
}

test "no control is offered on a full plate, or for a positive one that's never been painted" {
  full = painted("A1–H12")
  expect control_gaps(full).map(it => it.room(full).size) == [0]

  var plate = painted("A1")
  plate.settings.needs_positive_control = true
  expect control_gaps(plate).map(it => it.room(plate).size) == [1, 0]
}

test "the last empty well is offered, and gets the control at the strength that's in use" {
  var plate = painted("A3–A12, B1–H12")
  dye = plate.add(Liquid { name: "Dye", role: :reagent })
  vehicle = plate.add(Liquid { name: "Vehicle", role: :negative })
  paint_all(edit plate, "A1", vehicle, 0.5)
  paint_all(edit plate, "A3–A5", dye, 2)

  var expected = copy plate
  paint_all(edit expected, "A2", vehicle, 0.5)
  paint_all(edit expected, "A2", dye, 2)
  control_gaps(plate)[0].fill(edit plate)
  expect plate == expected
}

test "a new blank doesn't take another liquid's name, and matches one that's painted by hand" {
  var plate = painted("A1")
  _ = plate.add(Liquid { name: "blank", role: :reagent })
  control_gaps(plate)[0].fill(edit plate)
  expect plate.liquids.map(it => it.name) == ["Drug", "blank", "Blank control"]
  plate.paint(at("H1"), plate.liquids[2].id, Concentration(9))
  expect plate.wells[at("A2")] == plate.wells[at("H1")]
}
