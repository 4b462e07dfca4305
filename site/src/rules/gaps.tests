import ./experiment { paint_all }
import ./grid { ranges }

fn painted(names: Str) -> Experiment {
  var plate = Experiment("Test")
  drug = plate.add(Liquid { name: "Drug", role: :sample })
  paint_all(edit plate, names, drug, 1)
  plate
}

test "a plate with no control gets blanks, in the next empty wells" {
  var plate = painted("A2, H10–H12")
  gap = control_gaps(plate)[0]
  expect ranges(gap.room(plate)) == "A1, A3–A4"
  gap.fill(edit plate)
  expect control_gaps(plate).is_empty() and plate.liquids.map(it => it.name) == ["Drug", "Blank"]
}

test "no control is offered on a full plate, or for a positive one that's never been painted" {
  full = painted("A1–H12")
  expect control_gaps(full).map(it => it.room(full).size) == [0]

  var plate = painted("A1")
  plate.settings.needs_positive_control = true
  expect control_gaps(plate).map(it => it.room(plate).size) == [1, 0]
}
