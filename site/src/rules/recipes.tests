import ./experiment { paint_all }
import ./liquid { Liquid }
import ./portions { servings }

// Each tube's ingredients, followed by its diluent.
fn volumes(plate: Experiment) -> List<List<Microliters>> {
  recipes_for(plate, servings(plate))
    .map(tube => tube.ingredients.map(it => it.volume) + [tube.diluent])
}

test "each tube of a series holds enough for its wells, for the next tube and for waste" {
  var plate = Experiment("Test")
  drug = plate.add(Liquid { name: "Drug", role: :sample, stock: 1000, per_well: 50 })
  paint_all(edit plate, "A1–B1", drug, 100)
  paint_all(edit plate, "A2–B2", drug, 50)
  paint_all(edit plate, "A3–B3", drug, 25)

  // The last needs 110 µL, the middle one (100 + 55) × 1.1, and the first (100 + 86) × 1.1.
  expect volumes(plate) == [[41, 164], [86, 86], [55, 55]]
}

test "even the steepest series is made from tube to tube" {
  var plate = Experiment("Test")
  drug = plate.add(Liquid { name: "Drug", role: :sample, stock: 1000, per_well: 50 })
  paint_all(edit plate, "A1–B1", drug, 100)
  paint_all(edit plate, "A2–B2", drug, 5)

  // The second takes a twentieth of its 110 µL from the first, which needs (100 + 5.5) × 1.1.
  expect volumes(plate) == [[24, 96], [5.5, 104.5]]
}

test "too little stock to measure is diluted first, in as many tubes as it takes" {
  var plate = Experiment("Test")
  drug = plate.add(Liquid { name: "Drug", role: :sample, stock: 100_000, per_well: 50 })
  paint_all(edit plate, "A1–B1", drug, 1)

  // 110 µL at 2 µM would take 0.0022 µL of the stock, which is 2.2 µL of a thousandth of it.
  expect volumes(plate) == [[1, 99], [2, 18], [2.2, 107.8]]
}

test "premixed reagents share a tube, and one of them can need an intermediate" {
  var plate = Experiment("Test")
  dye = plate.add(Liquid { name: "Dye", role: :reagent, stock: 10_000, is_premixed: true })
  salt = plate.add(Liquid { name: "Salt", role: :reagent, stock: 10, is_premixed: true })
  for id in [dye, salt] { paint_all(edit plate, "A1–A10", id, 1) }
  expect volumes(plate) == [[2, 18], [1.1, 110, 438.9]]
}

test "a stock that's already the right strength needs no tube" {
  var plate = Experiment("Test")
  drug = plate.add(Liquid { name: "Drug", role: :sample, stock: 1000, per_well: 25 })
  paint_all(edit plate, "A1", drug, 250)
  expect volumes(plate).is_empty()
}
