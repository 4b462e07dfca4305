import ../testing/answers { labels_of, sentences }
import ../testing/painting { add_painted, paint_all }
import ../testing/plates
import ../testing/random_plates { random_plate }
import ./liquid { Liquid }
import ./plan { plan_for }

test "each intermediate is labeled with what its steps put in it" {
  var plate = Experiment("Test")
  drug = plate.add(Liquid { name: "Drug", role: :sample, stock: 3000, per_well: 50 })
  paint_all(edit plate, "A1–B1", drug, 0.0003)

  // The stock is diluted a hundredfold twice, then tenfold, then fiftyfold, and twofold in the
  // well.
  expect sentences(plate) == [
    "99 µL of Buffer into T1",
    "1 µL of Drug stock into T1, and mix",
    "99 µL of Buffer into T2",
    "1 µL of T1 (Drug 30 µM) into T2, and mix",
    "18 µL of Buffer into T3",
    "2 µL of T2 (Drug 0.3 µM) into T3, and mix",
    "107.8 µL of Buffer into T4",
    "2.2 µL of T3 (Drug 30 nM) into T4, and mix",
    "50 µL of Buffer into each of A1–B1",
    "50 µL of T4 (Drug 0.6 nM) into each of A1–B1",
  ]
}

test "just the tubes that hold solvent have its percentage on their labels" {
  var plate = Experiment("Test")
  premixed = Liquid { name: "Salt", role: :reagent, stock: 100, per_well: 10, is_premixed: true }
  add_painted(edit plate, plates.drug, "A1–B1", 10)
  add_painted(edit plate, Liquid { name: "Serum", role: :sample }, "A2", 50)
  add_painted(edit plate, premixed, "A1–B1", 5)
  add_painted(edit plate, Liquid { ..premixed, name: "Dye", solvent: 50 }, "A1–B1", 2)
  expect labels_of(plate) == [
    "Drug 1,000 µM, total DMSO 10%",
    "Drug 20 µM, total DMSO 0.2%",
    "Serum 200 µM",
    "Salt 25 µM + Dye 10 µM, total DMSO 5%",
  ]
}

test "the shelves have every tube once, in the order of mixing" (seed: u64) {
  set_time_limit(120s)
  plate = random_plate(seed)
  recipes = plan_for(plate).recipes
  expect shelves(plate, recipes).flat_map(it => it.tubes) == List.filled_by(recipes.size, it => it)
}
