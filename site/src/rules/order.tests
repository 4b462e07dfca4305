import ../testing/painting { paint_all }
import ../testing/random_plates { random_plate }
import ./concentration { Concentration }
import ./grid { ranges }
import ./liquid { Liquid, Role }
import ./portions { top_up }
import ./preparation { preparation_for }
import ./volume { volume_text }

fn describe(plate: Experiment) -> List<Text> {
  preparation_for(plate).servings.map(serving => {
    names = serving.portion.doses.map(it => plate.liquid(it.liquid).name).join(" + ")
    "{volume_text(serving.portion.volume)} {names} to {ranges(serving.positions)}"
  })
}

test "samples go first, from weak to strong, and reagents last, in their listed order" {
  var plate = Experiment("Test")
  starter = plate.add(Liquid { name: "Starter", role: :reagent, per_well: 5 })
  dye = plate.add(Liquid { name: "Dye", role: :reagent, per_well: 10, is_premixed: true })
  salt = plate.add(Liquid { name: "Salt", role: :reagent, per_well: 20, is_premixed: true })
  blank = plate.add(Liquid { name: "Blank", role: :blank })
  drug = plate.add(Liquid { name: "Drug", role: :sample })
  for id in [starter, dye, salt] { paint_all(edit plate, "A1–A3", id, 1) }
  paint_all(edit plate, "A1", drug, 9)
  paint_all(edit plate, "A2", drug, 3)
  paint_all(edit plate, "A3", blank, 1)
  plate.reorder([dye, salt, starter])

  expect describe(plate) == [
    "25 µL Drug to A2",
    "25 µL Drug to A1",
    "30 µL Dye + Salt to A1–A3",
    "5 µL Starter to A1–A3",
  ]
  expect plate.wells[..4].map(it => volume_text(top_up(plate, it)))
    == ["40 µL", "40 µL", "65 µL", "0 µL"]
}

test "controls go between the samples and the reagents, and only reagents are premixed" {
  var plate = Experiment("Test")
  for (name, role) in [("Dye", Role.reagent), ("Vehicle", Role.negative), ("Drug", Role.sample)] {
    id = plate.add(Liquid { name, role, is_premixed: true })
    paint_all(edit plate, "A1", id, 1)
  }

  expect describe(plate) == ["25 µL Drug to A1", "25 µL Vehicle to A1", "25 µL Dye to A1"]
}

test "a master mix takes the turn of its earliest reagent" {
  var plate = Experiment("Test")
  dye = plate.add(Liquid { name: "Dye", role: :reagent, is_premixed: true })
  salt = plate.add(Liquid { name: "Salt", role: :reagent, is_premixed: true })
  starter = plate.add(Liquid { name: "Starter", role: :reagent })
  for id in [dye, salt, starter] { paint_all(edit plate, "A1", id, 1) }
  plate.reorder([salt, starter, dye])
  expect describe(plate) == ["50 µL Dye + Salt to A1", "25 µL Starter to A1"]
}

test "master mixes go from weak to strong in a reagent that isn't their first" {
  var plate = Experiment("Test")
  enzyme = plate.add(Liquid { name: "Taq", role: :reagent, is_premixed: true })
  salt = plate.add(Liquid { name: "Mg", role: :reagent, is_premixed: true })
  paint_all(edit plate, "A1–A2", enzyme, 10)
  paint_all(edit plate, "A1", salt, 80)
  paint_all(edit plate, "A2", salt, 40)
  expect describe(plate) == ["50 µL Taq + Mg to A2", "50 µL Taq + Mg to A1"]
}

test "of two portions of the same liquids, the later is stronger in something" (seed: u64) {
  set_time_limit(120s)
  portions = preparation_for(random_plate(seed)).servings.map(it => it.portion.doses)
  for index, later in portions {
    for earlier in portions[..index] {
      if earlier.map(it => it.liquid) != later.map(it => it.liquid) { continue }
      expect any i in 0..later.size {
        is_stronger(later[i].concentration, earlier[i].concentration)
      }
    }
  }
}

fn is_stronger(a: Concentration, b: Concentration) -> Bool {
  i128(a.parts) * b.divisor > i128(b.parts) * a.divisor
}

test "the settling order differs only in where the premixed reagents are" {
  var plate = Experiment("Test")
  for is_premixed in [true, false, true, false] {
    _ = plate.add(Liquid { name: "Any", role: :reagent, is_premixed })
  }

  for role in [Role.negative, Role.sample] { _ = plate.add(Liquid { name: "Any", role }) }
  plate.reorder([4, 3, 2, 1])
  expect pipetting_order(plate).liquids() == [6, 5, 4, 3, 2, 1]
  expect settling_order(plate).liquids() == [6, 5, 1, 3, 4, 2]
}
