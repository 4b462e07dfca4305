import json
import ../testing/painting { paint_all }
import ./grid { at }

test "a sample replaces a sample, and reagents pile up" {
  var plate = Experiment("Test")
  for liquid in [
    Liquid { name: "First", role: :sample },
    Liquid { name: "Enzyme", role: :reagent },
    Liquid { name: "Dye", role: :reagent },
    Liquid { name: "Second", role: :sample },
  ] {
    id = plate.add(liquid)
    paint_all(edit plate, "A1", id, 1)
  }

  expect plate.wells[0].doses().map(it => plate.liquid(it.liquid).name)
    == ["Second", "Enzyme", "Dye"]
}

test "a liquid that's removed leaves every well, and the others stay" {
  var plate = Experiment("Test")
  drug = plate.add(Liquid { name: "Drug", role: :sample })
  dye = plate.add(Liquid { name: "Dye", role: :reagent })
  paint_all(edit plate, "A1–B2", drug, 1)
  paint_all(edit plate, "B2", dye, 2)
  plate.remove(drug)
  expect plate.wells.count(it => not it.is_empty()) == 1
  expect plate.wells[at("B2")].doses() == [Dose { liquid: dye, concentration: Concentration(2) }]
}

test "a saved experiment reads back, unless it's been damaged" {
  var plate = Experiment("Test")
  drug = plate.add(Liquid { name: "Drug", role: :sample })
  plate.paint(0, drug, Concentration(1, divided_by: 3))
  saved = json.encode(plate)
  expect json.try_decode<Experiment>(saved) == plate
  for (sound, damaged) in [
    (`"liquid":1`, `"liquid":2`),
    (`"role":"sample"`, `"role":"reagent"`),
    (`"divisor":3`, `"divisor":30`),
    (`"liquids":[`, `"liquids":[{"id":1,"name":"Twin","role":"sample"},`),
    (`"wells":[`, `"wells":[{},`),
  ] {
    expect json.try_decode<Experiment>(saved.replace(sound, damaged)) is none
  }
}
