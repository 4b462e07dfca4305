import ../testing/painting { evened, paint_all }
import ../testing/plates { dyed_pair }
import ../testing/random_plates { random_plate }
import ./concentration { Concentration }
import ./well { Well }

test "the map has every layer of every painted well, and a blank counts as 1" {
  var plate = Experiment("Test")
  drug = plate.add(Liquid { name: "Drug", role: :sample })
  dye = plate.add(Liquid { name: "Dye", role: :reagent, unit: :times })
  vehicle = plate.add(Liquid { name: "DMSO", role: :negative, unit: :percent })
  known = plate.add(Liquid { name: "Known", role: :positive, unit: :nanomolar })
  blank = plate.add(Liquid { name: "Blank", role: :blank })
  paint_all(edit plate, "A1–A2, H12", drug, 10)
  plate.paint(grid.at("A3"), drug, Concentration(0.001, divided_by: 8))
  paint_all(edit plate, "A1–A4, H12", dye, 2)
  paint_all(edit plate, "A2, A4", vehicle, 0.5)
  paint_all(edit plate, "B1", known, 30)
  paint_all(edit plate, "C1–C2", blank, 7)

  expect plate_map_csv(plate).lines() == [
    "Well,Condition,Drug (µM),Dye (×),DMSO (%),Known (nM),Blank",
    "A1,1,10,2,0,0,0",
    "A2,2,10,2,0.5,0,0",
    "A3,3,0.000125,2,0,0,0",
    "A4,4,0,2,0.5,0,0",
    "B1,5,0,0,0,30,0",
    "C1,6,0,0,0,0,1",
    "C2,6,0,0,0,0,1",
    "H12,1,10,2,0,0,0",
  ]
}

test "the last column has each well's level of solvent" {
  expect plate_map_csv(dyed_pair(0.49)).lines() == [
    "Well,Condition,Dye (×),Drug (µM),Vehicle (%),Total DMSO (%)",
    "A1,1,1,50,0,1",
    "A2,2,1,0,0.49,0.99",
  ]
  expect plate_map_csv(evened(dyed_pair(0.49))).lines()[2] == "A2,2,1,0,0.49,1"
}

test "an empty plate's map has only its headings" {
  expect plate_map_csv(Experiment("Test")).lines() == ["Well,Condition"]
}

test "a liquid's name can't add a column, or run as a formula" {
  var plate = Experiment("Test")
  for name in [`2,4-D "old"`, "=1+1"] { _ = plate.add(Liquid { name, role: :blank }) }
  expect csv.rows(plate_map_csv(plate), ',') == [["Well", "Condition", `2,4-D "old"`, "'=1+1"]]
}

fn painted_strength(well: Well, liquid: Liquid) -> F64 {
  painted = match liquid.role.layer {
    :samples if well.sample?.liquid == liquid.id => well.sample?.concentration
    :controls if well.control?.liquid == liquid.id => well.control?.concentration
    :reagents => well.reagents.get(liquid.id)
    else => none
  }

  painted.map(it => F64(it.parts) / (F64(it.divisor) * 10_000.0)) else 0.0
}

test "any plate's map reads back as what was painted" (seed: u64) {
  set_time_limit(120s)
  plate = random_plate(seed)
  rows = csv.rows(plate_map_csv(plate), ',')
  wells = rows[1..].map(it => plate.wells[grid.at(it[0])])
  expect wells == plate.wells.filter(it => not it.is_empty())
  expect Set.of(rows.map(it => it[0])).size == rows.size

  var seen = List<Well>()
  for index, well in wells {
    row = rows[index + 1]
    if not seen.has(well) { seen.push(well) }
    expect row.size == 2 + plate.liquids.size
    expect row[1].to_int() == seen.find(well).map(it => it + 1)
    for column, liquid in plate.liquids {
      (written, painted) = (row[2 + column].to_float() else -1.0, painted_strength(well, liquid))
      expect (written - painted).abs() <= painted * 1e-12
    }
  }
}
