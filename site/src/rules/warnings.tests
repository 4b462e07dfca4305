import ./experiment { Settings, paint_all }
import ./plan { plan_for }

test "the strength that a warning advises is the most that can be made" {
  var plate = Experiment("Test", Settings { final_volume: 150 })
  drug = plate.add(Liquid { name: "Drug", role: :sample, stock: 100, per_well: 25 })
  paint_all(edit plate, "A1", drug, 16.6667)
  advice = obstacle_warning(plate, plan_for(plate).obstacles[0]).advice
  expect advice.starts_with("25 µL of its stock gives at most 16.6666 µM.")
  paint_all(edit plate, "A1", drug, 16.6666)
  expect plan_for(plate).obstacles.is_empty()
}
