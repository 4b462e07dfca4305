import ./concentration { Amount }
import ./experiment { Settings, paint_all }
import ./plan { plan_for }
import ./solvent { dyed_pair, evened, short_series }

test "the strength that a warning advises is the most that can be made" {
  var plate = Experiment("Test", Settings { final_volume: 150 })
  drug = plate.add(Liquid { name: "Drug", role: :sample, stock: 100, per_well: 25 })
  paint_all(edit plate, "A1", drug, 16.6667)
  advice = obstacle_warning(plate, plan_for(plate).obstacles[0]).advice
  expect advice.starts_with("25 µL of its stock gives at most 16.6666 µM.")
  paint_all(edit plate, "A1", drug, 16.6666)
  expect plan_for(plate).obstacles.is_empty()
}

pub fn caution_titles(plate: Experiment) -> List<Text> {
  cautions(plate, plan_for(plate)).map(it => it.title)
}

test "a well may carry just the limit of solvent, and no more" {
  expect caution_titles(short_series()).is_empty() and caution_titles(dyed_pair(0.49)).is_empty()
  expect caution_titles(dyed_pair(0.5)).is_empty()
  expect caution_titles(dyed_pair(each<Amount>(0.5001, 0.51))) == ["Too much DMSO in A2"]
}

test "the wells that carry too much are named, with the switch on or off, and there are steps" {
  var plate = each(short_series(), evened(short_series()))
  plate.settings.solvent_limit = 0.3
  expect caution_titles(plate) == ["Too much DMSO in A1–A2, A4"]
  expect not plan_for(plate).steps.is_empty()
}
