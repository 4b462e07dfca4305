import ../testing/answers { readings }
import ../testing/model { expect_plan_makes_plate }
import ./controls { unmatched_samples }
import ./gaps { control_gaps }
import ./grid { ranges }
import ./plan { plan_for }
import ./warnings { cautions }

test "every example can be made, with no warning" {
  for example in Example.all {
    expect_plan_makes_plate(example.experiment())
    expect cautions(example.experiment(), plan_for(example.experiment())).is_empty()
  }
}

test "the opening example is evened out at 1%, in few more tubes than it had" {
  var plate = Example.dose_response.experiment()
  expect readings(plate, "A1–F12, H1–H3") == List.filled(75, Text("1%"))
  expect control_gaps(plate).map(it => ranges(it.positions)) == ["H1–H3"]
  expect unmatched_samples(plate).is_empty() and plan_for(plate).recipes.size <= 29

  plate.settings.evens_solvent = false
  expect readings(plate, "A12") == ["0.5%"] and ranges(unmatched_samples(plate)) == "A2–F10"
  expect plan_for(plate).recipes.size == 26
}
