import ./plan { expect_plan_makes_plate, plan_for }
import ./warnings { cautions }

test "every example can be made, with no warning" {
  for example in Example.all {
    expect_plan_makes_plate(example.experiment())
    expect cautions(example.experiment(), plan_for(example.experiment())).is_empty()
  }
}
