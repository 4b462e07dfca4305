import ./plan { expect_plan_makes_plate, plan_for }

test "every example can be made, with nothing too small to pipette" {
  for example in Example.all {
    expect_plan_makes_plate(example.experiment())
    expect plan_for(example.experiment()).too_small.is_empty()
  }
}
