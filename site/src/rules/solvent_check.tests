import ../testing/painting { evened }
import ../testing/plates { short_series, trace_pair }
import ./plan { plan_for }
import ./volume { Microliters }

test "a plate's steps pass only for the levels that they were made for" {
  (plain, even) = (short_series(), evened(short_series()))
  expect ends_at_levels(plain, plan_for(plain).steps) and ends_at_levels(even, plan_for(even).steps)
  expect not ends_at_levels(plain, plan_for(even).steps)
  expect not ends_at_levels(even, plan_for(plain).steps)
}

test "a well passes within a hundredth of its level, and no further" {
  (volume, passes) = each<(Microliters, Bool)>((0.98, false), (1, true), (1.02, false))
  plate = evened(trace_pair())
  var steps = plan_for(plate).steps
  for edit step in steps {
    if step.source == :tube(0) and step.targets == [:well(1)] { step.volume = volume }
  }

  expect ends_at_levels(plate, steps) == passes
}
