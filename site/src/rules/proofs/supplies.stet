// Why safe steps can't draw more in all than a supply holds.
part of supplies

// Nothing can be poured back into a supply, so safe steps draw no more in all than it began with.
proof fn supply_only_falls(bench: Bench, steps: [Step], done: Size, vessel: Vessel) {
  require is_safe(bench, steps) and done <= steps.size and vessel is :diluent | :solvent | :stock(_)
  claim 0
    <= volume_after(bench, steps[..done], vessel)
    == supply_of(bench.experiment, vessel) - drawn_from(steps[..done], vessel)

  if done > 0 { supply_only_falls(bench, steps, done - 1, vessel) }
}

pub proof fn supplies_last(bench: Bench, steps: [Step]) {
  require is_safe(bench, steps)
  claim every vessel: Vessel {
    if vessel is :diluent | :solvent | :stock(_) {
      0
        <= drawn_for_wells(steps, vessel)
        <= drawn_from(steps, vessel)
        <= supply_of(bench.experiment, vessel)
    }
  }

  prove every vessel: Vessel {
    if vessel is :diluent | :solvent | :stock(_) {
      drawn_from(steps, vessel) <= supply_of(bench.experiment, vessel)
    }
  } by {
    if vessel is :diluent | :solvent | :stock(_) {
      supply_only_falls(bench, steps, steps.size, vessel)
    }
  }
}
