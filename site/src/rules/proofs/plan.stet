// What the loops in plan.stet keep true.
part of plan

spec fn topped_up(wells_for: Map<Pour, List<Vessel>>, position: Position) -> Int {
  wells_for.entry_list()
    .sum(entry => entry.key.volume.units * entry.value.count(it => it == :well(position)))
}

spec fn carries_out(
  experiment: Experiment,
  recipes: [Recipe],
  step: Step,
  serving: Serving,
) -> Bool {
  step.source is not :well(_)
    and step.volume == serving.portion.volume
    and doses_in(experiment, recipes, step, serving.portion.doses[0]) > 0
    and every dose: Dose {
      doses_in(experiment, recipes, step, dose) == serving.portion.amount(:times(dose))
    }
    and every position: Position {
      step.targets.count(it => it == :well(position))
        == serving.positions.count(it => it == position)
    }
}

spec fn gives_as_served(
  experiment: Experiment,
  recipes: [Recipe],
  steps: [Step],
  served: [Serving],
) -> Bool {
  steps.all(it => has_purpose(experiment, recipes, it)) and every position: Position {
    every dose: Dose {
      times_given(experiment, recipes, steps, position, dose)
        == amount_served(served, position, :times(dose))
    }
  }
}

proof fn preparing_gives_nothing(experiment: Experiment, recipes: [Recipe], steps: [Step]) {
  require every step in steps { gives_no_dose(recipes, step) }
  claim every position: Position {
    every dose: Dose { times_given(experiment, recipes, steps, position, dose) == 0 }
  }
}

// Nothing can be poured back into a supply, so safe steps draw no more in all than it began with.
proof fn supply_only_falls(bench: Bench, steps: [Step], done: Size, vessel: Vessel) {
  require is_safe(bench, steps) and done <= steps.size and vessel is :diluent | :solvent | :stock(_)
  claim 0
    <= volume_after(bench, steps[..done], vessel)
    == supply_of(bench.experiment, vessel) - drawn_from(steps[..done], vessel)

  if done > 0 { supply_only_falls(bench, steps, done - 1, vessel) }
}

proof fn supplies_last(bench: Bench, steps: [Step]) {
  require is_safe(bench, steps)
  claim every vessel: Vessel {
    if vessel is :diluent | :solvent | :stock(_) {
      0
        <= drawn_for_wells(steps, vessel)
        <= drawn_from(steps, vessel)
        <= supply_of(bench.experiment, vessel)
    }
  }

  prove every vessel: Vessel {
    if vessel is :diluent | :solvent | :stock(_) {
      drawn_from(steps, vessel) <= supply_of(bench.experiment, vessel)
    }
  } by {
    if vessel is :diluent | :solvent | :stock(_) {
      supply_only_falls(bench, steps, steps.size, vessel)
    }
  }
}
