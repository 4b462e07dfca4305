// What the loops in plan_steps.stet keep true.
part of plan_steps

spec fn topped_up(wells_for: Map<Pour, List<Vessel>>, position: Position) -> Int {
  wells_for.entry_list()
    .sum(entry => entry.key.volume.units * entry.value.count(it => it == :well(position)))
}

spec fn carries_out(
  experiment: Experiment,
  recipes: [Recipe],
  step: Step,
  serving: Serving,
) -> Bool {
  step.source is not :well(_)
    and step.volume == serving.portion.volume
    and doses_in(experiment, recipes, step, serving.portion.doses[0]) > 0
    and every dose: Dose {
      doses_in(experiment, recipes, step, dose) == serving.portion.amount(:times(dose))
    }
    and every position: Position {
      step.targets.count(it => it == :well(position))
        == serving.positions.count(it => it == position)
    }
}

spec fn gives_as_served(
  experiment: Experiment,
  recipes: [Recipe],
  steps: [Step],
  served: [Serving],
) -> Bool {
  steps.all(it => has_purpose(experiment, recipes, it)) and every position: Position {
    every dose: Dose {
      times_given(experiment, recipes, steps, position, dose)
        == amount_served(served, position, :times(dose))
    }
  }
}

proof fn preparing_gives_nothing(experiment: Experiment, recipes: [Recipe], steps: [Step]) {
  require every step in steps { gives_no_dose(recipes, step) }
  claim every position: Position {
    every dose: Dose { times_given(experiment, recipes, steps, position, dose) == 0 }
  }
}
