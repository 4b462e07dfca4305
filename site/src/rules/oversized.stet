// Finds the master mixes that hold over twice what they need.
import ./experiment { Experiment }
import ./promises { has_true_volumes, is_oversized, lists_oversized }
import ./recipes { Recipe, tube_need }
import ./steps { Step }
import ./supplies { taken_from }
import ./volume { Microliters }

pub data Oversized { tube: Size, holds: Microliters, needs: Microliters }

pub fn oversized_mixes(
  experiment: Experiment,
  recipes: [Recipe],
  steps: [Step],
) -> List<Oversized> {
  claim lists_oversized(experiment, recipes, steps, result)

  var found = List<Oversized>()
  for tube in 0..recipes.size {
    if oversized_mix(experiment, recipes, steps, tube) is some(mix) { found.push(mix) }
  }

  found
}

fn oversized_mix(
  experiment: Experiment,
  recipes: [Recipe],
  steps: [Step],
  tube: Size,
) -> Oversized? {
  claim (result is not none) == is_oversized(experiment, recipes, steps, tube)
  claim if result is some(mix) {
    mix.tube == tube and has_true_volumes(mix, experiment, steps)
  }

  if not recipes[tube].solution.is_master_mix() { return none }
  holds = Microliters.units(steps.sum(it => it.poured_into(:tube(tube))))
  needs = tube_need(taken_from(steps, :tube(tube)), experiment.settings.waste)
  if holds > needs * 2 { Oversized { tube, holds, needs } } else { none }
}
