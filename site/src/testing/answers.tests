// What the rules make of a plate, in forms that are easy to compare.
import ../rules/experiment { Experiment }
import ../rules/labels { step_text, tube_label }
import ../rules/plan { plan_for }
import ../rules/solvent { level_text, levels_of }
import ../rules/steps { Vessel }
import ../rules/volume { Microliters }
import ../rules/warnings { cautions }
import ./painting { wells }

pub fn sentences(plate: Experiment) -> List<Text> {
  plan = plan_for(plate)
  plan.steps.map(it => step_text(plate, plan.recipes, it))
}

pub fn labels_of(plate: Experiment) -> List<Text> {
  plan_for(plate).recipes.map(it => tube_label(plate, it.solution))
}

// What's needed of each supply, and what's to fetch, in the order that they're listed in.
pub fn amounts(plate: Experiment) -> Map<Vessel, (Microliters, Microliters)> {
  needs = plan_for(plate).needs
  found = Map.of(needs, it => (it.vessel, (it.volume, it.to_fetch)))
  expect found.size == needs.size
  found
}

pub fn caution_titles(plate: Experiment) -> List<Text> {
  cautions(plate, plan_for(plate)).map(it => it.title)
}

// These wells' levels of solvent, as the page shows them.
pub fn readings(plate: Experiment, names: Str) -> List<Text> {
  levels = levels_of(plate)
  wells(names).map(it => level_text(levels[it]))
}
