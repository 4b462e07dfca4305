// The terms that the claims of `plan_for` and of its stages are written in. These never run. Some
// look like the code that they judge, and have to stay apart from it, or one slip would change
// both. An Int that's a volume is in hundredths of a microliter.
import ./edges { is_edge_to_fill }
import ./experiment { Experiment }
import ./grid { Position }
import ./oversized { Oversized }
import ./plan { Plan }
import ./portions { is_neat }
import ./recipes { Recipe }
import ./steps { Step, Vessel, change_in, supply_of }
import ./supplies { Need }
import ./well { Dose }

// What the steps leave in each well.

pub spec fn gain(steps: [Step], position: Position) -> Int {
  steps.sum(it => change_in(:well(position), it))
}

pub spec fn planned_volume(experiment: Experiment, position: Position) -> Int {
  if experiment.wells[position].is_empty() {
    edge_fill(experiment, position)
  } else {
    experiment.settings.final_volume.units
  }
}

pub spec fn edge_fill(experiment: Experiment, position: Position) -> Int {
  if is_edge_to_fill(experiment, position) { 20_000 } else { 0 }
}

pub spec fn ends_with_edges(experiment: Experiment, steps: [Step]) -> Bool {
  if every position: Position { not is_edge_to_fill(experiment, position) } { return true }
  last = steps.last() else return false
  last.source == :diluent and every position: Position {
    change_in(:well(position), last) == edge_fill(experiment, position)
  }
}

// Which doses the steps give.

// How many times a step gives each target this dose, from a stock that's just strong enough or a
// tube that's labeled for it. That a tube is mixed to match its label is only tested.
pub spec fn doses_in(experiment: Experiment, recipes: [Recipe], step: Step, dose: Dose) -> Int {
  match step.source {
    :stock(id) => Int(id == dose.liquid and is_neat(experiment, dose, step.volume))
    :tube(index)
      if recipes.get(index)?.solution is some(:working(portion))
        and portion.volume == step.volume => portion.doses.count(it => it == dose)
    else => 0
  }
}

pub spec fn times_given(
  experiment: Experiment,
  recipes: [Recipe],
  steps: [Step],
  position: Position,
  dose: Dose,
) -> Int {
  steps.sum(
    step => doses_in(experiment, recipes, step, dose)
      * step.targets.count(it => it == :well(position))
  )
}

pub spec fn has_purpose(experiment: Experiment, recipes: [Recipe], step: Step) -> Bool {
  gives_no_dose(recipes, step) or any dose: Dose { doses_in(experiment, recipes, step, dose) > 0 }
}

pub spec fn gives_no_dose(recipes: [Recipe], step: Step) -> Bool {
  is_filler(recipes, step.source) or step.targets is [:tube(_)]
}

// It holds nothing but diluent and solvent.
pub spec fn is_filler(recipes: [Recipe], vessel: Vessel) -> Bool {
  vessel is :diluent | :solvent
    or (vessel is :tube(index) and recipes.get(index)?.solution is some(:diluted_solvent(_)))
}

pub spec fn has_no_empty_top_up(recipes: [Recipe], steps: [Step]) -> Bool {
  every step in steps {
    not is_filler(recipes, step.source) or step.targets is [:tube(_)] or step.volume > 0
  }
}

// What the steps take of each supply.

pub spec fn drawn_from(steps: [Step], vessel: Vessel) -> Int {
  steps.sum(it => if it.source == vessel { it.volume.units * it.targets.size } else { 0 })
}

pub spec fn drawn_for_wells(steps: [Step], vessel: Vessel) -> Int {
  steps.sum(step => if step.source == vessel {
    step.volume.units * step.targets.count(it => it is :well(_))
  } else {
    0
  })
}

pub spec fn lasts_or_is_scant(experiment: Experiment, plan: Plan, vessel: Vessel) -> Bool {
  spare = supply_of(experiment, vessel) - drawn_from(plan.steps, vessel)
  spare * 100 >= drawn_for_wells(plan.steps, vessel) * experiment.settings.waste
    or any need in plan.scant { need.vessel == vessel }
}

pub spec fn lists_needs(experiment: Experiment, steps: [Step], needs: [Need]) -> Bool {
  are_right = every need in needs {
    need.volume.units == drawn_from(steps, need.vessel)
      and need.to_fetch.units - need.volume.units
        == (drawn_for_wells(steps, need.vessel) * experiment.settings.waste).ceil_div(100)
      and need.on_hand.units == supply_of(experiment, need.vessel)
  }

  are_right
    and is_covered(steps, needs, :diluent)
    and is_covered(steps, needs, :solvent)
    and every liquid in experiment.liquids { is_covered(steps, needs, :stock(liquid.id)) }
}

spec fn is_covered(steps: [Step], needs: [Need], vessel: Vessel) -> Bool {
  drawn_from(steps, vessel) <= 0 or any need in needs { need.vessel == vessel }
}

// Which master mixes are oversized.

spec fn mixed_in(steps: [Step], tube: Size) -> Int {
  steps.sum(step => step.volume.units * step.targets.count(it => it == :tube(tube)))
}

// What's drawn from it with the allowance for waste, rounded up, or 20 µL if that's more.
spec fn needed_in(experiment: Experiment, steps: [Step], tube: Size) -> Int {
  max((drawn_from(steps, :tube(tube)) * (100 + experiment.settings.waste)).ceil_div(100), 2000)
}

pub spec fn has_true_volumes(mix: Oversized, experiment: Experiment, steps: [Step]) -> Bool {
  mix.holds.units == mixed_in(steps, mix.tube)
    and mix.needs.units == needed_in(experiment, steps, mix.tube)
}

pub spec fn lists_oversized(
  experiment: Experiment,
  recipes: [Recipe],
  steps: [Step],
  listed: [Oversized],
) -> Bool {
  are_true = every it in listed {
    is_oversized(experiment, recipes, steps, it.tube) and has_true_volumes(it, experiment, steps)
  }

  are_true and every tube in 0..recipes.size {
    not is_oversized(experiment, recipes, steps, tube) or any it in listed { it.tube == tube }
  }
}

pub spec fn is_oversized(
  experiment: Experiment,
  recipes: [Recipe],
  steps: [Step],
  tube: Size,
) -> Bool {
  recipes.get(tube)?.solution is some(:working(portion))
    and portion.doses.size > 1
    and mixed_in(steps, tube) > 2 * needed_in(experiment, steps, tube)
}
