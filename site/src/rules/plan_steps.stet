// Turns a preparation into steps: the tubes, the top-ups, the servings and then the edge wells.
import ./edges { edge_volume, edges_to_fill, is_edge_to_fill }
import ./evening { are_within_top_ups }
import ./experiment { Experiment }
import ./grid { Position, well_count }
import ./portions { Serving, amount_served, spare_room, top_up }
import ./preparation { Preparation }
import ./promises {
  doses_in, edge_fill, ends_with_edges, gain, gives_no_dose, has_no_empty_top_up, has_purpose,
  is_filler, times_given,
}
import ./recipes { Ingredient, Recipe, Solution, solution_for }
import ./steps { Step, Vessel }
import ./volume { Microliters }
import ./well { Dose }

part proofs/plan_steps

pub fn steps_for(experiment: Experiment, preparation: Preparation) -> List<Step> {
  proved require are_within_top_ups(experiment, preparation.top_ups)
  proved require every serving in preparation.servings {
    serving.portion.has_own_volume(experiment)
  }

  claim every position: Position {
    gain(result, position)
      == max(spare_room(experiment, position), 0)
        + amount_served(preparation.servings, position, :volume)
        + edge_fill(experiment, position)
  }

  claim gives_as_served(experiment, preparation.recipes, result, preparation.servings)
  claim has_no_empty_top_up(preparation.recipes, result)
  claim if experiment.wells.all(it => it.is_empty())
      and preparation.servings.is_empty()
      and preparation.recipes.is_empty() {
    result.is_empty()
  }

  claim ends_with_edges(experiment, result)

  Preparation { recipes, top_ups, servings } = preparation
  preparing = mixing_steps(recipes) + top_up_steps(experiment, top_ups, recipes)
  proof preparing_gives_nothing(experiment, recipes, preparing)
  preparing + serving_steps(experiment, servings, recipes) + edge_steps(experiment)
}

// The diluent goes in first, so that a small volume is pipetted into liquid.
fn mixing_steps(recipes: [Recipe]) -> List<Step> {
  claim every position: Position { gain(result, position) == 0 }
  claim every step in result { step.targets is [:tube(_)] }
  claim if recipes.is_empty() { result.is_empty() }

  var steps = List<Step>()
  for index, recipe in recipes {
    targets: List<Vessel> = [:tube(index)]
    if recipe.diluent > 0 {
      steps.push(Step { source: :diluent, targets, volume: recipe.diluent })
    }

    for it in recipe.ingredients {
      steps.push(Step { source: vessel_of(it.source, recipes), targets, volume: it.volume })
    }
  }

  steps
}

// Every well gets its diluent, and then any solvent that takes the place of the rest.
fn top_up_steps(experiment: Experiment, solvents: [Ingredient?], recipes: [Recipe]) -> List<Step> {
  proved require are_within_top_ups(experiment, solvents)
  claim every step in result { gives_no_dose(recipes, step) and step.volume > 0 }
  claim if experiment.wells.all(it => it.is_empty()) { result.is_empty() }
  claim every position: Position {
    gain(result, position) == max(spare_room(experiment, position), 0)
  }

  of_solvent = solvents.map(added => match added {
    some(it) => Pour { source: vessel_of(it.source, recipes), volume: it.volume }
    none => Pour { source: :solvent, volume: 0 }
  })

  of_diluent = List.filled_by(well_count, position => Pour {
    source: :diluent,
    volume: top_up(experiment, experiment.wells[position]) - of_solvent[position].volume,
  })

  pouring_steps(of_diluent) + pouring_steps(of_solvent)
}

type Pour { source: Vessel, volume: Microliters } where volume >= 0

// `pours` has one for each well. Wells that get the same share a step.
fn pouring_steps(pours: [Pour]) -> List<Step> {
  proved require pours.size == well_count and every pour in pours { pour.source is not :well(_) }
  claim every step in result {
    step.volume > 0 and pours.has(Pour { source: step.source, volume: step.volume })
  }

  claim every position: Position { gain(result, position) == pours[position].volume.units }

  var wells_for = Map<Pour, List<Vessel>>()
  for position, pour in pours {
    invariant every noted, _ in wells_for { pours.has(noted) and noted.volume > 0 }
    invariant every other: Position {
      topped_up(wells_for, other) == if other < position { pours[other].volume.units } else { 0 }
    }

    if pour.volume > 0 { wells_for.get_or_insert(pour, []).push(:well(position)) }
  }

  wells_for.map((pour, targets) => Step { source: pour.source, targets, volume: pour.volume })
}

fn serving_steps(experiment: Experiment, served: [Serving], recipes: [Recipe]) -> List<Step> {
  proved require every serving in served { serving.portion.has_own_volume(experiment) }
  claim every position: Position {
    gain(result, position) == amount_served(served, position, :volume)
  }

  claim gives_as_served(experiment, recipes, result, served)
  claim every step in result { not is_filler(recipes, step.source) }
  claim result.size == served.size

  served.map(it => serving_step(experiment, it, recipes))
}

fn serving_step(experiment: Experiment, serving: Serving, recipes: [Recipe]) -> Step {
  claim if serving.portion.has_own_volume(experiment) {
    carries_out(experiment, recipes, result, serving)
  }

  Step {
    source: vessel_of(solution_for(experiment, serving.portion), recipes),
    targets: serving.positions.map(it => Vessel.well(it)),
    volume: serving.portion.volume,
  }
}

// One step fills all the empty edge wells, if there are any to fill.
fn edge_steps(experiment: Experiment) -> List<Step> {
  claim every position: Position { gain(result, position) == edge_fill(experiment, position) }
  claim every step in result { step.source == :diluent and step.volume == 200 }
  claim result.size == Int(any position: Position { is_edge_to_fill(experiment, position) })

  targets = edges_to_fill(experiment).map(it => Vessel.well(it))
  if targets.is_empty() { [] } else { [Step { source: :diluent, targets, volume: edge_volume }] }
}

pub fn vessel_of(solution: Solution, recipes: [Recipe]) -> Vessel {
  claim match solution {
    :stock(id) => result == :stock(id)
    :neat_solvent => result == :solvent
    else => result is :tube(index) and recipes.get(index)?.solution == solution
  }

  if solution is :stock(id) { return :stock(id) }
  if solution == :neat_solvent { return :solvent }
  :tube(recipes.find_where(it => it.solution == solution) else panic("a solution has no recipe"))
}
