// Puts the recipes and the servings into one pipetting order, and has that rehearsed.
import ./edges { edge_volume, edges_to_fill, is_edge_to_fill, is_on_edge }
import ./evening { are_within_top_ups }
import ./experiment { Experiment }
import ./grid { Position, well_count }
import ./obstacles { Need, Obstacle, is_strong_enough, layout_obstacles }
import ./portions { Serving, amount_served, spare_room, times_painted, top_up }
import ./preparation { Preparation, preparation_for }
import ./promises {
  doses_in, drawn_for_wells, drawn_from, edge_fill, ends_with_edges, gain, gives_no_dose,
  has_no_empty_top_up, has_purpose, has_true_volumes, is_filler, is_oversized, lasts_or_is_scant,
  lists_needs, lists_oversized, planned_volume, times_given,
}
import ./recipes { Ingredient, Recipe, Solution, solution_for, tube_need, with_waste }
import ./solvent_check { ends_at_levels }
import ./solvent_room { is_cramped }
import ./steps { Bench, Mishap, Step, Vessel, is_safe, rehearse, supply_of, volume_after }
import ./volume { Microliters }
import ./well { Dose }

part proofs/plan

const largest_tube: Microliters = 1_000_000
const smaller_tubes: List<Microliters> = [500, 1500, 5000, 15_000, 50_000, 250_000]

// A master mix that holds over twice what it needs.
pub data Oversized { tube: Size, holds: Microliters, needs: Microliters }

// The tube `:tube(i)` has the recipe and the size at index i.
pub data Plan {
  recipes: List<Recipe> = [],
  tube_sizes: List<Microliters> = [],
  steps: List<Step> = [],
  too_small: List<Step> = [],
  oversized: List<Oversized> = [],
  needs: List<Need> = [],
  // The supplies that are enough for the steps, but not for the waste.
  scant: List<Need> = [],
  obstacles: List<Obstacle> = [],
}

pub fn plan_for(experiment: Experiment) -> Plan {
  claim is_safe(Bench { experiment, tube_sizes: result.tube_sizes }, result.steps)
  claim result.obstacles.is_empty() or result.steps.is_empty()
  claim every step in result.steps {
    result.too_small.has(step) == (step.volume < experiment.settings.pipette_minimum)
  }

  claim every step in result.too_small { result.steps.has(step) }

  // No master mix holds over twice what it needs without a warning, and each warning is true.
  claim lists_oversized(experiment, result.recipes, result.steps, result.oversized)

  // Every recipe has its reagents in their listed order, after any solvent that's added.
  claim every recipe in result.recipes { recipe.is_as_listed(experiment) }

  // What a reason says of the wells is true, and a stock that's too weak never goes unnoticed.
  claim every obstacle in result.obstacles { obstacle.is_true_of(experiment) }
  claim if result.obstacles.is_empty() {
    every liquid in experiment.liquids { is_strong_enough(experiment, liquid.id) }
  }

  // Nor does a well that lacks more solvent than it has room for.
  claim if result.obstacles.is_empty() {
    every position: Position { not is_cramped(experiment, position) }
  }

  // The list to fetch has each supply that's used, with just what the steps draw.
  claim if result.obstacles.is_empty() { lists_needs(experiment, result.steps, result.needs) }

  // A supply is called scant just when she has what's needed, but less than there is to fetch.
  claim every need: Need {
    result.scant.has(need)
      == (result.needs.has(need) and need.volume <= need.on_hand < need.to_fetch)
  }

  // Unless she's told, no supply runs out, though each draw for a well wastes its whole allowance.
  claim lasts_or_is_scant(experiment, result, :diluent)
  claim lasts_or_is_scant(experiment, result, :solvent)
  claim every liquid in experiment.liquids {
    lasts_or_is_scant(experiment, result, :stock(liquid.id))
  }

  // Unless there's a reason, each painted well ends at its final volume and each edge well that's
  // to be filled at 200 µL, and the others stay dry.
  claim if result.obstacles.is_empty() {
    every position: Position {
      gain(result.steps, position) == planned_volume(experiment, position)
    }
  }

  // The edge wells get their diluent in the last step, and no other well gets anything in that.
  claim if result.obstacles.is_empty() { ends_with_edges(experiment, result.steps) }

  // A plate with nothing painted has no steps, not even for its edge wells.
  claim if experiment.wells.all(it => it.is_empty()) { result.steps.is_empty() }

  // With the switch on, no edge well is left to dry out, and no unpainted inner well is wetted.
  claim if experiment.settings.fills_edges and not result.steps.is_empty() {
    every position: Position {
      if is_on_edge(position) {
        gain(result.steps, position) > 0
      } else {
        gain(result.steps, position) == 0 or not experiment.wells[position].is_empty()
      }
    }
  }

  // Each well gets each of its doses once, and nothing else but diluent and solvent.
  claim if result.obstacles.is_empty() {
    every position: Position {
      every dose: Dose {
        times_given(experiment, result.recipes, result.steps, position, dose)
          == times_painted(experiment, experiment.wells[position], dose)
      }
    }
  }

  claim every step in result.steps { has_purpose(experiment, result.recipes, step) }

  // No top-up, of diluent or of solvent, is a step of 0 µL.
  claim has_no_empty_top_up(result.recipes, result.steps)

  // Each well ends with its level of solvent. This holds because every plan is checked for it.
  claim if result.obstacles.is_empty() { ends_at_levels(experiment, result.steps) }

  obstacles = layout_obstacles(experiment)
  if not obstacles.is_empty() { return Plan { obstacles } }

  Preparation { recipes, top_ups, servings } = preparation_for(experiment)
  tube_sizes = recipes.map(it => tube_for(it.total()))
  steps = steps_for(experiment, servings, top_ups, recipes)
  bench = Bench { experiment, tube_sizes }
  needs = needs_of(bench, steps)
  scant = needs.filter(it => it.volume <= it.on_hand < it.to_fetch)
  if rehearse(bench, steps) is some(mishap) {
    return Plan { needs, scant, obstacles: explain(mishap, needs) }
  }

  if not ends_at_levels(experiment, steps) { panic("the planner's own solvent doesn't add up") }

  proof supplies_last(bench, steps)
  too_small = steps.filter(it => it.volume < experiment.settings.pipette_minimum)
  oversized = oversized_mixes(experiment, recipes, steps)
  Plan { recipes, tube_sizes, steps, too_small, oversized, needs, scant }
}

fn tube_for(volume: Microliters) -> Microliters {
  smaller_tubes.first_where(size => size >= volume) else largest_tube
}

fn steps_for(
  experiment: Experiment,
  served: [Serving],
  solvents: [Ingredient?],
  recipes: [Recipe],
) -> List<Step> {
  proved require are_within_top_ups(experiment, solvents)
  proved require every serving in served { serving.portion.has_own_volume(experiment) }
  claim every position: Position {
    gain(result, position)
      == max(spare_room(experiment, position), 0)
        + amount_served(served, position, :volume)
        + edge_fill(experiment, position)
  }

  claim gives_as_served(experiment, recipes, result, served)
  claim has_no_empty_top_up(recipes, result)
  claim if experiment.wells.all(it => it.is_empty()) and served.is_empty() and recipes.is_empty() {
    result.is_empty()
  }

  claim ends_with_edges(experiment, result)

  preparing = mixing_steps(recipes) + top_up_steps(experiment, solvents, recipes)
  proof preparing_gives_nothing(experiment, recipes, preparing)
  preparing + serving_steps(experiment, served, recipes) + edge_steps(experiment)
}

// The diluent goes in first, so that a small volume is pipetted into liquid.
fn mixing_steps(recipes: [Recipe]) -> List<Step> {
  claim every position: Position { gain(result, position) == 0 }
  claim every step in result { step.targets is [:tube(_)] }
  claim if recipes.is_empty() { result.is_empty() }

  var steps = List<Step>()
  for index, recipe in recipes {
    targets: List<Vessel> = [:tube(index)]
    if recipe.diluent > 0 {
      steps.push(Step { source: :diluent, targets, volume: recipe.diluent })
    }

    for it in recipe.ingredients {
      steps.push(Step { source: vessel_of(it.source, recipes), targets, volume: it.volume })
    }
  }

  steps
}

// Every well gets its diluent, and then any solvent that takes the place of the rest.
fn top_up_steps(experiment: Experiment, solvents: [Ingredient?], recipes: [Recipe]) -> List<Step> {
  proved require are_within_top_ups(experiment, solvents)
  claim every step in result { gives_no_dose(recipes, step) and step.volume > 0 }
  claim if experiment.wells.all(it => it.is_empty()) { result.is_empty() }
  claim every position: Position {
    gain(result, position) == max(spare_room(experiment, position), 0)
  }

  of_solvent = solvents.map(added => match added {
    some(it) => Pour { source: vessel_of(it.source, recipes), volume: it.volume }
    none => Pour { source: :solvent, volume: 0 }
  })

  of_diluent = List.filled_by(well_count, position => Pour {
    source: :diluent,
    volume: top_up(experiment, experiment.wells[position]) - of_solvent[position].volume,
  })

  pouring_steps(of_diluent) + pouring_steps(of_solvent)
}

type Pour { source: Vessel, volume: Microliters } where volume >= 0

// `pours` has one for each well. Wells that get the same share a step.
fn pouring_steps(pours: [Pour]) -> List<Step> {
  proved require pours.size == well_count and every pour in pours { pour.source is not :well(_) }
  claim every step in result {
    step.volume > 0 and pours.has(Pour { source: step.source, volume: step.volume })
  }

  claim every position: Position { gain(result, position) == pours[position].volume.units }

  var wells_for = Map<Pour, List<Vessel>>()
  for position, pour in pours {
    invariant every noted, _ in wells_for { pours.has(noted) and noted.volume > 0 }
    invariant every other: Position {
      topped_up(wells_for, other) == if other < position { pours[other].volume.units } else { 0 }
    }

    if pour.volume > 0 { wells_for.get_or_insert(pour, []).push(:well(position)) }
  }

  wells_for.map((pour, targets) => Step { source: pour.source, targets, volume: pour.volume })
}

fn serving_steps(experiment: Experiment, served: [Serving], recipes: [Recipe]) -> List<Step> {
  proved require every serving in served { serving.portion.has_own_volume(experiment) }
  claim every position: Position {
    gain(result, position) == amount_served(served, position, :volume)
  }

  claim gives_as_served(experiment, recipes, result, served)
  claim every step in result { not is_filler(recipes, step.source) }
  claim result.size == served.size

  served.map(it => serving_step(experiment, it, recipes))
}

fn serving_step(experiment: Experiment, serving: Serving, recipes: [Recipe]) -> Step {
  claim if serving.portion.has_own_volume(experiment) {
    carries_out(experiment, recipes, result, serving)
  }

  Step {
    source: vessel_of(solution_for(experiment, serving.portion), recipes),
    targets: serving.positions.map(it => Vessel.well(it)),
    volume: serving.portion.volume,
  }
}

// One step fills all the empty edge wells, if there are any to fill.
fn edge_steps(experiment: Experiment) -> List<Step> {
  claim every position: Position { gain(result, position) == edge_fill(experiment, position) }
  claim every step in result { step.source == :diluent and step.volume == 200 }
  claim result.size == Int(any position: Position { is_edge_to_fill(experiment, position) })

  targets = edges_to_fill(experiment).map(it => Vessel.well(it))
  if targets.is_empty() { [] } else { [Step { source: :diluent, targets, volume: edge_volume }] }
}

pub fn vessel_of(solution: Solution, recipes: [Recipe]) -> Vessel {
  claim match solution {
    :stock(id) => result == :stock(id)
    :neat_solvent => result == :solvent
    else => result is :tube(index) and recipes.get(index)?.solution == solution
  }

  if solution is :stock(id) { return :stock(id) }
  if solution == :neat_solvent { return :solvent }
  :tube(recipes.find_where(it => it.solution == solution) else panic("a solution has no recipe"))
}

fn oversized_mixes(experiment: Experiment, recipes: [Recipe], steps: [Step]) -> List<Oversized> {
  claim lists_oversized(experiment, recipes, steps, result)

  var found = List<Oversized>()
  for tube in 0..recipes.size {
    if oversized_mix(experiment, recipes, steps, tube) is some(mix) { found.push(mix) }
  }

  found
}

fn oversized_mix(
  experiment: Experiment,
  recipes: [Recipe],
  steps: [Step],
  tube: Size,
) -> Oversized? {
  claim (result is not none) == is_oversized(experiment, recipes, steps, tube)
  claim if result is some(mix) {
    mix.tube == tube and has_true_volumes(mix, experiment, steps)
  }

  if not recipes[tube].solution.is_master_mix() { return none }
  holds = Microliters.units(steps.sum(it => it.poured_into(:tube(tube))))
  needs = tube_need(taken_from(steps, :tube(tube)), experiment.settings.waste)
  if holds > needs * 2 { Oversized { tube, holds, needs } } else { none }
}

fn taken_from(steps: [Step], vessel: Vessel) -> Microliters {
  claim result.units == drawn_from(steps, vessel)

  Microliters.units(steps.sum(it => if it.source == vessel { it.drawn() } else { 0 }))
}

fn taken_for_wells(steps: [Step], vessel: Vessel) -> Microliters {
  claim result.units == drawn_for_wells(steps, vessel)

  Microliters.units(steps.sum(it => if it.source == vessel { it.poured_into_wells() } else { 0 }))
}

fn needs_of(bench: Bench, steps: [Step]) -> List<Need> {
  claim lists_needs(bench.experiment, steps, result)

  supplies =
    bench.experiment.liquids.map(it => Vessel.stock(it.id)) + [Vessel.solvent, Vessel.diluent]
  needs = supplies.map(vessel => {
    volume = taken_from(steps, vessel)
    for_wells = taken_for_wells(steps, vessel)
    to_fetch = volume - for_wells + with_waste(for_wells, bench.experiment.settings.waste)
    Need { vessel, volume, to_fetch, on_hand: bench.at_start(vessel) }
  })

  needs.filter(it => it.volume > 0)
}

// The rehearsal stops at the first supply that runs dry, but the technician is told of them all.
fn explain(mishap: Mishap, needs: [Need]) -> List<Obstacle> {
  claim not result.is_empty()
  claim every obstacle in result {
    obstacle == :no_tube_big_enough
      or (obstacle is :short(need) and needs.has(need) and need.volume > need.on_hand)
  }

  short = needs.filter(it => it.volume > it.on_hand)
  match mishap {
    :runs_dry(:stock(_) | :solvent | :diluent) if not short.is_empty() =>
      short.map(it => Obstacle.short(it))
    :overflows(:tube(_)) => [:no_tube_big_enough]
    else => panic("the planner's own volumes don't add up")
  }
}
