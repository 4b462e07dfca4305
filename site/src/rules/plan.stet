// Turns a painted plate into recipes and steps, or into the reasons why it can't be made. The
// claims of `plan_for` are what it promises, in terms from promises.stet, and its body is its
// stages.
import ./edges { is_on_edge }
import ./experiment { Experiment }
import ./grid { Position }
import ./obstacles { Obstacle, is_strong_enough, layout_obstacles, rehearsal_obstacles }
import ./oversized { Oversized, oversized_mixes }
import ./plan_steps { steps_for }
import ./portions { times_painted }
import ./preparation { preparation_for }
import ./promises {
  ends_with_edges, gain, has_no_empty_top_up, has_purpose, lasts_or_is_scant, lists_needs,
  lists_oversized, planned_volume, times_given,
}
import ./recipes { Recipe }
import ./solvent_check { ends_at_levels }
import ./solvent_room { is_cramped }
import ./steps { Bench, Step, is_safe, rehearse }
import ./supplies { Need, needs_of, supplies_last }
import ./volume { Microliters }
import ./well { Dose }

// The tube `:tube(i)` has the recipe and the size at index i.
pub data Plan {
  recipes: List<Recipe> = [],
  tube_sizes: List<Microliters> = [],
  steps: List<Step> = [],
  too_small: List<Step> = [],
  oversized: List<Oversized> = [],
  needs: List<Need> = [],
  // The supplies that are enough for the steps, but not for the waste.
  scant: List<Need> = [],
  obstacles: List<Obstacle> = [],
}

pub fn plan_for(experiment: Experiment) -> Plan {
  // No step overfills anything or draws more than its source holds, and a refusal has no steps.
  claim is_safe(Bench { experiment, tube_sizes: result.tube_sizes }, result.steps)
  claim result.obstacles.is_empty() or result.steps.is_empty()

  // A step is called too small just when it's below the pipette's limit.
  claim every step in result.steps {
    result.too_small.has(step) == (step.volume < experiment.settings.pipette_minimum)
  }

  claim every step in result.too_small { result.steps.has(step) }

  // No master mix holds over twice what it needs without a warning, and each warning is true.
  claim lists_oversized(experiment, result.recipes, result.steps, result.oversized)

  // Every recipe has its reagents in their listed order, after any solvent that's added.
  claim every recipe in result.recipes { recipe.is_as_listed(experiment) }

  // What a reason says of the wells is true, and a stock that's too weak never goes unnoticed.
  claim every obstacle in result.obstacles { obstacle.is_true_of(experiment) }
  claim if result.obstacles.is_empty() {
    every liquid in experiment.liquids { is_strong_enough(experiment, liquid.id) }
  }

  // Nor does a well that lacks more solvent than it has room for.
  claim if result.obstacles.is_empty() {
    every position: Position { not is_cramped(experiment, position) }
  }

  // The list to fetch has each supply that's used, with just what the steps draw.
  claim if result.obstacles.is_empty() { lists_needs(experiment, result.steps, result.needs) }

  // A supply is called scant just when she has what's needed, but less than there is to fetch.
  claim every need: Need {
    result.scant.has(need)
      == (result.needs.has(need) and need.volume <= need.on_hand < need.to_fetch)
  }

  // Unless she's told, no supply runs out, though each draw for a well wastes its whole allowance.
  claim lasts_or_is_scant(experiment, result, :diluent)
  claim lasts_or_is_scant(experiment, result, :solvent)
  claim every liquid in experiment.liquids {
    lasts_or_is_scant(experiment, result, :stock(liquid.id))
  }

  // Unless there's a reason, each painted well ends at its final volume and each edge well that's
  // to be filled at 200 µL, and the others stay dry.
  claim if result.obstacles.is_empty() {
    every position: Position {
      gain(result.steps, position) == planned_volume(experiment, position)
    }
  }

  // The edge wells get their diluent in the last step, and no other well gets anything in that.
  claim if result.obstacles.is_empty() { ends_with_edges(experiment, result.steps) }

  // A plate with nothing painted has no steps, not even for its edge wells.
  claim if experiment.wells.all(it => it.is_empty()) { result.steps.is_empty() }

  // With the switch on, no edge well is left to dry out, and no unpainted inner well is wetted.
  claim if experiment.settings.fills_edges and not result.steps.is_empty() {
    every position: Position {
      if is_on_edge(position) {
        gain(result.steps, position) > 0
      } else {
        gain(result.steps, position) == 0 or not experiment.wells[position].is_empty()
      }
    }
  }

  // Each well gets each of its doses once, and nothing else but diluent and solvent.
  claim if result.obstacles.is_empty() {
    every position: Position {
      every dose: Dose {
        times_given(experiment, result.recipes, result.steps, position, dose)
          == times_painted(experiment, experiment.wells[position], dose)
      }
    }
  }

  claim every step in result.steps { has_purpose(experiment, result.recipes, step) }

  // No top-up, of diluent or of solvent, is a step of 0 µL.
  claim has_no_empty_top_up(result.recipes, result.steps)

  // Each well ends with its level of solvent. This holds because every plan is checked for it.
  claim if result.obstacles.is_empty() { ends_at_levels(experiment, result.steps) }

  // Some plates can be refused just as they're painted.
  obstacles = layout_obstacles(experiment)
  if not obstacles.is_empty() { return Plan { obstacles } }

  // Work backward from the wells to the tubes, and then forward to the steps and what they take.
  preparation = preparation_for(experiment)
  recipes = preparation.recipes
  tube_sizes = recipes.map(it => it.tube_size())
  steps = steps_for(experiment, preparation)
  bench = Bench { experiment, tube_sizes }
  needs = needs_of(bench, steps)
  scant = needs.filter(it => it.volume <= it.on_hand < it.to_fetch)

  // Two checks follow the steps through, knowing nothing of how those were made.
  if rehearse(bench, steps) is some(mishap) {
    return Plan { needs, scant, obstacles: rehearsal_obstacles(mishap, needs) }
  }

  if not ends_at_levels(experiment, steps) { panic("the planner's own solvent doesn't add up") }

  // What's left to find only gets a warning.
  proof supplies_last(bench, steps)
  too_small = steps.filter(it => it.volume < experiment.settings.pipette_minimum)
  oversized = oversized_mixes(experiment, recipes, steps)
  Plan { recipes, tube_sizes, steps, too_small, oversized, needs, scant }
}
