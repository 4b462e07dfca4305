// Settles every volume, and only then puts things in the order that they're pipetted in.
import ./evening { are_within_top_ups, top_up_solvents }
import ./experiment { Experiment }
import ./order { pipetting_order, settling_order }
import ./portions { Serving, serves_as_painted, servings }
import ./recipes { Ingredient, Recipe, recipes_for }

// All that has to be mixed and poured. The recipes and the servings are in pipetting order, and
// `top_ups` has the solvent that goes straight into each well.
pub data Preparation { recipes: List<Recipe>, top_ups: List<Ingredient?>, servings: List<Serving> }

// No dose may be too strong for its stock.
pub fn preparation_for(plate: Experiment) -> Preparation {
  claim serves_as_painted(plate, result.servings)
  claim every serving in result.servings { serving.portion.has_own_volume(plate) }
  claim are_within_top_ups(plate, result.top_ups)
  claim every recipe in result.recipes { recipe.is_as_listed(plate) }
  claim if plate.wells.all(it => it.is_empty()) {
    result.servings.is_empty() and result.recipes.is_empty()
  }

  settling = settling_order(plate)
  var served = servings(plate, settling)
  top_ups = top_up_solvents(plate, served)
  var recipes = recipes_for(plate, settling, served, top_ups)

  pipetting = pipetting_order(plate)
  pipetting.sort_recipes(edit recipes)
  pipetting.sort_servings(edit served)
  Preparation { recipes, top_ups, servings: served }
}
