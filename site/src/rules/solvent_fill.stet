// Puts solvent in place of some diluent, in volumes that a pipette can be set to.
import ./decades { Decades, decade, decades_for_share }
import ./experiment { Experiment }
import ./recipes { Ingredient, Recipe, Solution, solvent_share }
import ./volume { Microliters }

// A well has to end within a hundredth of its level, and other roundings take some of that.
const tolerance = 0.004

// A tube's share of solvent is kept to five figures, so less than this much of it is only rounding.
const noise = 0.0001

// The `solvent_dilution` that raises a tube's share of solvent to `wanted`, or none if that's no
// change.
pub fn dilution_to_reach(carried: F64, wanted: F64) -> Decades? {
  if wanted <= carried * (1.0 + noise) { none } else { decades_for_share(wanted) }
}

// Makes up the solvent that a recipe's ingredients don't bring. None of their volumes changes, and
// nor does the tube's.
pub fn with_solvent(plate: Experiment, take recipe: Recipe) -> Recipe {
  dilution =
    recipe.solution.solvent_dilution() else return with_sources_in(plate, recipe, medium: 0.0)
  share = solvent_share(plate, recipe.solution)
  (wanted, space) = (share * F64(recipe.total().units), F64(recipe.diluent.units))

  // The ingredients are made another way if they bring too much, or leave too much to add.
  if not (-noise * wanted <= wanted - brought(plate, recipe) <= space + noise * wanted) {
    recipe = with_sources_in(plate, recipe, medium: 0.0)
    room = space
      + recipe.ingredients.map(it => non_stock_share(plate, it.source) * F64(it.volume.units)).sum()
    medium = if room > 0.0 { min((wanted - brought(plate, recipe)) / room, 1.0) } else { 0.0 }
    recipe = with_sources_in(plate, recipe, medium)
  }

  lacked = wanted - brought(plate, recipe)
  if lacked <= noise * wanted or recipe.diluent == 0 { return recipe }

  // A series whose tubes all have one share of solvent is diluted with that, in no more steps.
  added = if is_close(share * space, lacked) and not is_close(space, lacked) {
    Ingredient { source: solvent_at(dilution), volume: recipe.diluent }
  } else {
    solvent_for(recipe.diluent, lacked, plate.settings.pipette_minimum)
  }

  recipe.diluent -= added.volume
  recipe.ingredients.insert(0, added)
  recipe
}

fn brought(plate: Experiment, recipe: Recipe) -> F64 {
  recipe.ingredients.map(it => solvent_share(plate, it.source) * F64(it.volume.units)).sum()
}

// `medium` is the share of solvent in all that dilutes an ingredient, if that one may have any.
fn with_sources_in(plate: Experiment, take recipe: Recipe, medium: F64) -> Recipe {
  for edit ingredient in recipe.ingredients {
    carried = solvent_share(plate, ingredient.source.with_solvent_dilution(none))
    dilution =
      dilution_to_reach(carried, carried + medium * non_stock_share(plate, ingredient.source))
    ingredient.source = ingredient.source.with_solvent_dilution(dilution)
  }

  recipe
}

// The share of an ingredient that isn't stock, and so could be solvent. It's 0 for a liquid that
// carries none.
fn non_stock_share(plate: Experiment, source: Solution) -> F64 {
  id = match source {
    :intermediate(liquid, _, _) => liquid
    :working(portion) => portion.doses[0].liquid
    else => return 0.0
  }

  of_stock = solvent_share(plate, :stock(id))
  if of_stock == 0.0 {
    0.0
  } else {
    1.0 - solvent_share(plate, source.with_solvent_dilution(none)) / of_stock
  }
}

// What to put in a space that would have been diluent, to give it `wanted` hundredths of a
// microliter of solvent. The rest of the space stays diluent.
pub fn solvent_for(space: Microliters, wanted: F64, smallest: Microliters) -> Ingredient {
  require space > 0 and wanted > 0.0
  claim 0 < result.volume <= space and result.source.is_solvent()

  // Neat solvent and its tenfold dilutions come first, since many spaces can share those.
  var decades: Decades = 0, exact = min(wanted, F64(space.units))
  while exact * (1.0 - tolerance) <= F64(space.units) {
    if settable(exact, space, smallest) is some(volume) {
      return Ingredient { source: solvent_at(decades), volume }
    }

    decades += decade
    exact *= 10.0
  }

  Ingredient { source: solvent_at(decades_for_share(wanted / F64(space.units))), volume: space }
}

// A volume that's close to `exact`, and leaves none of the space that's too little to pipette.
fn settable(exact: F64, space: Microliters, smallest: Microliters) -> Microliters? {
  claim if result is some(volume) and space > 0 { 0 < volume <= space }

  if is_close(F64(space.units), exact) { return space }
  nearest = min(Microliters.units(try exact.round().to_int()), space - smallest)
  is_measurable = 0 < nearest < space and nearest >= smallest
  if is_measurable and is_close(F64(nearest.units), exact) { nearest } else { none }
}

fn is_close(found: F64, wanted: F64) -> Bool { (found - wanted).abs() <= wanted * tolerance }

pub fn solvent_at(decades: Decades) -> Solution {
  if decades == 0 { :neat_solvent } else { :diluted_solvent(decades) }
}

expect solvent_for(50, 125.0, 1) == Ingredient { source: :neat_solvent, volume: 1.25 }
expect solvent_for(50, 50.0, 1) == Ingredient { source: :diluted_solvent(1), volume: 5 }
expect solvent_for(50, 12.5, 0.1) == Ingredient { source: :diluted_solvent(1), volume: 1.25 }
expect solvent_for(50, 4990.0, 1) == Ingredient { source: :neat_solvent, volume: 50 }
expect solvent_for(100, 9920.0, 1) == Ingredient { source: :neat_solvent, volume: 99 }

expect solvent_for(1.5, 75.0, 1)
  == Ingredient { source: :diluted_solvent(decades_for_share(0.5)), volume: 1.5 }
