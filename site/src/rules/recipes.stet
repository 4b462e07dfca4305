// Works backward from what the wells get to the tubes that have to be mixed.
import ./blend { blend }
import ./decades { Decades, decade, decades_of, fold_of }
import ./experiment { Experiment, WholePercent }
import ./liquid { LiquidId }
import ./order { Order, sort_ingredients }
import ./portions { Portion, Serving, demand_of, is_neat, one_dose_is_neat }
import ./predilution { prediluted_beside }
import ./solvent { solvent_of }
import ./solvent_fill { solvent_at, with_solvent }
import ./volume { Microliters }
import ./well { Dose }

const largest_tube: Microliters = 1_000_000
const smaller_tubes: List<Microliters> = [500, 1500, 5000, 15_000, 50_000, 250_000]

// Less than this is hard to mix in a tube.
const least_tube_volume: Microliters = 20

// Below this, rounding a master mix's parts to a hundredth could put them off by over 1%.
const least_mix_part: Microliters = 1

// An intermediate's `solvent_dilution` means what a portion's does.
pub type Solution =
  | stock(LiquidId)
  | intermediate(liquid: LiquidId, decades: Decades, solvent_dilution: Decades?)
  | working(Portion)
  | neat_solvent
  | diluted_solvent(Decades)

pub fn Solution.is_solvent(self) -> Bool { self is :neat_solvent | :diluted_solvent(_) }

// It's none unless solvent is added to a liquid's tube.
pub fn Solution.solvent_dilution(self) -> Decades? {
  match self {
    :intermediate(_, _, dilution) => dilution
    :working(portion) => portion.solvent_dilution
    else => none
  }
}

pub fn Solution.with_solvent_dilution(self, dilution: Decades?) -> Solution {
  match self {
    :intermediate(id, decades, _) => :intermediate(id, decades, dilution)
    :working(portion) => :working(Portion { ..copy portion, solvent_dilution: dilution })
    else => self
  }
}

pub fn Solution.is_master_mix(self) -> Bool { self is :working(portion) and portion.doses.size > 1 }

pub data Ingredient { source: Solution, volume: Microliters }

// `drawn` is what later steps take from the tube.
pub data Recipe {
  solution: Solution,
  ingredients: List<Ingredient>,
  diluent: Microliters,
  drawn: Microliters,
}

pub fn Recipe.total(self) -> Microliters {
  @diluent + Microliters.units(@ingredients.sum(it => it.volume.units))
}

pub fn Recipe.tube_size(self) -> Microliters {
  total = @total()
  smaller_tubes.first_where(size => size >= total) else largest_tube
}

pub spec fn Recipe.is_as_listed(self, experiment: Experiment) -> Bool {
  every later in 0..@ingredients.size {
    every earlier in 0..later {
      may_precede(experiment, @ingredients[earlier].source, @ingredients[later].source)
    }
  }
}

spec fn may_precede(experiment: Experiment, first: Solution, second: Solution) -> Bool {
  first.is_solvent() or any at, liquid in experiment.liquids {
    second.is_made_of(liquid.id) and experiment.liquids[..at + 1].any(it => first.is_made_of(it.id))
  }
}

// It's this liquid's stock, or a dilution of it.
spec fn Solution.is_made_of(self, liquid: LiquidId) -> Bool {
  match self {
    :stock(id) | :intermediate(id, _, _) => id == liquid
    :working(portion) => portion.doses[0].liquid == liquid
    :neat_solvent | :diluted_solvent(_) => false
  }
}

// An ingredient whose volume isn't settled yet. `share` is its fraction of the tube.
type Part { source: Solution, share: F64 }

pub fn with_waste(volume: Microliters, waste: WholePercent) -> Microliters {
  claim result.units * 100 >= volume.units * (100 + waste) > (result.units - 1) * 100

  Microliters.units((volume.units * (100 + waste)).ceil_div(100))
}

pub fn tube_need(drawn: Microliters, waste: WholePercent) -> Microliters {
  max(with_waste(drawn, waste), least_tube_volume)
}

pub fn solution_for(experiment: Experiment, portion: Portion) -> Solution {
  claim match result {
    :stock(id) => not portion.has_own_volume(experiment) or every dose: Dose {
      portion.amount(:times(dose))
        == Int(id == dose.liquid and is_neat(experiment, dose, portion.volume))
    }
    else => result == :working(portion)
  }

  if portion.doses is [dose] and demand_of(experiment, dose) == :neat {
    proof one_dose_is_neat(experiment, dose, portion.volume)
    return :stock(dose.liquid)
  }

  :working(portion)
}

// The servings and the recipes are both in settling order, and each recipe comes after those that
// it's made from. Only the ingredients within a recipe are already as they're pipetted. No dose may
// be too strong for its stock.
pub fn recipes_for(
  experiment: Experiment,
  settling: Order,
  servings: [Serving],
  top_ups: [Ingredient?],
) -> List<Recipe> {
  claim every recipe in result { recipe.is_as_listed(experiment) }
  claim if servings.is_empty() and top_ups.all(it => it is none) { result.is_empty() }

  var wanted = Map.of(
    servings,
    it => (solution_for(experiment, it.portion), it.portion.volume * it.positions.size),
  )
  for it in top_ups.filter_map(it => it) { wanted.get_or_insert(it.source, 0) += it.volume }
  var recipes = List<Recipe>()

  // Whichever tube is mixed last has no other waiting on it, so its volume is known.
  while settling.last_to_mix(wanted.keys()) is some(solution) {
    invariant if servings.is_empty() and top_ups.all(it => it is none) {
      wanted.size == 0 and recipes.is_empty()
    }

    drawn = wanted.swap_remove(solution) else panic("the solution isn't wanted")
    recipe = recipe_for(experiment, solution, drawn, others: wanted.keys()) else continue
    for it in recipe.ingredients { wanted.get_or_insert(it.source, 0) += it.volume }
    recipes.push(recipe)
  }

  recipes.reversed()
}

// A stock has no recipe. `others` are the solutions that will have been mixed before this one.
fn recipe_for(
  experiment: Experiment,
  solution: Solution,
  drawn: Microliters,
  others: [Solution],
) -> Recipe? {
  claim if result is some(recipe) { recipe.is_as_listed(experiment) }

  at_least = tube_need(drawn, experiment.settings.waste)
  is_mix = solution.is_master_mix()
  smallest = max(experiment.settings.pipette_minimum, if is_mix { least_mix_part } else { 0 })
  measurable_share = F64(smallest.units) / F64(at_least.units)

  parts: List<Part> = match solution {
    :stock(_) | :neat_solvent => return none
    :diluted_solvent(decades) => [solvent_part(decades, measurable_share)]
    :intermediate(id, decades, _) => [intermediate_part(id, decades)]
    :working(portion) if is_mix => mix_parts(experiment, portion, measurable_share)
    :working(portion) if serial_part(experiment, portion, others) is some(part) => [part]
    :working(portion) => [stock_part(experiment, portion, measurable_share)]
  }

  volumes = blend(parts.map(it => it.share), at_least, smallest)
  ingredients = List.filled_by(parts.size, i => Ingredient {
    source: parts[i].source,
    volume: volumes.parts[i],
  })

  // The tube's volumes are settled before its order is, so that they can't depend on it.
  var recipe =
    with_solvent(experiment, Recipe { solution, ingredients, diluent: volumes.diluent, drawn })
  sort_ingredients(experiment, edit recipe.ingredients)
  recipe
}

// A tube of a series is made from the nearest stronger one, and of those, the nearest in solvent.
fn serial_part(experiment: Experiment, portion: Portion, others: [Solution]) -> Part? {
  [dose] = portion.doses else return none
  candidates = others.filter_map(source => {
    :working(other) = source else return none
    [stronger] = other.doses else return none
    if stronger.liquid != dose.liquid { return none }
    some(Part { source, share: 1.0 / F64(try stronger.concentration.fold_to(dose.concentration)) })
  })

  wanted = solvent_share(experiment, :working(portion))
  candidates.max_by(it => (it.share, -(solvent_share(experiment, it.source) - wanted).abs()))
}

// Takes a single liquid from its stock, or from an intermediate dilution if that would be too
// little to measure. An intermediate never fills more than half of the tube.
fn stock_part(experiment: Experiment, portion: Portion, measurable_share: F64) -> Part {
  dose = portion.doses[0]
  var share = stock_share(experiment, portion, dose)
  var decades: Decades = 0
  while share < measurable_share and share * 10.0 <= 0.5 {
    share *= 10.0
    decades += 1
  }

  Part { source: diluted(dose.liquid, decades), share }
}

fn mix_parts(experiment: Experiment, portion: Portion, measurable_share: F64) -> List<Part> {
  neat = portion.doses.map(it => stock_share(experiment, portion, it))
  carries = portion.doses.map(it => solvent_of(experiment.liquid(it.liquid)) > 0)
  mix = Solution.working(portion)
  added =
    solvent_share(experiment, mix) - solvent_share(experiment, mix.with_solvent_dilution(none))
  shares = prediluted_beside(added, neat, carries, measurable_share)
  List.filled_by(neat.size, i => Part {
    source: diluted(portion.doses[i].liquid, decades_of(shares[i] / neat[i])),
    share: shares[i],
  })
}

// How much of its tube a dose would fill, straight from the stock.
pub fn stock_share(experiment: Experiment, portion: Portion, dose: Dose) -> F64 {
  stock = experiment.liquid(dose.liquid).stock
  strength_in(experiment, portion, dose) / (F64(stock.units) / 10_000.0)
}

fn intermediate_part(id: LiquidId, decades: Decades) -> Part {
  before = step_before(decades)
  Part { source: diluted(id, before), share: 1.0 / fold_of(decades - before) }
}

fn solvent_part(decades: Decades, measurable_share: F64) -> Part {
  before = if fold_of(decades) * measurable_share <= 1.0 { 0 } else { step_before(decades) }
  Part { source: solvent_at(before), share: 1.0 / fold_of(decades - before) }
}

// No intermediate is more than a hundred times weaker than its source. A part of a decade goes
// along with a whole one, since by itself it could be too gentle a step.
fn step_before(decades: Decades) -> Decades {
  whole = decades.to_int(:floor)
  is_even = decades == decade * whole and whole % 2 == 0
  decade * if is_even { whole - 2 } else { max(whole - 1, 0) }
}

fn diluted(id: LiquidId, decades: Decades) -> Solution {
  if decades == 0 { :stock(id) } else { :intermediate(id, decades, none) }
}

// How strong a dose has to be in its tube, given that the rest of the well will dilute it.
pub fn strength_in(experiment: Experiment, portion: Portion, dose: Dose) -> F64 {
  dose.concentration.to_float() * F64(experiment.settings.final_volume.units)
    / F64(portion.volume.units)
}

// How much of a solution is solvent, from 0 to 1.
pub fn solvent_share(experiment: Experiment, solution: Solution) -> F64 {
  if solution.solvent_dilution() is some(decades) { return 1.0 / fold_of(decades) }
  match solution {
    :neat_solvent => 1.0
    :diluted_solvent(decades) => 1.0 / fold_of(decades)
    :stock(id) => F64(solvent_of(experiment.liquid(id)).units) / 10_000.0
    :intermediate(id, decades, _) => solvent_share(experiment, :stock(id)) / fold_of(decades)
    :working(portion) => portion.doses
      .map(
        it => stock_share(experiment, portion, it) * solvent_share(experiment, :stock(it.liquid))
      )
      .sum()
  }
}
