// What's written on each tube.
import ./concentration { Concentration, strength_text }
import ./experiment { Experiment }
import ./liquid { Color, LiquidId }
import ./recipes { Decades, Recipe, Solution, fold_of, solvent_share, strength_in }
import ./steps { Step, Vessel }
import ./volume { volume_text }
import ./wording { destination_text, vessel_name }

// A liquid, and its concentration in the tube.
pub data Solute { liquid: LiquidId, strength: F64 }

pub fn solutes(plate: Experiment, solution: Solution) -> List<Solute> {
  match solution {
    :stock(id) => [diluted_stock(plate, id, 0)]
    :intermediate(id, decades) => [diluted_stock(plate, id, decades)]
    :working(portion) => portion.doses.map(it => Solute {
      liquid: it.liquid,
      strength: strength_in(plate, portion, it),
    })
  }
}

fn diluted_stock(plate: Experiment, liquid: LiquidId, decades: Decades) -> Solute {
  Solute {
    liquid,
    strength: Concentration(plate.liquid(liquid).stock).to_float() / fold_of(decades),
  }
}

pub fn tube_label(plate: Experiment, solution: Solution) -> Text {
  names = solutes(plate, solution).map(solute => {
    liquid = plate.liquid(solute.liquid)
    "{liquid.name} {strength_text(solute.strength, liquid.unit)}"
  })

  share = solvent_share(plate, solution)
  if share == 0.0 { return names.join(" + ") }
  "{names.join(" + ")}, total {plate.settings.solvent} {strength_text(share * 100.0, :percent)}"
}

// A tube's number means little by itself, so its label follows it.
pub fn labeled_name(plate: Experiment, recipes: [Recipe], vessel: Vessel) -> Text {
  name = vessel_name(plate, vessel)
  :tube(index) = vessel else return name
  "{name} ({tube_label(plate, recipes[index].solution)})"
}

pub fn step_text(plate: Experiment, recipes: [Recipe], step: Step) -> Text {
  source = labeled_name(plate, recipes, step.source)
  "{volume_text(step.volume)} of {source} {destination_text(plate, step)}"
}

// A master mix takes the color of its first reagent, and the diluent has none.
pub fn color_of(plate: Experiment, recipes: [Recipe], vessel: Vessel) -> Color? {
  match vessel {
    :stock(id) => plate.liquid(id).color
    :tube(index) => plate.liquid(solutes(plate, recipes[index].solution)[0].liquid).color
    :diluent | :well(_) => none
  }
}

// The tubes of one liquid, or with none, the master mixes.
pub data Shelf { liquid: LiquidId?, tubes: List<Size> }

pub fn shelves(plate: Experiment, recipes: [Recipe]) -> List<Shelf> {
  var tubes_of = Map<LiquidId?, List<Size>>()
  for index, recipe in recipes {
    liquid = if solutes(plate, recipe.solution) is [only] { some(only.liquid) } else { none }
    tubes_of.get_or_insert(liquid, []).push(index)
  }

  tubes_of.map((liquid, tubes) => Shelf { liquid, tubes })
}
