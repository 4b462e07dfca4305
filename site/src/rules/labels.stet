// What's written on each tube.
import ./concentration { Concentration, strength_text }
import ./decades { Decades, fold_of }
import ./experiment { Experiment }
import ./liquid { Color, LiquidId }
import ./order { doses_as_listed }
import ./recipes { Recipe, Solution, solvent_share, strength_in }
import ./steps { Step, Vessel }
import ./volume { volume_text }
import ./wording { destination_text, vessel_name }

// A liquid, and its concentration in the tube.
pub data Solute { liquid: LiquidId, strength: F64 }

// A master mix's reagents are in their listed order.
pub fn solutes(plate: Experiment, solution: Solution) -> List<Solute> {
  match solution {
    :neat_solvent | :diluted_solvent(_) => []
    :stock(id) => [diluted_stock(plate, id, 0)]
    :intermediate(id, decades, _) => [diluted_stock(plate, id, decades)]
    :working(portion) => doses_as_listed(plate, portion.doses)
      .map(it => Solute { liquid: it.liquid, strength: strength_in(plate, portion, it) })
  }
}

fn diluted_stock(plate: Experiment, liquid: LiquidId, decades: Decades) -> Solute {
  Solute {
    liquid,
    strength: Concentration(plate.liquid(liquid).stock).to_float() / fold_of(decades),
  }
}

pub fn tube_label(plate: Experiment, solution: Solution) -> Text {
  names = solutes(plate, solution).map(solute => {
    liquid = plate.liquid(solute.liquid)
    "{liquid.name} {strength_text(solute.strength, liquid.unit)}"
  })

  share = solvent_share(plate, solution)
  if share == 0.0 { return names.join(" + ") }
  solvent = "{plate.settings.solvent} {strength_text(share * 100.0, :percent)}"
  if names.is_empty() { return "{solvent} in {plate.settings.diluent}" }
  "{names.join(" + ")}, total {solvent}"
}

// A tube's number means little by itself, so its label follows it.
pub fn labeled_name(plate: Experiment, recipes: [Recipe], vessel: Vessel) -> Text {
  name = vessel_name(plate, vessel)
  :tube(index) = vessel else return name
  "{name} ({tube_label(plate, recipes[index].solution)})"
}

pub fn step_text(plate: Experiment, recipes: [Recipe], step: Step) -> Text {
  source = labeled_name(plate, recipes, step.source)
  "{volume_text(step.volume)} of {source} {destination_text(plate, step)}"
}

// A master mix takes the color of its first reagent, and the diluent and the solvent have none.
pub fn color_of(plate: Experiment, recipes: [Recipe], vessel: Vessel) -> Color? {
  match vessel {
    :stock(id) => plate.liquid(id).color
    :tube(index) => plate.liquid(try solutes(plate, recipes[index].solution).first()?.liquid).color
    :diluent | :solvent | :well(_) => none
  }
}

pub type Holding = solvent | liquid(LiquidId) | master_mixes

pub data Shelf { holding: Holding, tubes: List<Size> }

pub fn shelves(plate: Experiment, recipes: [Recipe]) -> List<Shelf> {
  var tubes_of = Map<Holding, List<Size>>()
  for index, recipe in recipes {
    holding: Holding = match solutes(plate, recipe.solution) {
      [] => :solvent
      [only] => :liquid(only.liquid)
      else => :master_mixes
    }

    tubes_of.get_or_insert(holding, []).push(index)
  }

  tubes_of.map((holding, tubes) => Shelf { holding, tubes })
}
