// The first step backward from the finished plate: what has to be pipetted into each well.
import ./experiment { Experiment }
import ./grid { Position }
import ./liquid { Layer, LiquidId }
import ./volume { Microliters }
import ./well { Dose, Well }

// What goes into a well in one push of the pipette. One that has several doses is a master mix.
pub data Portion { doses: List<Dose>, volume: Microliters } where doses.size > 0

// A portion, and all the wells that get it.
pub data Serving { portion: Portion, positions: List<Position> }

fn portions_of(experiment: Experiment, well: Well) -> List<Portion> {
  var portions = List<Portion>(), premixed = List<Dose>(), premixed_volume: Microliters = 0
  for dose in well.doses() {
    liquid = experiment.liquid(dose.liquid)
    if liquid.role == :blank { continue }
    if liquid.role == :reagent and liquid.is_premixed {
      premixed.push(dose)
      premixed_volume += liquid.per_well
    } else {
      portions.push(Portion { doses: [dose], volume: liquid.per_well })
    }
  }

  if not premixed.is_empty() {
    portions.push(Portion { doses: premixed, volume: premixed_volume })
  }

  portions
}

// The diluent that brings a well to its final volume. It's negative if the portions don't fit.
pub fn top_up(experiment: Experiment, well: Well) -> Microliters {
  if well.is_empty() { return 0 }
  var room: Microliters = experiment.settings.final_volume
  for portion in portions_of(experiment, well) { room -= portion.volume }
  room
}

// These are in pipetting order. Each liquid goes from weak to strong, so that what clings to a tip
// does the least harm.
pub fn servings(experiment: Experiment) -> List<Serving> {
  var wells_for = Map<Portion, List<Position>>()
  for position, well in experiment.wells {
    for portion in portions_of(experiment, well) {
      wells_for.get_or_insert(portion, []).push(position)
    }
  }

  var found = wells_for.map((portion, positions) => Serving { portion, positions })
  found.sort_by(it => it.portion.doses[0].concentration.to_float())
  found.sort_by(it => it.portion.doses.map(dose => turn_of(experiment, dose.liquid)).sorted())
  found
}

// Sorts liquids into the order in which they reach the plate.
pub fn turn_of(experiment: Experiment, id: LiquidId) -> (Int, Int) {
  index = experiment.liquids.find_where(it => it.id == id) else panic("the liquid isn't listed")
  (layer_turn(experiment.liquids[index].role.layer), index)
}

// Reagents go last, since it's usually one of them that starts the reaction.
table layer_turn(layer: Layer) -> Int {
  :samples  => 0
  :controls => 1
  :reagents => 2
}

// What a dose asks of its stock. A `neat` one is the stock itself, undiluted.
pub type Demand = diluted | neat | too_strong

pub fn demand_of(experiment: Experiment, dose: Dose) -> Demand {
  liquid = experiment.liquid(dose.liquid)
  wanted = i128(dose.concentration.parts) * experiment.settings.final_volume.units
  most = i128(liquid.stock.units) * liquid.per_well.units * dose.concentration.divisor
  if wanted < most { :diluted } else if wanted == most { :neat } else { :too_strong }
}
