// The first step backward from the finished plate: what has to be pipetted into each well.
import ./experiment { Experiment }
import ./grid { Position }
import ./liquid { Layer, LiquidId }
import ./volume { Microliters }
import ./well { Dose, Well }

part proofs/portions

// What goes into a well in one push of the pipette. One that has several doses is a master mix.
pub data Portion { doses: List<Dose>, volume: Microliters } where doses.size > 0

// A portion, and all the wells that get it.
pub data Serving { portion: Portion, positions: List<Position> }

// What a well's liquids come to before any diluent, in hundredths of a microliter.
pub spec fn liquid_volume(experiment: Experiment, well: Well) -> Int {
  claim if well.is_empty() { result == 0 }

  well.doses().sum(dose => dose_volume(experiment, dose))
}

// What's left for the diluent. An empty well gets none.
pub spec fn spare_room(experiment: Experiment, position: Position) -> Int {
  well = experiment.wells[position]
  if well.is_empty() {
    0
  } else {
    experiment.settings.final_volume.units - liquid_volume(experiment, well)
  }
}

spec fn dose_volume(experiment: Experiment, dose: Dose) -> Int {
  liquid = experiment.find(dose.liquid) else return 0
  if liquid.role == :blank { 0 } else { liquid.per_well.units }
}

pub spec fn Serving.volume_in(self, position: Position) -> Int {
  @portion.volume.units * @positions.count(it => it == position)
}

fn portions_of(experiment: Experiment, well: Well) -> List<Portion> {
  claim result.sum(it => it.volume.units) == liquid_volume(experiment, well)

  var portions = List<Portion>(), premixed = List<Dose>(), premixed_volume: Microliters = 0
  doses = well.doses()
  for done, dose in doses {
    invariant portions.sum(it => it.volume.units) + premixed_volume.units
      == doses[..done].sum(it => dose_volume(experiment, it))
    invariant premixed.size > 0 or premixed_volume == 0

    liquid = experiment.liquid(dose.liquid)
    if liquid.role == :blank { continue }
    if liquid.role == :reagent and liquid.is_premixed {
      premixed.push(dose)
      premixed_volume += liquid.per_well
    } else {
      portions.push(Portion { doses: [dose], volume: liquid.per_well })
    }
  }

  if not premixed.is_empty() {
    portions.push(Portion { doses: premixed, volume: premixed_volume })
  }

  portions
}

// The diluent that brings a well to its final volume. It's negative if the portions don't fit.
pub fn top_up(experiment: Experiment, well: Well) -> Microliters {
  spec left = experiment.settings.final_volume.units - liquid_volume(experiment, well)
  claim result.units == if well.is_empty() { 0 } else { left }

  if well.is_empty() { return 0 }
  var room: Microliters = experiment.settings.final_volume
  for portion in portions_of(experiment, well) { room -= portion.volume }
  room
}

// These are in pipetting order. Each liquid goes from weak to strong, so that what clings to a tip
// does the least harm.
pub fn servings(experiment: Experiment) -> List<Serving> {
  claim every position: Position {
    result.sum(it => it.volume_in(position))
      == liquid_volume(experiment, experiment.wells[position])
  }

  var wells_for = Map<Portion, List<Position>>()
  for position, well in experiment.wells {
    invariant every other: Position {
      noted_volume(wells_for, other)
        == if other < position { liquid_volume(experiment, experiment.wells[other]) } else { 0 }
    }

    portions = portions_of(experiment, well)
    spec before = wells_for
    for done, portion in portions {
      invariant every other: Position {
        noted_volume(wells_for, other)
          == noted_volume(before, other)
            + if other == position { portions[..done].sum(it => it.volume.units) } else { 0 }
      }

      wells_for.get_or_insert(portion, []).push(position)
    }
  }

  var found = wells_for.map((portion, positions) => Serving { portion, positions })
  spec unsorted = found
  prove every position: Position {
    unsorted.sum(it => it.volume_in(position)) == noted_volume(wells_for, position)
  }

  found.sort_by(it => it.portion.doses[0].concentration.to_float())
  found.sort_by(it => it.portion.doses.map(dose => turn_of(experiment, dose.liquid)).sorted())
  prove is_permutation(found, unsorted)
  prove every position: Position {
    found.sum(it => it.volume_in(position)) == unsorted.sum(it => it.volume_in(position))
  } by {
    permutation_sum(found, unsorted, it => it.volume_in(position))
  }

  found
}

// Sorts liquids into the order in which they reach the plate.
pub fn turn_of(experiment: Experiment, id: LiquidId) -> (Int, Int) {
  index = experiment.liquids.find_where(it => it.id == id) else panic("the liquid isn't listed")
  (layer_turn(experiment.liquids[index].role.layer), index)
}

// Reagents go last, since it's usually one of them that starts the reaction.
table layer_turn(layer: Layer) -> Int {
  :samples  => 0
  :controls => 1
  :reagents => 2
}

// What a dose asks of its stock. A `neat` one is the stock itself, undiluted.
pub type Demand = diluted | neat | too_strong

// Even undiluted, the liquid's volume in a well would bring less of it than the dose asks for.
pub spec fn is_beyond_stock(experiment: Experiment, dose: Dose) -> Bool {
  liquid = experiment.find(dose.liquid) else return false
  dose.concentration.parts * experiment.settings.final_volume.units
    > liquid.stock.units * liquid.per_well.units * dose.concentration.divisor
}

pub fn demand_of(experiment: Experiment, dose: Dose) -> Demand {
  claim (result == :too_strong) == is_beyond_stock(experiment, dose)

  liquid = experiment.liquid(dose.liquid)
  wanted = i128(dose.concentration.parts) * experiment.settings.final_volume.units
  most = i128(liquid.stock.units) * liquid.per_well.units * dose.concentration.divisor
  if wanted < most { :diluted } else if wanted == most { :neat } else { :too_strong }
}
