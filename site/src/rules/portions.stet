// The first step backward from the finished plate: what has to be pipetted into each well.
import ./concentration { matches_by_value }
import ./decades { Decades }
import ./evening { solvent_dilutions }
import ./experiment { Experiment }
import ./grid { Position }
import ./liquid { Role }
import ./order { Order }
import ./volume { Microliters }
import ./well { Dose, Well }

part proofs/portions

// What goes into a well in one push of the pipette. One that has several doses is a master mix.
// If solvent is added to its tube, `solvent_dilution` is how far from neat solvent the whole of
// that then is. So a larger one means less solvent: 1 is 10%, and 2 is 1%.
pub data Portion { doses: List<Dose>, volume: Microliters, solvent_dilution: Decades? = none }
  where doses.size > 0

// A portion, and all the wells that get it.
pub data Serving { portion: Portion, positions: List<Position> }

// What a well's liquids come to before any diluent, in hundredths of a microliter.
pub spec fn liquid_volume(experiment: Experiment, well: Well) -> Int {
  claim if well.is_empty() { result == 0 }

  well.doses().sum(dose => dose_volume(experiment, dose))
}

// What's left for the diluent. An empty well gets none.
pub spec fn spare_room(experiment: Experiment, position: Position) -> Int {
  well = experiment.wells[position]
  if well.is_empty() {
    0
  } else {
    experiment.settings.final_volume.units - liquid_volume(experiment, well)
  }
}

spec fn dose_volume(experiment: Experiment, dose: Dose) -> Int {
  liquid = experiment.find(dose.liquid) else return 0
  if liquid.role == :blank { 0 } else { liquid.per_well.units }
}

// It's 1 if the well is painted with this dose, unless that's a blank, and otherwise 0.
pub spec fn times_painted(experiment: Experiment, well: Well, dose: Dose) -> Int {
  if experiment.find(dose.liquid)?.role == Role.blank { return 0 }
  well.doses().count(it => it == dose)
}

// The things that have to add up in a well: its volume, and how many times it gets each dose.
pub type Measure = volume | times(Dose)

pub spec fn Portion.amount(self, measure: Measure) -> Int {
  if measure is :times(dose) { @doses.count(it => it == dose) } else { @volume.units }
}

pub spec fn Serving.amount_in(self, position: Position, measure: Measure) -> Int {
  @portion.amount(measure) * @positions.count(it => it == position)
}

pub spec fn amount_served(served: [Serving], position: Position, measure: Measure) -> Int {
  served.sum(it => it.amount_in(position, measure))
}

spec fn amount_painted(experiment: Experiment, well: Well, measure: Measure) -> Int {
  match measure {
    :volume => liquid_volume(experiment, well)
    :times(dose) => times_painted(experiment, well, dose)
  }
}

pub spec fn serves_as_painted(experiment: Experiment, served: [Serving]) -> Bool {
  every position: Position {
    every measure: Measure {
      amount_served(served, position, measure)
        == amount_painted(experiment, experiment.wells[position], measure)
    }
  }
}

// A liquid that goes in by itself does so at its own volume.
pub spec fn Portion.has_own_volume(self, experiment: Experiment) -> Bool {
  @doses.size > 1 or experiment.find(@doses[0].liquid)?.per_well.units == @volume.units
}

pub fn portions_of(experiment: Experiment, well: Well) -> List<Portion> {
  claim every measure: Measure {
    result.sum(it => it.amount(measure)) == amount_painted(experiment, well, measure)
  }

  claim every portion in result { portion.has_own_volume(experiment) }
  claim if well.is_empty() { result.is_empty() }

  var portions = List<Portion>(), premixed = List<Dose>(), premixed_volume: Microliters = 0
  doses = well.doses()
  for done, dose in doses {
    invariant portions.sum(it => it.amount(:volume)) + premixed_volume.units
      == doses[..done].sum(it => dose_volume(experiment, it))
    invariant premixed.size > 0 or premixed_volume == 0
    invariant premixed.size != 1
      or experiment.find(premixed[0].liquid)?.per_well.units == premixed_volume.units
    invariant every other: Dose {
      portions.sum(it => it.amount(:times(other))) + premixed.count(it => it == other)
        == if experiment.find(other.liquid)?.role == Role.blank {
          0
        } else {
          doses[..done].count(it => it == other)
        }
    }

    liquid = experiment.liquid(dose.liquid)
    if liquid.role == :blank { continue }
    if liquid.role == :reagent and liquid.is_premixed {
      premixed.push(dose)
      premixed_volume += liquid.per_well
    } else {
      portions.push(Portion { doses: [dose], volume: liquid.per_well })
    }
  }

  if not premixed.is_empty() {
    portions.push(Portion { doses: premixed, volume: premixed_volume })
  }

  portions
}

// The diluent that brings a well to its final volume. It's negative if the portions don't fit.
pub fn top_up(experiment: Experiment, well: Well) -> Microliters {
  spec left = experiment.settings.final_volume.units - liquid_volume(experiment, well)
  claim result.units == if well.is_empty() { 0 } else { left }

  if well.is_empty() { return 0 }
  var room: Microliters = experiment.settings.final_volume
  portions = portions_of(experiment, well)
  for done, portion in portions {
    invariant room.units + portions[..done].sum(it => it.amount(:volume))
      == experiment.settings.final_volume.units

    room -= portion.volume
  }

  room
}

type WellsFor = Map<Portion, List<Position>>

// These are in settling order. Each liquid goes from weak to strong, so that what clings to a tip
// does the least harm.
pub fn servings(experiment: Experiment, settling: Order) -> List<Serving> {
  claim serves_as_painted(experiment, result)
  claim every serving in result { serving.portion.has_own_volume(experiment) }
  claim if experiment.wells.all(it => it.is_empty()) { result.is_empty() }

  dilutions = solvent_dilutions(experiment, settling)
  var wells_for: WellsFor = Map()
  for position, well in experiment.wells {
    invariant are_noted_before(experiment, wells_for, position)
    invariant every noted, _ in wells_for { noted.has_own_volume(experiment) }
    invariant if experiment.wells.all(it => it.is_empty()) { wells_for.size == 0 }

    portions = portions_of(experiment, well).map(it => Portion {
      ..it,
      solvent_dilution: dilutions.get((Position(position), it.doses[0].liquid)),
    })

    note_portions(edit wells_for, position, portions)
  }

  var found = wells_for.map((portion, positions) => Serving { portion, positions })
  spec unsorted = found
  prove serves_as_noted(unsorted, wells_for)
  found.sort_by(it => it.portion.doses.map(dose => dose.concentration.to_float()))
  settling.sort_servings(edit found)
  found
}

fn note_portions(edit wells_for: WellsFor, position: Position, portions: [Portion]) {
  claim adds_portions(old wells_for, wells_for, position, portions)
  claim every noted, _ in wells_for { (old wells_for).has(noted) or portions.has(noted) }

  for done, portion in portions {
    invariant adds_portions(old wells_for, wells_for, position, portions[..done])

    wells_for.get_or_insert(portion, []).push(position)
  }
}

// What a dose asks of its stock. A `neat` one is the stock itself, undiluted.
pub type Demand = diluted | neat | too_strong

// Even undiluted, the liquid's volume in a well would bring less of it than the dose asks for.
pub spec fn is_beyond_stock(experiment: Experiment, dose: Dose) -> Bool {
  liquid = experiment.find(dose.liquid) else return false
  dose.concentration.parts * experiment.settings.final_volume.units
    > liquid.stock.units * liquid.per_well.units * dose.concentration.divisor
}

// This much of the undiluted stock gives a finished well exactly this dose.
pub spec fn is_neat(experiment: Experiment, dose: Dose, volume: Microliters) -> Bool {
  liquid = experiment.find(dose.liquid) else return false
  dose.concentration.parts * experiment.settings.final_volume.units
    == liquid.stock.units * volume.units * dose.concentration.divisor
}

pub fn demand_of(experiment: Experiment, dose: Dose) -> Demand {
  claim (result == :too_strong) == is_beyond_stock(experiment, dose)
  claim if experiment.find(dose.liquid) is some(listed) {
    (result == :neat) == is_neat(experiment, dose, listed.per_well)
  }

  liquid = experiment.liquid(dose.liquid)
  wanted = i128(dose.concentration.parts) * experiment.settings.final_volume.units
  most = i128(liquid.stock.units) * liquid.per_well.units * dose.concentration.divisor
  if wanted < most { :diluted } else if wanted == most { :neat } else { :too_strong }
}
