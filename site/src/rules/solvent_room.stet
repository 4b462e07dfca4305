// Whether each well has room for the solvent that it lacks. Volumes are in hundredths of a
// microliter.
import ./experiment { Experiment }
import ./fraction { Fraction, Ratio }
import ./grid { Position }
import ./portions { spare_room, top_up }
import ./solvent { carried, carried_at, level_at, most_carried, solvent_of }
import ./well { Dose, Well }

// The top-up, plus each solvent-carrying liquid's volume less the stock in that volume.
spec fn room_beside(plate: Experiment, top_up: Int, doses: [Dose]) -> Ratio {
  dose = doses.last() else return Ratio { above: top_up, below: 1 }
  others = room_beside(plate, top_up, doses[..doses.size - 1])
  liquid = plate.find(dose.liquid) else return others
  if liquid.role == :blank or liquid.solvent == 0 { return others }
  others.plus(Ratio { above: liquid.per_well.units, below: 1 }).minus(Ratio {
    above: dose.concentration.parts * plate.settings.final_volume.units,
    below: dose.concentration.divisor * liquid.stock.units,
  })
}

pub spec fn is_cramped(plate: Experiment, position: Position) -> Bool {
  short = level_at(plate, position).minus(carried_at(plate, position))
  lacked = Ratio {
    above: short.above * plate.settings.final_volume.units,
    below: short.below * 100,
  }

  plate.settings.evens_solvent
    and not plate.wells[position].is_empty()
    and lacked.exceeds(
      room_beside(plate, spare_room(plate, position), plate.wells[position].doses())
    )
}

pub fn cramped_wells(plate: Experiment) -> List<Position> {
  claim every position: Position { result.has(position) == is_cramped(plate, position) }

  if not plate.settings.evens_solvent { return [] }
  level = most_carried(plate)
  var found = List<Position>()
  for position, well in plate.wells {
    invariant every other: Position {
      found.has(other) == (other < position and is_cramped(plate, other))
    }

    if well.is_empty() { continue }
    lacked = level.minus(carried(plate, well)).times(plate.settings.final_volume.units, below: 100)
    if lacked.exceeds(room_in(plate, well)) { found.push(position) }
  }

  found
}

fn room_in(plate: Experiment, well: Well) -> Fraction {
  spec left = plate.settings.final_volume.units - portions.liquid_volume(plate, well)
  claim well.is_empty() or result.ratio() == room_beside(plate, left, well.doses())

  spare = top_up(plate, well).units
  var room = Fraction(spare)
  doses = well.doses()
  for done, dose in doses {
    invariant room.ratio() == room_beside(plate, spare, doses[..done])

    liquid = plate.liquid(dose.liquid)
    if solvent_of(liquid) == 0 { continue }
    painted = Fraction(dose.concentration.parts, below: dose.concentration.divisor)
    stock = painted.times(plate.settings.final_volume.units, below: liquid.stock.units)
    room = room.plus(Fraction(liquid.per_well.units)).minus(stock)
  }

  room
}
