// How much solvent each well has. A level is an exact percentage of the well's volume.
import ./concentration { strength_text }
import ./experiment { Experiment }
import ./fraction { Fraction, Ratio }
import ./grid { Position, well_count }
import ./liquid { DecimalPercent, Liquid }
import ./well { Dose, Well }

pub fn solvent_of(liquid: Liquid) -> DecimalPercent {
  if liquid.role == :blank { 0 } else { liquid.solvent }
}

// This is README.md's sum of painted concentration ÷ stock concentration × the stock's percentage.
pub spec fn carried_by(plate: Experiment, doses: [Dose]) -> Ratio {
  claim result.below > 0

  dose = doses.last() else return Ratio { above: 0, below: 1 }
  others = carried_by(plate, doses[..doses.size - 1])
  liquid = plate.find(dose.liquid) else return others
  if liquid.role == :blank or liquid.solvent == 0 { return others }
  others.plus(Ratio {
    above: dose.concentration.parts * liquid.solvent.units,
    below: dose.concentration.divisor * liquid.stock.units * 100,
  })
}

pub spec fn carried_at(plate: Experiment, position: Position) -> Ratio {
  carried_by(plate, plate.wells[position].doses())
}

// The most that any of the first `count` wells carries.
pub spec fn most_among(plate: Experiment, count: Int) -> Ratio {
  claim result.below > 0
  claim result.above == 0 or any position: Position { result == carried_at(plate, position) }
  decreases count

  if not (0 < count <= well_count) { return Ratio { above: 0, below: 1 } }
  (most, last) = (most_among(plate, count - 1), carried_at(plate, count - 1))
  if last.exceeds(most) { last } else { most }
}

// Evening out never asks a well for less solvent than it carries.
pub proof fn none_carries_more(plate: Experiment, count: Int, position: Position) {
  require position < count <= well_count
  claim not carried_at(plate, position).exceeds(most_among(plate, count))
  decreases count

  if position < count - 1 { none_carries_more(plate, count - 1, position) }
}

pub spec fn level_at(plate: Experiment, position: Position) -> Ratio {
  if plate.settings.evens_solvent and not plate.wells[position].is_empty() {
    most_among(plate, well_count)
  } else {
    carried_at(plate, position)
  }
}

pub fn carried(plate: Experiment, well: Well) -> Fraction {
  claim result.ratio() == carried_by(plate, well.doses())

  var sum = Fraction(0)
  doses = well.doses()
  for done, dose in doses {
    invariant sum.ratio() == carried_by(plate, doses[..done])

    liquid = plate.liquid(dose.liquid)
    if solvent_of(liquid) == 0 { continue }
    painted = Fraction(dose.concentration.parts, below: dose.concentration.divisor)
    sum = sum.plus(painted.times(liquid.solvent.units, below: liquid.stock.units * 100))
  }

  sum
}

pub fn most_carried(plate: Experiment) -> Fraction {
  claim result.ratio() == most_among(plate, well_count)

  var most = Fraction(0)
  for position, well in plate.wells {
    invariant most.ratio() == most_among(plate, position)

    own = carried(plate, well)
    if own.exceeds(most) { most = own }
  }

  most
}

// Each well's level, by its position.
pub fn levels_of(plate: Experiment) -> List<Fraction> {
  claim result.size == well_count
  claim every position: Position { result[position].ratio() == level_at(plate, position) }

  most = most_carried(plate)
  plate.wells.map(well => {
    if plate.settings.evens_solvent and not well.is_empty() { most } else { carried(plate, well) }
  })
}

// Evening out may bring other wells over the limit too, but these are the ones to change.
pub fn wells_over_limit(plate: Experiment) -> List<Position> {
  spec allowed = Ratio { above: plate.settings.solvent_limit.units, below: 100 }
  claim every position: Position {
    result.has(position) == carried_at(plate, position).exceeds(allowed)
  }

  // No well ends over the limit without a warning, whether or not the solvent is evened out.
  claim every position: Position {
    if level_at(plate, position).exceeds(allowed) { not result.is_empty() }
  }

  limit = Fraction(plate.settings.solvent_limit.units, below: 100)
  var found = List<Position>()
  for position, well in plate.wells {
    invariant every other: Position {
      found.has(other) == (other < position and carried_at(plate, other).exceeds(allowed))
    }

    if carried(plate, well).exceeds(limit) { found.push(position) }
  }

  found
}

// Levels are shown only if some well carries solvent.
pub fn shown_levels(plate: Experiment) -> List<Fraction>? {
  levels = levels_of(plate)
  if levels.all(it => it.is_zero()) { none } else { levels }
}

// As with a concentration, one that has up to four decimals is shown in full, and any other to
// three figures.
pub fn level_text(level: Fraction) -> Text {
  if level.is_zero() { return "0%" }
  if level.times(10_000).is_whole() {
    return strength_text(level.to_float(), :percent, figures: 14)
  }

  var shifted = level.times(10_000)
  while Fraction(100).exceeds(shifted) { shifted = shifted.times(10) }
  mark = if shifted.is_whole() { "" } else { "≈" }
  "{mark}{strength_text(level.to_float(), :percent)}"
}
