// Puts solvent in place of some diluent, in volumes that a pipette can be set to.
import ./decades { Decades, decade, decades_for_share }
import ./recipes { Ingredient, Solution }
import ./volume { Microliters }

// A well has to end within a hundredth of its level, and other roundings take some of that.
const tolerance = 0.004

// What to put in a space that would have been diluent, to give it `wanted` hundredths of a
// microliter of solvent. The rest of the space stays diluent.
pub fn solvent_for(space: Microliters, wanted: F64, smallest: Microliters) -> Ingredient {
  require space > 0 and wanted > 0.0
  claim 0 < result.volume <= space and result.source.is_solvent()

  // Neat solvent and its tenfold dilutions come first, since many spaces can share those.
  var decades: Decades = 0, exact = min(wanted, F64(space.units))
  while exact * (1.0 - tolerance) <= F64(space.units) {
    if settable(exact, space, smallest) is some(volume) {
      return Ingredient { source: solvent_at(decades), volume }
    }

    decades += decade
    exact *= 10.0
  }

  Ingredient { source: solvent_at(decades_for_share(wanted / F64(space.units))), volume: space }
}

// A volume that's close to `exact`, and leaves none of the space that's too little to pipette.
fn settable(exact: F64, space: Microliters, smallest: Microliters) -> Microliters? {
  claim if result is some(volume) and space > 0 { 0 < volume <= space }

  if is_close(F64(space.units), exact) { return space }
  nearest = min(Microliters.units(try exact.round().to_int()), space - smallest)
  is_measurable = 0 < nearest < space and nearest >= smallest
  if is_measurable and is_close(F64(nearest.units), exact) { nearest } else { none }
}

pub fn is_close(found: F64, wanted: F64) -> Bool { (found - wanted).abs() <= wanted * tolerance }

pub fn solvent_at(decades: Decades) -> Solution {
  if decades == 0 { :neat_solvent } else { :diluted_solvent(decades) }
}

expect solvent_for(50, 125.0, 1) == Ingredient { source: :neat_solvent, volume: 1.25 }
expect solvent_for(50, 50.0, 1) == Ingredient { source: :diluted_solvent(1), volume: 5 }
expect solvent_for(50, 12.5, 0.1) == Ingredient { source: :diluted_solvent(1), volume: 1.25 }
expect solvent_for(50, 4990.0, 1) == Ingredient { source: :neat_solvent, volume: 50 }
expect solvent_for(100, 9920.0, 1) == Ingredient { source: :neat_solvent, volume: 99 }

expect solvent_for(1.5, 75.0, 1)
  == Ingredient { source: :diluted_solvent(decades_for_share(0.5)), volume: 1.5 }
