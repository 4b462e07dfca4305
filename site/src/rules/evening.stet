// Decides where the solvent that each well lacks is to go. Amounts of solvent are in hundredths of
// a microliter.
import ./experiment { Experiment }
import ./grid { Position, well_count }
import ./portions { Portion, Serving, spare_room, top_up }
import ./recipes { Ingredient, solvent_share }
import ./solvent { most_carried }
import ./solvent_fill { solvent_for }

// A well that lacks less than this share of its level isn't worth a step.
const negligible = 0.001

// What each painted well is to end with. It's 0 if there's nothing to even out.
fn even_amount(plate: Experiment) -> F64 {
  if not plate.settings.evens_solvent { return 0.0 }
  most_carried(plate).to_float() / 100.0 * F64(plate.settings.final_volume.units)
}

fn solvent_in(plate: Experiment, portion: Portion) -> F64 {
  solvent_share(plate, :working(portion)) * F64(portion.volume.units)
}

// For each well, the part of its top-up that makes up whatever solvent its portions don't bring.
pub fn top_up_solvents(plate: Experiment, served: [Serving]) -> List<Ingredient?> {
  claim are_within_top_ups(plate, result)

  wanted = even_amount(plate)
  var lacked = List.filled(well_count, wanted)
  for serving in served {
    brought = solvent_in(plate, serving.portion)
    for position in serving.positions { lacked[position] -= brought }
  }

  List.filled_by(well_count, position => {
    if wanted == 0.0 or lacked[position] <= wanted * negligible { return none }
    space = top_up(plate, plate.wells[position])
    if space <= 0 { return none }
    some(solvent_for(space, lacked[position], plate.settings.pipette_minimum))
  })
}

pub spec fn are_within_top_ups(plate: Experiment, solvents: [Ingredient?]) -> Bool {
  solvents.size == well_count and every position: Position {
    if solvents[position] is some(added) {
      added.source.is_solvent() and 0 < added.volume.units <= spare_room(plate, position)
    }
  }
}
