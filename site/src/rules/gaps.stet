// Gathers the wells that lack the same control, and paints that control for them.
import ./controls { ControlKind, missing_controls, serves_as }
import ./experiment { Experiment, blank_dose }
import ./grid { Position, well_count }
import ./liquid { Liquid }
import ./liquid_draft { name_problem }
import ./well { Dose }

const usual_repeats = 3

// One control with these reagents would serve all of these wells.
pub data Gap { kind: ControlKind, reagents: List<Dose>, positions: List<Position> }

pub fn control_gaps(plate: Experiment) -> List<Gap> {
  var lacking = Map<(ControlKind, List<Dose>), List<Position>>()
  for position, well in plate.wells {
    for kind in missing_controls(plate, well) {
      lacking.get_or_insert((kind, well.reagent_doses()), []).push(position)
    }
  }

  lacking.map((wanted, positions) => Gap { kind: wanted.0, reagents: wanted.1, positions })
}

// The empty wells that come next after the gap's own. There are none for a positive control until
// one has been painted, since only the technician knows what would work.
pub fn Gap.room(self, plate: Experiment) -> List<Position> {
  claim every position in result { plate.wells[position].is_empty() }

  var room = List<Position>()
  if @kind == :positive and painted_control(plate, @kind) is none { return room }
  last = @positions.last() else return room
  for offset in 1..well_count {
    position = (last + offset) % well_count
    if room.size < min(@positions.size, usual_repeats) and plate.wells[position].is_empty() {
      room.push(position)
    }
  }

  room
}

// Uses a control that's on the plate already, or else a blank.
pub fn Gap.fill(self, edit plate: Experiment) {
  for position in @room(plate) {
    control = painted_control(plate, @kind) else blank(edit plate)
    plate.paint(position, control.liquid, control.concentration)
    for dose in @reagents { plate.paint(position, dose.liquid, dose.concentration) }
  }
}

fn painted_control(plate: Experiment, kind: ControlKind) -> Dose? {
  plate.wells
    .filter_map(it => it.control)
    .first_where(it => serves_as(plate.liquid(it.liquid).role, kind))
}

fn blank(edit plate: Experiment) -> Dose {
  var fresh = Liquid { name: "Blank", role: :blank, color: :slate }
  while name_problem(plate, fresh) is not none { fresh.name.add(" control") }
  liquid = plate.liquids.first_where(it => it.role == :blank)?.id else plate.add(fresh)
  blank_dose(liquid)
}
