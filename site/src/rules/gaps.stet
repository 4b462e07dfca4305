// Gathers the wells that lack the same control, and paints that control for them.
import ./controls {
  ControlKind, is_negative_for, is_of_kind, lacks, levels_match, missing_controls, serves_as,
  unmatched_samples,
}
import ./experiment { Experiment, blank_dose, changes_only, doses_are_found }
import ./grid { Position, well_count }
import ./liquid { Liquid, Role }
import ./names { name_problem }
import ./well { Dose, Well }

part proofs/gaps

const usual_repeats = 3

// One control with these reagents would serve all of these wells.
pub data Gap { kind: ControlKind, reagents: List<Dose>, positions: List<Position> }

// The wells that lack each kind of control, by their reagents.
type Lacking = Map<(ControlKind, List<Dose>), List<Position>>

pub fn control_gaps(plate: Experiment) -> List<Gap> {
  // A well is flagged for a kind of control just when it lacks one.
  claim every position: Position {
    every kind: ControlKind {
      is_flagged = any gap in result { gap.kind == kind and gap.positions.has(position) }
      is_flagged == lacks(plate, plate.wells[position], kind)
    }
  }

  // A flag names some wells, and asks for the reagents that each of them has.
  claim every gap in result {
    not gap.positions.is_empty()
      and every position in gap.positions { gap.reagents == plate.wells[position].reagent_doses() }
  }

  // `fill` never refuses one of these.
  claim every gap in result { gap.fits(plate) }

  // No control is asked for twice.
  claim every later in 0..result.size {
    every earlier in 0..later {
      result[earlier].kind != result[later].kind
        or result[earlier].reagents != result[later].reagents
    }
  }

  var lacking: Lacking = Map()
  for position, well in plate.wells {
    invariant are_true_flags(plate, lacking)
    invariant are_noted_before(plate, lacking, position)

    missing = missing_controls(plate, well)
    for done, kind in missing {
      invariant are_true_flags(plate, lacking)
      invariant are_noted_before(plate, lacking, position)
      invariant every other in missing[..done] { is_noted(plate, lacking, position, other) }

      lacking.get_or_insert((kind, well.reagent_doses()), []).push(position)
    }
  }

  prove every position: Position { has_only_reagents(plate, plate.wells[position]) } by {
    doses_are_found(plate, position)
  }

  lacking.map((wanted, positions) => Gap { kind: wanted.0, reagents: wanted.1, positions })
}

// The wells that get a mark. One that lacks both kinds of control is listed twice.
pub fn flagged_wells(gaps: [Gap]) -> List<Position> {
  claim every position: Position {
    result.has(position) == any gap in gaps { gap.positions.has(position) }
  }

  gaps.flat_map(it => it.positions)
}

// Whatever else its well holds, a sample never goes unmarked with nothing to compare it with.
pub proof fn unmarked_samples_have_controls(plate: Experiment, position: Position) {
  require plate.wells[position].sample is not none
  claim if control_gaps(plate) returns gaps {
    if flagged_wells(gaps) returns marked {
      marked.has(position) or any other in plate.wells {
        other.control is not none
          and other.sample is none
          and other.reagents == plate.wells[position].reagents
      }
    }
  }
}

// Nor does it go without either flag, unless one of its negative controls has its level of solvent.
pub proof fn unflagged_samples_match_a_control(plate: Experiment, position: Position) {
  require plate.wells[position].sample is not none
  claim if control_gaps(plate) returns gaps {
    if flagged_wells(gaps) returns marked {
      if unmatched_samples(plate) returns unmatched {
        marked.has(position) or unmatched.has(position) or any other: Position {
          is_negative_for(plate, other, position) and levels_match(plate, other, position)
        }
      }
    }
  }
}

// The empty wells that come next after the gap's own. There are none for a positive control until
// one has been painted, since only the technician knows what would work.
pub fn Gap.room(self, plate: Experiment) -> List<Position> {
  claim every position in result { plate.wells[position].is_empty() }
  claim every later in 0..result.size {
    every earlier in 0..later { result[earlier] != result[later] }
  }

  // It offers a well for each that's flagged, up to three, unless the empty ones run out.
  spec is_known = @kind == :negative or is_painted(plate, :positive)
  spec wanted = if is_known { min(@positions.size, 3) } else { 0 }
  claim result.size <= wanted
  claim result.size == wanted or every position: Position {
    result.has(position) or @positions.has(position) or not plate.wells[position].is_empty()
  }

  var room = List<Position>()
  if @kind == :positive and painted_control(plate, @kind) is none { return room }
  last = @positions.last() else return room
  for offset in 1..well_count {
    invariant every taken in room { wells_from(last, taken) < offset }
    invariant room.size == min(@positions.size, usual_repeats) or every passed: Position {
      if 0 < wells_from(last, passed) < offset and plate.wells[passed].is_empty() {
        room.has(passed)
      }
    }

    position = (last + offset) % well_count
    if room.size < min(@positions.size, usual_repeats) and plate.wells[position].is_empty() {
      room.push(position)
    }
  }

  room
}

// Uses a control that's on the plate already, or else a blank.
pub fn Gap.fill(self, edit plate: Experiment) {
  require @fits(plate)

  // It clears its flag, and leaves no other well lacking a control.
  spec offered = @room(old plate)
  claim every position: Position {
    well = (old plate).wells[position]
    if not offered.is_empty() and well.reagent_doses() == @reagents {
      not lacks(plate, plate.wells[position], @kind)
    }
  }

  claim every position: Position {
    every kind: ControlKind {
      if lacks(plate, plate.wells[position], kind) {
        lacks(old plate, (old plate).wells[position], kind)
      }
    }
  }

  // Each well that was offered gets the control, and the others are left alone.
  claim every position: Position {
    if offered.has(position) {
      @is_met_by(plate, plate.wells[position])
    } else {
      identical(plate.wells[position], (old plate).wells[position])
    }
  }

  claim adds_at_most_a_blank(old plate, plate)

  room = @room(plate)
  for done, position in room {
    invariant adds_at_most_a_blank(old plate, plate)
    invariant @kind == :negative or room.is_empty() or is_painted(plate, :positive)
    invariant every other: Position {
      if room[..done].has(other) {
        @is_met_by(plate, plate.wells[other])
      } else {
        identical(plate.wells[other], (old plate).wells[other])
      }
    }

    control = painted_control(plate, @kind) else blank(edit plate)
    @paint_well(edit plate, position, control)
  }

  if room.first() is some(first) {
    prove every well in (old plate).wells {
      if has_just(well, @reagents) { plate.wells[first].reagents == well.reagents }
    } by {
      same_doses_are_same_reagents(plate.wells[first], well, @reagents)
    }
  }
}

fn Gap.paint_well(self, edit plate: Experiment, position: Position, control: Dose) {
  proved require @fits(plate) and plate.wells[position].is_empty()
  proved require is_of_kind(plate, control.liquid, @kind)
  claim @is_met_by(plate, plate.wells[position]) and changes_only(old plate, plate, position)

  plate.paint(position, control.liquid, control.concentration)
  for done, dose in @reagents {
    invariant changes_only(old plate, plate, position)
    invariant plate.wells[position].sample is none
    invariant plate.wells[position].control?.liquid == control.liquid
    invariant has_just(plate.wells[position], @reagents[..done])

    plate.paint(position, dose.liquid, dose.concentration)
  }
}

// The gap asks only for this plate's reagents, and for none twice.
fn Gap.fits(self, plate: Experiment) -> Bool {
  every later, dose in @reagents {
    plate.find(dose.liquid)?.role == Role.reagent
      and every earlier in 0..later { @reagents[earlier].liquid != dose.liquid }
  }
}

spec fn Gap.is_met_by(self, plate: Experiment, well: Well) -> Bool {
  well.sample is none
    and has_just(well, @reagents)
    and well.control is some(dose)
    and is_of_kind(plate, dose.liquid, @kind)
}

spec fn has_just(well: Well, reagents: [Dose]) -> Bool {
  every dose: Dose {
    reagents.has(dose) == (well.reagents.get(dose.liquid) == dose.concentration)
  }
}

spec fn adds_at_most_a_blank(before: Experiment, after: Experiment) -> Bool {
  after.title == before.title
    and after.settings == before.settings
    and before.liquids.is_prefix_of(after.liquids)
    and every index in before.liquids.size..after.liquids.size {
      after.liquids[index].role == :blank
        and every earlier in 0..index { after.liquids[earlier].role != :blank }
    }
}

spec fn is_painted(plate: Experiment, kind: ControlKind) -> Bool {
  any well in plate.wells {
    well.control is some(dose) and is_of_kind(plate, dose.liquid, kind)
  }
}

fn painted_control(plate: Experiment, kind: ControlKind) -> Dose? {
  claim match result {
    some(dose) => is_of_kind(plate, dose.liquid, kind)
      and any well in plate.wells { well.control == dose }
    none => not is_painted(plate, kind)
  }

  plate.wells
    .filter_map(it => it.control)
    .first_where(it => serves_as(plate.liquid(it.liquid).role, kind))
}

fn blank(edit plate: Experiment) -> Dose {
  claim is_of_kind(plate, result.liquid, :negative)
  claim adds_at_most_a_blank(old plate, plate) and identical(plate.wells, (old plate).wells)

  var fresh = Liquid { name: "Blank", role: :blank, color: :slate }
  while name_problem(plate, fresh) is not none { fresh.name.add(" control") }
  liquid = plate.liquids.first_where(it => it.role == :blank)?.id else plate.add(fresh)
  blank_dose(liquid)
}
