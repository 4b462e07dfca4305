// Which conditions lack a control.
import ./experiment { Experiment }
import ./fraction { Fraction, Ratio }
import ./grid { Position, well_count }
import ./liquid { LiquidId, Role }
import ./solvent { level_at, levels_of }
import ./well { Well }

pub type ControlKind = negative | positive

pub table serves_as(role: Role, kind: ControlKind) -> Bool {
  :negative or :blank | :negative => true
  :positive           | :positive => true
  _                   | _         => false
}

// A positive control never passes for a negative one, or the other way round.
claim every role: Role {
  not (serves_as(role, :negative) and serves_as(role, :positive))
}

// Every control is of one kind or the other, and no sample or reagent is.
claim every role: Role {
  (role.layer == :controls) == any kind: ControlKind { serves_as(role, kind) }
}

// A control shows what the reagents do without the sample, so it has the same reagents at the same
// concentrations, and no sample.
fn is_control_for(
  experiment: Experiment,
  candidate: Well,
  tested: Well,
  kind: ControlKind,
) -> Bool {
  dose = candidate.control else return false
  role = experiment.find(dose.liquid)?.role else return false
  serves_as(role, kind) and candidate.sample is none and candidate.reagents == tested.reagents
}

// This is README.md's rule, spelled out apart from the code that looks for a control.
pub spec fn lacks(experiment: Experiment, well: Well, kind: ControlKind) -> Bool {
  well.sample is not none
    and (kind == :negative or experiment.settings.needs_positive_control)
    and not any other in experiment.wells {
      other.sample is none
        and other.reagents == well.reagents
        and other.control is some(dose)
        and is_of_kind(experiment, dose.liquid, kind)
    }
}

pub spec fn is_of_kind(experiment: Experiment, id: LiquidId, kind: ControlKind) -> Bool {
  role = experiment.find(id)?.role else return false
  if kind == :positive { role == :positive } else { role is :negative | :blank }
}

// The kinds of control that a well needs, and that the plate doesn't have for it.
pub fn missing_controls(experiment: Experiment, well: Well) -> List<ControlKind> {
  claim every kind: ControlKind { result.has(kind) == lacks(experiment, well, kind) }

  // A sample never passes unless there's a control to compare it with, which has its reagents.
  claim if well.sample is not none and result.is_empty() {
    any other in experiment.wells {
      other.control is not none and other.sample is none and other.reagents == well.reagents
    }
  }

  var missing = List<ControlKind>()
  if well.sample is none { return missing }
  if not has_control(experiment, well, :negative) { missing.push(:negative) }
  if experiment.settings.needs_positive_control and not has_control(experiment, well, :positive) {
    missing.push(:positive)
  }

  missing
}

fn has_control(experiment: Experiment, well: Well, kind: ControlKind) -> Bool {
  experiment.wells.any(other => is_control_for(experiment, other, well, kind))
}

// A negative control for the sample at `tested` is at `candidate`.
pub spec fn is_negative_for(experiment: Experiment, candidate: Position, tested: Position) -> Bool {
  (other, well) = (experiment.wells[candidate], experiment.wells[tested])
  other.sample is none
    and other.reagents == well.reagents
    and other.control is some(dose)
    and is_of_kind(experiment, dose.liquid, :negative)
}

// The two wells' levels of solvent are within 0.01 percentage point, inclusive.
pub spec fn levels_match(experiment: Experiment, first: Position, second: Position) -> Bool {
  apart = level_at(experiment, first).minus(level_at(experiment, second))
  apart.above.abs() * 100 <= apart.below
}

spec fn is_unmatched(experiment: Experiment, position: Position) -> Bool {
  has_some = any other: Position { is_negative_for(experiment, other, position) }
  experiment.wells[position].sample is not none and has_some and every other: Position {
    not (is_negative_for(experiment, other, position) and levels_match(experiment, other, position))
  }
}

// The samples that have negative controls, but none with their level of solvent.
pub fn unmatched_samples(experiment: Experiment) -> List<Position> {
  claim every position: Position { result.has(position) == is_unmatched(experiment, position) }

  // Turning the switch on always clears the flag.
  claim if experiment.settings.evens_solvent { result.is_empty() }

  levels = levels_of(experiment)
  var found = List<Position>()
  for position in 0..well_count {
    invariant every other: Position {
      found.has(other) == (other < position and is_unmatched(experiment, other))
    }

    if lacks_match(experiment, levels, position) { found.push(position) }
  }

  found
}

fn lacks_match(experiment: Experiment, levels: [Fraction], position: Position) -> Bool {
  proved require levels.size == well_count
  proved require every at: Position { levels[at].ratio() == level_at(experiment, at) }
  claim result == is_unmatched(experiment, position)

  well = experiment.wells[position]
  if well.sample is none { return false }
  var has_some = false
  for candidate, other in experiment.wells {
    invariant has_some == any earlier: Position {
      earlier < candidate and is_negative_for(experiment, earlier, position)
    }

    invariant every earlier: Position {
      if earlier < candidate and is_negative_for(experiment, earlier, position) {
        not levels_match(experiment, earlier, position)
      }
    }

    if not is_control_for(experiment, other, well, :negative) { continue }
    if are_close(levels[candidate], levels[position]) { return false }
    has_some = true
  }

  has_some
}

fn are_close(first: Fraction, second: Fraction) -> Bool {
  spec apart = first.ratio().minus(second.ratio())
  claim result == (apart.above.abs() * 100 <= apart.below)

  allowed = Fraction(1, below: 100)
  not first.minus(second).exceeds(allowed) and not second.minus(first).exceeds(allowed)
}
