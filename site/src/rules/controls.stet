// Which conditions lack a control.
import ./experiment { Experiment }
import ./liquid { LiquidId, Role }
import ./well { Well }

pub type ControlKind = negative | positive

pub table serves_as(role: Role, kind: ControlKind) -> Bool {
  :negative or :blank | :negative => true
  :positive           | :positive => true
  _                   | _         => false
}

// A positive control never passes for a negative one, or the other way round.
claim every role: Role {
  not (serves_as(role, :negative) and serves_as(role, :positive))
}

// Every control is of one kind or the other, and no sample or reagent is.
claim every role: Role {
  (role.layer == :controls) == any kind: ControlKind { serves_as(role, kind) }
}

// A control shows what the reagents do without the sample, so it has the same reagents at the same
// concentrations, and no sample.
fn is_control_for(
  experiment: Experiment,
  candidate: Well,
  tested: Well,
  kind: ControlKind,
) -> Bool {
  dose = candidate.control else return false
  role = experiment.find(dose.liquid)?.role else return false
  serves_as(role, kind) and candidate.sample is none and candidate.reagents == tested.reagents
}

// This is README.md's rule, spelled out apart from the code that looks for a control.
pub spec fn lacks(experiment: Experiment, well: Well, kind: ControlKind) -> Bool {
  well.sample is not none
    and (kind == :negative or experiment.settings.needs_positive_control)
    and not any other in experiment.wells {
      other.sample is none
        and other.reagents == well.reagents
        and other.control is some(dose)
        and is_of_kind(experiment, dose.liquid, kind)
    }
}

pub spec fn is_of_kind(experiment: Experiment, id: LiquidId, kind: ControlKind) -> Bool {
  role = experiment.find(id)?.role else return false
  if kind == :positive { role == :positive } else { role is :negative | :blank }
}

// The kinds of control that a well needs, and that the plate doesn't have for it.
pub fn missing_controls(experiment: Experiment, well: Well) -> List<ControlKind> {
  claim every kind: ControlKind { result.has(kind) == lacks(experiment, well, kind) }

  // A sample never passes unless there's a control to compare it with, which has its reagents.
  claim if well.sample is not none and result.is_empty() {
    any other in experiment.wells {
      other.control is not none and other.sample is none and other.reagents == well.reagents
    }
  }

  var missing = List<ControlKind>()
  if well.sample is none { return missing }
  if not has_control(experiment, well, :negative) { missing.push(:negative) }
  if experiment.settings.needs_positive_control and not has_control(experiment, well, :positive) {
    missing.push(:positive)
  }

  missing
}

fn has_control(experiment: Experiment, well: Well, kind: ControlKind) -> Bool {
  experiment.wells.any(other => is_control_for(experiment, other, well, kind))
}
