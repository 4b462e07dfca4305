// Which conditions lack a control.
import ./experiment { Experiment }
import ./liquid { Role }
import ./well { Well }

pub type ControlKind = negative | positive

pub table serves_as(role: Role, kind: ControlKind) -> Bool {
  :negative or :blank | :negative => true
  :positive           | :positive => true
  _                   | _         => false
}

// A control shows what the reagents do without the sample, so it has the same reagents at the same
// concentrations, and no sample.
fn is_control_for(
  experiment: Experiment,
  candidate: Well,
  tested: Well,
  kind: ControlKind,
) -> Bool {
  dose = candidate.control else return false
  role = experiment.find(dose.liquid)?.role else return false
  serves_as(role, kind) and candidate.sample is none and candidate.reagents == tested.reagents
}

// The kinds of control that a well needs, and that the plate doesn't have for it.
pub fn missing_controls(experiment: Experiment, well: Well) -> List<ControlKind> {
  claim every kind: ControlKind {
    is_asked_for = kind == :negative or experiment.settings.needs_positive_control
    is_there = any other in experiment.wells { is_control_for(experiment, other, well, kind) }
    result.has(kind) == (well.sample is not none and is_asked_for and not is_there)
  }

  // A sample never passes unless there's a control to compare it with, which has its reagents.
  claim if well.sample is not none and result.is_empty() {
    any other in experiment.wells {
      other.control is not none and other.sample is none and other.reagents == well.reagents
    }
  }

  var missing = List<ControlKind>()
  if well.sample is none { return missing }
  if not has_control(experiment, well, :negative) { missing.push(:negative) }
  if experiment.settings.needs_positive_control and not has_control(experiment, well, :positive) {
    missing.push(:positive)
  }

  missing
}

fn has_control(experiment: Experiment, well: Well, kind: ControlKind) -> Bool {
  experiment.wells.any(other => is_control_for(experiment, other, well, kind))
}
