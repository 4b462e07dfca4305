// How the page names things.
import ./experiment { Experiment }
import ./well { Dose }

pub fn dose_text(experiment: Experiment, dose: Dose) -> Text {
  liquid = experiment.liquid(dose.liquid)
  if liquid.role == :blank { return liquid.name }
  "{liquid.name} {dose.concentration.text_in(liquid.unit)}"
}

pub fn doses_text(experiment: Experiment, doses: [Dose]) -> Text {
  doses.map(it => dose_text(experiment, it)).join(", ")
}
