// How the page names things.
import ./concentration { Concentration }
import ./experiment { Experiment }
import ./fraction { Fraction }
import ./grid { ranges }
import ./liquid { Liquid }
import ./solvent { level_text }
import ./steps { Step, Vessel }
import ./well { Dose }

pub fn dose_text(experiment: Experiment, dose: Dose) -> Text {
  liquid = experiment.liquid(dose.liquid)
  if liquid.role == :blank { return liquid.name }
  "{liquid.name} {dose.concentration.text_in(liquid.unit)}"
}

pub fn doses_text(experiment: Experiment, doses: [Dose]) -> Text {
  doses.map(it => dose_text(experiment, it)).join(", ")
}

// It says "total", since a control may have the solvent's name.
pub fn solvent_text(experiment: Experiment, level: Fraction) -> Text {
  "Total {experiment.settings.solvent} {level_text(level)}"
}

pub fn stock_strength(liquid: Liquid) -> Text { Concentration(liquid.stock).text_in(liquid.unit) }

pub fn vessel_name(experiment: Experiment, vessel: Vessel) -> Text {
  match vessel {
    :diluent => experiment.settings.diluent
    :solvent => "Neat {experiment.settings.solvent}"
    :stock(id) => "{experiment.liquid(id).name} stock"
    :tube(index) => "T{index + 1}"
    :well(position) => grid.name(position)
  }
}

// A step fills either one tube or some wells.
pub fn targets_text(experiment: Experiment, step: Step) -> Text {
  if step.targets is [only] { return vessel_name(experiment, only) }
  ranges(step.targets.filter_map(it => if it is :well(position) { some(position) } else { none }))
}

pub fn destination_text(experiment: Experiment, step: Step) -> Text {
  targets = targets_text(experiment, step)
  if step.targets.size > 1 { return "into each of {targets}" }
  if step.targets is [:tube(_)] and step.source != :diluent {
    "into {targets}, and mix"
  } else {
    "into {targets}"
  }
}
