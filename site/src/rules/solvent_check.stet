// Follows the solvent through a list of steps. It knows nothing of the recipes or their labels.
import ./experiment { Experiment }
import ./solvent { levels_of, solvent_of }
import ./steps { Step, Vessel }

type Mixture { volume: F64 = 0.0, percentage: F64 = 0.0 }

// Whether every well ends within a hundredth of its level.
pub fn ends_at_levels(plate: Experiment, steps: [Step]) -> Bool {
  var mixtures = Map<Vessel, Mixture>()
  for step in steps {
    volume = F64(step.volume.units)
    percentage = match step.source {
      :diluent => 0.0
      :solvent => 100.0
      :stock(id) => F64(solvent_of(plate.liquid(id)).units) / 100.0
      :tube(_) | :well(_) => percentage_in(mixtures, step.source)
    }

    mixtures.get_or_insert(step.source, Mixture {}).volume -= volume * F64(step.targets.size)
    for target in step.targets {
      edit mixture = mixtures.get_or_insert(target, Mixture {})
      solvent = mixture.percentage * mixture.volume + percentage * volume
      mixture.volume += volume
      mixture.percentage = solvent / mixture.volume
    }
  }

  every position, level in levels_of(plate) {
    (percentage_in(mixtures, :well(position)) - level.to_float()).abs() <= level.to_float() * 0.01
  }
}

fn percentage_in(mixtures: Map<Vessel, Mixture>, vessel: Vessel) -> F64 {
  mixtures.get(vessel)?.percentage else 0.0
}
