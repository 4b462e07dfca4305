// What the loops in portions.stet keep true.
part of portions

spec fn amount_noted(wells_for: WellsFor, position: Position, measure: Measure) -> Int {
  wells_for.entry_list()
    .sum(it => Serving { portion: it.key, positions: it.value }.amount_in(position, measure))
}

spec fn are_noted_before(experiment: Experiment, wells_for: WellsFor, end: Int) -> Bool {
  every position: Position {
    every measure: Measure {
      painted = amount_painted(experiment, experiment.wells[position], measure)
      amount_noted(wells_for, position, measure) == if position < end { painted } else { 0 }
    }
  }
}

spec fn adds_portions(
  before: WellsFor,
  after: WellsFor,
  at: Position,
  portions: [Portion],
) -> Bool {
  every position: Position {
    every measure: Measure {
      added = if position == at { portions.sum(it => it.amount(measure)) } else { 0 }
      amount_noted(after, position, measure) == amount_noted(before, position, measure) + added
    }
  }
}

spec fn serves_as_noted(served: [Serving], wells_for: WellsFor) -> Bool {
  every position: Position {
    every measure: Measure {
      amount_served(served, position, measure) == amount_noted(wells_for, position, measure)
    }
  }
}

pub proof fn one_dose_is_neat(experiment: Experiment, a: Dose, volume: Microliters) {
  claim every b: Dose {
    if a.liquid == b.liquid and is_neat(experiment, a, volume) and is_neat(experiment, b, volume) {
      a == b
    }
  } by {
    matches_by_value(a.concentration, b.concentration)
  }
}
