// Pipetting steps, and the rehearsal that a list of them has to pass before anyone sees it.
import ./experiment { Experiment }
import ./grid { Position }
import ./liquid { LiquidId }
import ./volume { Microliters }

pub type Vessel = diluent | solvent | stock(LiquidId) | tube(Size) | well(Position)

// Moves `volume` from the source into each of the targets.
pub data Step { source: Vessel, targets: List<Vessel>, volume: Microliters } where volume >= 0

// Here and below, an Int is a volume in hundredths of a microliter.
pub fn Step.drawn(self) -> Int { @volume.units * @targets.size }

pub fn Step.poured_into(self, vessel: Vessel) -> Int {
  @volume.units * @targets.count(it => it == vessel)
}

pub fn Step.poured_into_wells(self) -> Int { @volume.units * @targets.count(it => it is :well(_)) }

// What's on the bench before the first step.
pub data Bench { experiment: read Experiment, tube_sizes: List<Microliters> }

// What the technician has said that she has.
pub spec fn supply_of(experiment: Experiment, vessel: Vessel) -> Int {
  if vessel == :diluent { return experiment.settings.diluent_on_hand.units }
  if vessel == :solvent { return experiment.settings.solvent_on_hand.units }
  if vessel is :stock(id) and experiment.find(id) is some(liquid) {
    liquid.on_hand.units
  } else {
    0
  }
}

pub fn Bench.at_start(self, vessel: Vessel) -> Microliters {
  claim result.units == supply_of(@experiment, vessel)

  match vessel {
    :diluent => @experiment.settings.diluent_on_hand
    :solvent => @experiment.settings.solvent_on_hand
    :stock(id) => @experiment.find(id)?.on_hand else 0
    :tube(_) | :well(_) => 0
  }
}

// Nothing may be poured back into a stock, or into a tube that isn't there.
fn Bench.capacity(self, vessel: Vessel) -> Microliters {
  match vessel {
    :diluent | :solvent | :stock(_) => 0
    :tube(index) => @tube_sizes.get(index) else 0
    :well(_) => @experiment.settings.well_capacity
  }
}

pub spec fn volume_after(bench: Bench, steps: [Step], vessel: Vessel) -> Int {
  bench.at_start(vessel).units + steps.sum(step => change_in(vessel, step))
}

pub spec fn change_in(vessel: Vessel, step: Step) -> Int {
  gained = step.volume.units * step.targets.count(it => it == vessel)
  lost = if step.source == vessel { step.volume.units * step.targets.size } else { 0 }
  gained - lost
}

// The brief's rule: no step overfills anything, or draws more than its source holds just then.
pub spec fn is_safe(bench: Bench, steps: [Step]) -> Bool {
  every i in 0..steps.size { is_safe_at(bench, steps, i) }
}

spec fn is_safe_at(bench: Bench, steps: [Step], i: Int) -> Bool {
  steps[i].volume.units * steps[i].targets.size <= volume_after(bench, steps[..i], steps[i].source)
    and every target in steps[i].targets {
      volume_after(bench, steps[..i + 1], target) <= bench.capacity(target).units
    }
}

pub type Mishap = runs_dry(Vessel) | overflows(Vessel)

// Plays the steps through, and returns the first thing that would go wrong.
pub fn rehearse(bench: Bench, steps: [Step]) -> Mishap? {
  claim (result is none) == is_safe(bench, steps)

  for i, step in steps {
    if step.drawn() > bench.held(steps[..i], step.source) { return :runs_dry(step.source) }
    for target in step.targets {
      if bench.held(steps[..i + 1], target) > bench.capacity(target).units {
        return :overflows(target)
      }
    }
  }

  none
}

// How much a vessel holds once these steps are done.
pub fn Bench.held(self, done: [Step], vessel: Vessel) -> Int {
  claim result == volume_after(self, done, vessel)

  var volume = @at_start(vessel).units
  for step in done {
    if step.source == vessel { volume -= step.drawn() }
    volume += step.poured_into(vessel)
  }

  volume
}

// Whoever follows safe steps never finds that a vessel owes liquid, wherever she stops.
pub proof fn nothing_goes_below_empty(bench: Bench, steps: [Step], done: Size, vessel: Vessel) {
  require is_safe(bench, steps) and done <= steps.size
  claim volume_after(bench, steps[..done], vessel) >= 0

  if done > 0 { nothing_goes_below_empty(bench, steps, done - 1, vessel) }
}

// Nor does she find a well above its brim.
pub proof fn no_well_spills(bench: Bench, steps: [Step], done: Size, position: Position) {
  require is_safe(bench, steps) and done <= steps.size
  claim volume_after(bench, steps[..done], :well(position))
    <= bench.experiment.settings.well_capacity.units

  if done > 0 { no_well_spills(bench, steps, done - 1, position) }
}
