// What one well is meant to hold when the plate is finished.
import json { Json }
import ./concentration { Concentration }
import ./liquid { Layer, LiquidId }

pub data Dose { key liquid: LiquidId, concentration: Concentration }

// A well has room for one sample and one control, and for any number of reagents.
pub data Well {
  sample: Dose? = none,
  reagents: Map<LiquidId, Concentration> = Map(),
  control: Dose? = none,
}

pub Dose is Json
pub Well is Json

pub fn Well.is_empty(self) -> Bool { @sample is none and @reagents.size == 0 and @control is none }

// Many claims make an exception of an empty well, so a painted one must never pass for one.
pub proof fn only_unpainted_wells_are_empty(well: Well) {
  claim well.is_empty() == well.doses().is_empty()
}

pub spec fn Well.holds(self, dose: Dose) -> Bool {
  @sample == dose or @control == dose or @reagents.get(dose.liquid) == dose.concentration
}

pub fn Well.put(edit self, layer: Layer, dose: Dose) {
  // Painting in one layer never disturbs another.
  claim @sample == if layer == :samples { some(dose) } else { old @sample }
  claim @control == if layer == :controls { some(dose) } else { old @control }
  claim every id: LiquidId {
    is_painted = layer == :reagents and id == dose.liquid
    @reagents.get(id) == if is_painted { some(dose.concentration) } else { (old @reagents).get(id) }
  }

  match layer {
    :samples => @sample = dose
    :reagents => @reagents[dose.liquid] = dose.concentration
    :controls => @control = dose
  }
}

pub spec fn is_without(before: Well, after: Well, liquid: LiquidId) -> Bool {
  every dose: Dose {
    after.holds(dose) == (before.holds(dose) and dose.liquid != liquid)
  }
}

pub fn Well.remove(edit self, liquid: LiquidId) {
  claim is_without(old self, self, liquid)

  if @sample?.liquid == liquid { @sample = none }
  if @control?.liquid == liquid { @control = none }
  _ = @reagents.swap_remove(liquid)
}

pub spec fn is_cleared(before: Well, after: Well, layer: Layer) -> Bool {
  after.sample == (if layer == :samples { none } else { before.sample })
    and after.control == (if layer == :controls { none } else { before.control })
    and if layer == :reagents {
      after.reagents.size == 0
    } else {
      after.reagents == before.reagents
    }
}

pub fn Well.clear(edit self, layer: Layer) {
  claim is_cleared(old self, self, layer)

  match layer {
    :samples => @sample = none
    :reagents => @reagents = Map()
    :controls => @control = none
  }
}

pub fn Well.only(take self, layers: [Layer]) -> Well {
  for layer in Layer.all {
    if not layers.has(layer) { @clear(layer) }
  }

  self
}

// The sample, the control and then the reagents, in an order that doesn't depend on the painting's.
pub fn Well.doses(self) -> List<Dose> {
  claim every dose: Dose { result.has(dose) == @holds(dose) }
  claim result.size == Int(@sample is not none) + Int(@control is not none) + @reagents.size

  [@sample, @control].filter_map(it => it) + @reagent_doses()
}

pub fn Well.reagent_doses(self) -> List<Dose> {
  claim every dose: Dose {
    result.has(dose) == (@reagents.get(dose.liquid) == dose.concentration)
  }

  claim every later in 0..result.size {
    every earlier in 0..later { result[earlier].liquid < result[later].liquid }
  }

  @reagents
    .map((liquid, concentration) => Dose { liquid, concentration })
    .sorted_by(it => it.liquid)
}

pub fn Well.concentration_of(self, liquid: LiquidId) -> Concentration? {
  claim match result {
    some(concentration) => @holds(Dose { liquid, concentration })
    none => every concentration: Concentration { not @holds(Dose { liquid, concentration }) }
  }

  if @sample is some(dose) and dose.liquid == liquid { return dose.concentration }
  if @control is some(dose) and dose.liquid == liquid { return dose.concentration }
  @reagents.get(liquid)
}
