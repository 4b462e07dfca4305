// The whole of what a technician has planned. Everything else on the page is worked out from it.
import json { Json }
import ./concentration { Concentration }
import ./grid { Position, well_count }
import ./liquid { DecimalPercent, Layer, Liquid, LiquidId, Supply, WellVolume }
import ./well { Dose, Well, is_cleared, is_without }

pub type WholePercent = Int where 0 <= it <= 100

pub data Settings {
  final_volume: WellVolume = 100,
  well_capacity: WellVolume = 360,
  pipette_minimum: WellVolume = 1,
  waste: WholePercent = 10,
  diluent: Text = "Buffer",
  diluent_on_hand: Supply = 50_000,
  needs_positive_control: Bool = false,
  solvent: Text = "DMSO",
  solvent_on_hand: Supply = 1000,
  solvent_limit: DecimalPercent = 1,
  evens_solvent: Bool = false,
  fills_edges: Bool = false,
}

pub type Experiment {
  pub title: Text,
  pub settings: Settings,
  pub readonly liquids: List<Liquid>,
  pub readonly wells: List<Well>,
}
  claim @wells.size == well_count
  // No two liquids share an id, and 0 is left for one that hasn't been added yet.
  // allow(slow-guard): A plate has few liquids.
  claim every listed in @liquids {
    listed.id > 0 and @liquids.count(it => it.id == listed.id) == 1
  }
  // Whatever a well holds is on the list of liquids, and is in its own layer.
  // allow(slow-guard): There are only 96 wells.
  claim every well in @wells { is_listed(well, @liquids) }

pub Settings is Json
pub Experiment is Json

fn is_listed(well: Well, liquids: [Liquid]) -> Bool {
  if well.sample is some(dose) and not lists(liquids, dose.liquid, :samples) { return false }
  if well.control is some(dose) and not lists(liquids, dose.liquid, :controls) { return false }
  well.reagents.all((id, _) => lists(liquids, id, :reagents))
}

fn lists(liquids: [Liquid], id: LiquidId, layer: Layer) -> Bool {
  liquids.any(it => it.id == id and it.role.layer == layer)
}

pub fn Experiment.new(title: Str, settings: Settings = Settings {}) -> Experiment {
  Experiment { title, settings, liquids: [], wells: List.filled(well_count, Well {}) }
}

pub fn Experiment.find(self, id: LiquidId) -> read Liquid? {
  claim every liquid: Liquid {
    (result == liquid) == (liquid.id == id and @liquids.has(liquid))
  }

  @liquids.first_where(it => it.id == id)
}

// Looking up what a well holds always finds a liquid, of the layer that it's in.
pub proof fn doses_are_found(plate: Experiment, position: Position) {
  spec well = plate.wells[position]
  claim if well.sample is some(dose) { plate.find(dose.liquid)?.role.layer == Layer.samples }
  claim if well.control is some(dose) { plate.find(dose.liquid)?.role.layer == Layer.controls }
  claim every id, _ in well.reagents { plate.find(id)?.role.layer == Layer.reagents }
}

// For an id that came from one of this experiment's own wells.
pub fn Experiment.liquid(self, id: LiquidId) -> read Liquid {
  @find(id) else panic("a well holds a liquid that isn't listed")
}

pub fn Experiment.liquids_in(self, layer: Layer) -> List<Liquid> {
  @liquids.filter(it => it.role.layer == layer)
}

// Lists a liquid under an id of its own, and returns that.
pub fn Experiment.add(edit self, liquid: Liquid) -> LiquidId {
  claim (old self).find(result) is none
  claim @liquids == old @liquids + [Liquid { ..liquid, id: result }]
  claim identical(@wells, old @wells) and @settings == old @settings and @title == old @title

  var id = 1
  while @liquids.any(it => it.id == id) { id += 1 }
  @liquids.push(Liquid { ..liquid, id })
  id
}

// A liquid can't move to another layer, so a change that asks for that is ignored.
pub fn Experiment.update(edit self, liquid: Liquid) {
  // Editing a liquid repaints nothing, except the wells of a control that becomes a blank.
  claim every position: Position {
    (was, now) = ((old @wells)[position], @wells[position])
    is_blanked = liquid.role == :blank and was.control?.liquid == liquid.id
    now == if is_blanked { Well { ..was, control: blank_dose(liquid.id) } } else { was }
  }

  // The edit is saved, and nothing else on the bench changes.
  claim @settings == old @settings and @liquids.size == (old @liquids).size
  claim every at, listed in old @liquids {
    is_edited = listed.id == liquid.id and listed.role.layer == liquid.role.layer
    @liquids[at] == if is_edited { liquid } else { listed }
  }

  index = @liquids.find_where(it => it.id == liquid.id) else return
  if @liquids[index].role.layer != liquid.role.layer { return }
  @liquids[index] = liquid

  // A control that has become a blank loses the strengths that it was painted at.
  for edit well in @wells {
    if liquid.role == :blank and well.control?.liquid == liquid.id {
      well.control = blank_dose(liquid.id)
    }
  }
}

// Takes a liquid off the list, and out of every well.
pub fn Experiment.remove(edit self, id: LiquidId) {
  claim @liquids == (old @liquids).filter(it => it.id != id) and @settings == old @settings
  claim every position: Position { is_without((old @wells)[position], @wells[position], id) }

  for edit well in @wells { well.remove(id) }
  @liquids.retain(it => it.id != id)
}

// Puts these liquids last, in this order, which is the one in which they're pipetted.
pub fn Experiment.reorder(edit self, ids: [LiquidId]) {
  claim identical(@wells, old @wells) and @settings == old @settings
  claim every liquid: Liquid { @liquids.has(liquid) == (old @liquids).has(liquid) }

  @liquids.sort_by(it => ids.find(it.id).map(at => at + 1) else 0)
}

pub spec fn changes_only(before: Experiment, after: Experiment, position: Position) -> Bool {
  after.title == before.title
    and after.settings == before.settings
    and after.liquids == before.liquids
    and every other: Position {
      other == position or identical(after.wells[other], before.wells[other])
    }
}

pub fn Experiment.paint(edit self, position: Position, id: LiquidId, strength: Concentration) {
  claim changes_only(old self, self, position)
  claim if @find(id) is some(liquid) {
    @wells[position].holds(
      if liquid.role == :blank {
        blank_dose(id)
      } else {
        Dose { liquid: id, concentration: strength }
      }
    )
  }

  // The well's other layers, and its other reagents, stay as they were.
  spec was = (old @wells)[position]
  spec layer = (old self).find(id)?.role.layer
  claim layer == Layer.samples or @wells[position].sample == was.sample
  claim layer == Layer.reagents or @wells[position].reagents == was.reagents
  claim layer == Layer.controls or @wells[position].control == was.control
  claim every other: LiquidId {
    other == id or @wells[position].reagents.get(other) == was.reagents.get(other)
  }

  role = @find(id)?.role else return
  dose = if role == :blank { blank_dose(id) } else { Dose { liquid: id, concentration: strength } }
  @wells[position].put(role.layer, dose)
}

// A blank has no strength, so all of its wells are given the same one, and match.
pub fn blank_dose(liquid: LiquidId) -> Dose { Dose { liquid, concentration: Concentration(1) } }

pub fn Experiment.erase_liquid(edit self, position: Position, id: LiquidId) {
  claim changes_only(old self, self, position)
  claim is_without((old @wells)[position], @wells[position], id)

  @wells[position].remove(id)
}

pub fn Experiment.erase_layer(edit self, position: Position, layer: Layer) {
  claim changes_only(old self, self, position)
  claim is_cleared((old @wells)[position], @wells[position], layer)

  @wells[position].clear(layer)
}
