// The reasons why a plate can't be made as it's painted.
import ./edges { edge_volume, edges_to_fill, is_edge_to_fill }
import ./experiment { Experiment }
import ./grid { Position }
import ./liquid { LiquidId, Role }
import ./portions { demand_of, is_beyond_stock, spare_room, top_up }
import ./solvent_room { cramped_wells, is_cramped }
import ./steps { Mishap, supply_of }
import ./supplies { Need }
import ./well { Well }

pub type Obstacle =
  | over_capacity
  | edges_over_capacity
  | crowded(List<Position>)
  | too_strong(LiquidId, List<Position>)
  | no_room_for_solvent(List<Position>)
  | short(Need)
  | no_tube_big_enough

// What the obstacle says about the plate is so, and it names just the wells at fault. How much the
// recipes would take, of a supply or of a tube, isn't judged here.
pub spec fn Obstacle.is_true_of(self, experiment: Experiment) -> Bool {
  match self {
    :over_capacity => experiment.settings.final_volume > experiment.settings.well_capacity
    :edges_over_capacity => experiment.settings.well_capacity < 200
      and any position: Position { is_edge_to_fill(experiment, position) }
    :crowded(positions) => not positions.is_empty() and every position: Position {
      positions.has(position) == (spare_room(experiment, position) < 0)
    }
    :too_strong(id, positions) => not positions.is_empty() and every position: Position {
      positions.has(position) == is_too_strong_in(experiment, experiment.wells[position], id)
    }
    :no_room_for_solvent(positions) => not positions.is_empty()
      and every position: Position { positions.has(position) == is_cramped(experiment, position) }
    :short(need) =>
      need.volume > need.on_hand and need.on_hand.units == supply_of(experiment, need.vessel)
    :no_tube_big_enough => true
  }
}

spec fn is_too_strong_in(experiment: Experiment, well: Well, id: LiquidId) -> Bool {
  experiment.find(id)?.role != Role.blank
    and any dose in well.doses() { dose.liquid == id and is_beyond_stock(experiment, dose) }
}

pub spec fn is_strong_enough(experiment: Experiment, id: LiquidId) -> Bool {
  every position: Position {
    not is_too_strong_in(experiment, experiment.wells[position], id)
  }
}

// These are the ones that show before any recipe is worked out.
pub fn layout_obstacles(experiment: Experiment) -> List<Obstacle> {
  claim every obstacle in result { obstacle.is_true_of(experiment) }
  claim if result.is_empty() {
    every position: Position { spare_room(experiment, position) >= 0 }
  }

  claim if result.is_empty() {
    every liquid in experiment.liquids { is_strong_enough(experiment, liquid.id) }
  }

  claim if result.is_empty() {
    every position: Position { not is_cramped(experiment, position) }
  }

  var found = List<Obstacle>()
  if experiment.settings.final_volume > experiment.settings.well_capacity {
    found.push(:over_capacity)
  }

  if edge_volume > experiment.settings.well_capacity and not edges_to_fill(experiment).is_empty() {
    found.push(:edges_over_capacity)
  }

  crowded = crowded_wells(experiment)
  if not crowded.is_empty() { found.push(:crowded(crowded)) }

  for done, liquid in experiment.liquids {
    invariant if found.is_empty() {
      every earlier in experiment.liquids[..done] { is_strong_enough(experiment, earlier.id) }
    }

    too_strong = too_strong_wells(experiment, liquid.id)
    if not too_strong.is_empty() { found.push(:too_strong(liquid.id, too_strong)) }
  }

  // The room for solvent means little until the liquids fit, and their stocks are strong enough.
  if not found.is_empty() { return found }
  cramped = cramped_wells(experiment)
  if cramped.is_empty() { [] } else { [:no_room_for_solvent(cramped)] }
}

fn crowded_wells(experiment: Experiment) -> List<Position> {
  claim every position: Position {
    result.has(position) == (spare_room(experiment, position) < 0)
  }

  positions_where(experiment, well => top_up(experiment, well) < 0)
}

fn too_strong_wells(experiment: Experiment, id: LiquidId) -> List<Position> {
  claim every position: Position {
    result.has(position) == is_too_strong_in(experiment, experiment.wells[position], id)
  }

  positions_where(experiment, well => asks_too_much(experiment, well, id))
}

fn asks_too_much(experiment: Experiment, well: Well, id: LiquidId) -> Bool {
  claim result == is_too_strong_in(experiment, well, id)

  well.doses().any(it => it.liquid == id and demand_of(experiment, it) == :too_strong)
    and experiment.liquid(id).role != :blank
}

fn positions_where(experiment: Experiment, is_wanted: fn(Well) -> Bool) -> List<Position> {
  claim every position: Position {
    result.has(position) == is_wanted(experiment.wells[position])
  }

  var found = List<Position>()
  for position, well in experiment.wells {
    if is_wanted(well) { found.push(position) }
  }

  found
}

// The rehearsal stops at the first supply that runs dry, but the technician is told of them all.
pub fn rehearsal_obstacles(mishap: Mishap, needs: [Need]) -> List<Obstacle> {
  claim not result.is_empty()
  claim every obstacle in result {
    obstacle == :no_tube_big_enough
      or (obstacle is :short(need) and needs.has(need) and need.volume > need.on_hand)
  }

  short = needs.filter(it => it.volume > it.on_hand)
  match mishap {
    :runs_dry(:stock(_) | :solvent | :diluent) if not short.is_empty() =>
      short.map(it => Obstacle.short(it))
    :overflows(:tube(_)) => [:no_tube_big_enough]
    else => panic("the planner's own volumes don't add up")
  }
}
