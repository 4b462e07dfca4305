// The reasons why a plate can't be made as it's painted.
import ./experiment { Experiment }
import ./grid { Position }
import ./liquid { LiquidId }
import ./portions { demand_of, spare_room, top_up }
import ./steps { Vessel }
import ./volume { Microliters }
import ./well { Well }

// How much of a stock, or of the diluent, the whole plate takes.
pub data Need { vessel: Vessel, volume: Microliters, on_hand: Microliters }

pub type Obstacle =
  | over_capacity
  | crowded(List<Position>)
  | too_strong(LiquidId, List<Position>)
  | short(Need)
  | no_tube_big_enough

// These are the ones that show before any recipe is worked out.
pub fn layout_obstacles(experiment: Experiment) -> List<Obstacle> {
  claim if result.is_empty() {
    every position: Position { spare_room(experiment, position) >= 0 }
  }

  var found = List<Obstacle>()
  if experiment.settings.final_volume > experiment.settings.well_capacity {
    found.push(:over_capacity)
  }

  crowded = positions_where(experiment, well => top_up(experiment, well) < 0)
  if not crowded.is_empty() { found.push(:crowded(crowded)) }

  for liquid in experiment.liquids {
    if liquid.role == :blank { continue }
    too_strong = positions_where(experiment, well => {
      well.doses().any(it => it.liquid == liquid.id and demand_of(experiment, it) == :too_strong)
    })

    if not too_strong.is_empty() { found.push(:too_strong(liquid.id, too_strong)) }
  }

  found
}

fn positions_where(experiment: Experiment, is_wanted: fn(Well) -> Bool) -> List<Position> {
  claim every position: Position {
    result.has(position) == is_wanted(experiment.wells[position])
  }

  var found = List<Position>()
  for position, well in experiment.wells {
    if is_wanted(well) { found.push(position) }
  }

  found
}
