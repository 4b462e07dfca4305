// Wells at the plate's edge dry out, so those that aren't painted can be filled with plain diluent.
import ./experiment { Experiment }
import ./grid { Position, column_of, columns, row_of, rows }
import ./volume { Microliters }

pub const edge_volume: Microliters = 200

// Row A, row H, column 1 or column 12.
pub spec fn is_on_edge(position: Position) -> Bool {
  position < 12 or position >= 84 or position % 12 == 0 or position % 12 == 11
}

pub spec fn is_edge_to_fill(plate: Experiment, position: Position) -> Bool {
  plate.settings.fills_edges
    and is_on_edge(position)
    and plate.wells[position].is_empty()
    and any well in plate.wells { not well.is_empty() }
}

pub fn edges_to_fill(plate: Experiment) -> List<Position> {
  claim every position: Position {
    result.count(it => it == position) == Int(is_edge_to_fill(plate, position))
  }

  if not plate.settings.fills_edges or plate.wells.all(it => it.is_empty()) { return [] }
  var found = List<Position>()
  for position, well in plate.wells {
    invariant every other: Position {
      found.count(it => it == other) == Int(other < position and is_edge_to_fill(plate, other))
    }

    is_inner = 0 < row_of(position) < rows - 1 and 0 < column_of(position) < columns - 1
    if well.is_empty() and not is_inner { found.push(position) }
  }

  found
}
