// Which wells are repeats of each other.
import ./grid { Position, well_count }
import ./liquid { LiquidId }
import ./well { Dose, Well }

// A set of repeats. `first` is the earliest of its wells.
pub data Condition { key first: Position, contents: Well, positions: List<Position> }

// This is the brief's rule, spelled out part by part.
spec fn all_match(a: Well, b: Well) -> Bool {
  a.sample?.liquid == b.sample?.liquid
    and a.sample?.concentration == b.sample?.concentration
    and a.control?.liquid == b.control?.liquid
    and a.control?.concentration == b.control?.concentration
    and every id, strength in a.reagents { b.reagents.get(id) == strength }
    and every id, strength in b.reagents { a.reagents.get(id) == strength }
}

// Every well that holds just what this one does, including itself.
pub fn repeats_of(wells: [Well], position: Position) -> List<Position> {
  require wells.size == well_count
  claim every other: Position {
    result.has(other) == all_match(wells[other], wells[position])
  }

  claim every i in 1..result.size { result[i - 1] < result[i] }

  var found = List<Position>()
  for other in 0..well_count {
    if wells[other] == wells[position] { found.push(other) }
  }

  found
}

pub fn conditions(wells: [Well]) -> List<Condition> {
  require wells.size == well_count

  // A condition has all the wells that match its contents, and no others.
  claim every condition in result {
    every at: Position {
      condition.positions.has(at) == all_match(wells[at], condition.contents)
    }
  }

  // The page counts a condition's wells, and shows it by its first.
  claim every condition in result {
    not condition.contents.is_empty()
      and wells[condition.first] == condition.contents
      and every i in 1..condition.positions.size {
        condition.positions[i - 1] < condition.positions[i]
      }
  }

  // No painted well is overlooked, and no condition is listed twice.
  claim every well in wells { well.is_empty() or result.any(it => it.contents == well) }
  claim every later in 0..result.size {
    every earlier in 0..later { result[earlier].contents != result[later].contents }
  }

  var found = List<Condition>()
  for first, contents in wells {
    if contents.is_empty() or found.any(it => it.contents == contents) { continue }
    found.push(Condition { first, contents, positions: repeats_of(wells, first) })
  }

  found
}

// Sorts by the first liquid and then from weak to strong, and settles ties by the next. `by_name`
// has all of the plate's liquids, in the order of their names.
pub fn contents_order(unsorted: [Condition], by_name: [LiquidId]) -> List<Position> {
  var listed = unsorted.map(it => (it.first, it.contents.doses()))
  listed.sort_with((a, b) => goes_before(a.1, b.1, by_name))
  listed.map(it => it.0)
}

fn goes_before(first: [Dose], second: [Dose], by_name: [LiquidId]) -> Bool {
  for index in 0..min(first.size, second.size) {
    (a, b) = (first[index], second[index])
    if a.liquid != b.liquid {
      return by_name.first_where(it => it == a.liquid or it == b.liquid) == a.liquid
    }

    if a.concentration != b.concentration { return a.concentration.is_weaker_than(b.concentration) }
  }

  first.size < second.size
}
