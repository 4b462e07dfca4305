// Shorthand for building a plate in a test.
import ../rules/concentration { Amount, Concentration, Fold }
import ../rules/experiment { Experiment }
import ../rules/grid { Position, at, block }
import ../rules/liquid { Liquid, LiquidId }
import ../rules/stroke { Direction, Stroke }

// The wells that `ranges` would give this name.
pub fn wells(names: Str) -> List<Position> {
  names.replace(",", "").words().list().flat_map(range => {
    (first, last) = range.cut_text("–")
    block(at(first), at(last else first))
  })
}

// Paints wells that are named as in "A1–B3, H12".
pub fn paint_all(edit plate: Experiment, names: Str, id: LiquidId, amount: Amount) {
  for position in wells(names) { plate.paint(position, id, Concentration(amount)) }
}

pub fn add_painted(edit plate: Experiment, liquid: Liquid, names: Str, amount: Amount) {
  id = plate.add(liquid)
  paint_all(edit plate, names, id, amount)
}

pub fn add_series(
  edit plate: Experiment,
  liquid: Liquid,
  names: Str,
  amount: Amount,
  fold: Fold,
  direction: Direction = :along_rows,
) {
  (id, positions) = (plate.add(liquid), wells(names))
  Stroke.filling(:series(id, amount, fold, direction), positions[0], positions[positions.size - 1])
    .apply(edit plate)
}

pub fn evened(take plate: Experiment) -> Experiment {
  plate.settings.evens_solvent = true
  plate
}

pub fn with_edges(take plate: Experiment, is_on: Bool = true) -> Experiment {
  plate.settings.fills_edges = is_on
  plate
}
