// What one drag across the plate does.
import ./concentration { Amount, Concentration, Fold }
import ./experiment { Experiment }
import ./grid { Position, block, column_of, line, row_of }
import ./liquid { Layer, Liquid, LiquidId }

pub table Direction | label: Str {
  along_rows        | "Along rows"
  along_columns     | "Along columns"
}

pub type Effect =
  | brush(LiquidId, Amount)
  | block(LiquidId, Amount)
  | series(LiquidId, Amount, Fold, Direction)
  | erase_liquid(LiquidId)
  | erase_layers(List<Layer>)

// `trail` has every well that the pointer has passed over.
pub type Stroke { pub readonly effect: Effect, from: Position, to: Position, trail: List<Position> }

pub fn Stroke.new(effect: Effect, from: Position) -> Stroke {
  Stroke { effect, from, to: from, trail: [from] }
}

// A stroke that fills a rectangle, whatever its tool is.
pub fn Stroke.filling(effect: Effect, from: Position, to: Position) -> Stroke {
  Stroke { effect, from, to, trail: block(from, to) }
}

// A quick hand skips wells between two pointer events, so those are filled in.
pub fn Stroke.extend(edit self, to: Position) {
  for position in line(@to, to) {
    if not @trail.has(position) { @trail.push(position) }
  }

  @to = to
}

pub fn Stroke.is_rectangle(self) -> Bool { @effect is :block(_, _) | :series(_, _, _, _) }

pub fn Stroke.positions(self) -> List<Position> {
  if @is_rectangle() { block(@from, @to) } else { @trail }
}

pub fn Stroke.apply(self, edit plate: Experiment) {
  for position in @positions() {
    match @effect {
      :brush(id, amount) | :block(id, amount) => plate.paint(position, id, Concentration(amount))
      :series(id, amount, fold, direction) => {
        dilution = fold.pow(@steps_to(position, direction))
        plate.paint(position, id, Concentration(amount, divided_by: dilution))
      }
      :erase_liquid(id) => plate.erase_liquid(position, id)
      :erase_layers(layers) => for layer in layers { plate.erase_layer(position, layer) }
    }
  }
}

// A series in one row or one column follows the drag. Only a wider one needs `direction`.
fn Stroke.steps_to(self, position: Position, direction: Direction) -> Int {
  across = (column_of(position) - column_of(@from)).abs()
  down = (row_of(position) - row_of(@from)).abs()
  if row_of(@from) == row_of(@to) { return across }
  if column_of(@from) == column_of(@to) { return down }
  if direction == :along_rows { across } else { down }
}

// What to put on the brush until something is typed: the strongest that the liquid is painted at,
// or else a hundredth of its stock.
pub fn suggested_amount(plate: Experiment, liquid: Liquid) -> Amount {
  typed = plate.wells.filter_map(it => it.concentration_of(liquid.id)).filter(it => it.divisor == 1)
  Amount.units(typed.map(it => Int(it.parts)).max() else liquid.stock.units.ceil_div(100))
}
