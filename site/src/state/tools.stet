// The tool that's in hand, and its settings.
import ../rules/concentration { Amount, Fold }
import ../rules/entry { entry_text, read_amount }
import ../rules/liquid { Liquid, LiquidId }
import ../rules/stroke { Direction, Effect, suggested_amount }
import ./document
import ./palette

pub table Tool | label: Str | shortcut: Str | hint: Str {
  brush        | "Brush"    | "b"           | "Drag over wells to paint them. A letter or a number paints its whole line."
  block        | "Block"    | "r"           | "Drag from corner to corner to fill a rectangle."
  series       | "Series"   | "s"           | "Drag along a row from the strongest well. Take in more rows for repeats."
  eraser       | "Eraser"   | "e"           | "Drag over wells to wipe them."
  inspect      | "Inspect"  | "i"           | "Point at a well to see what it holds, and where its repeats are."
}

pub var tool = Tool.brush
pub var typed_fold = "2"
pub var direction = Direction.along_rows
pub var erases_one_liquid = false

var typed_amounts = Map<LiquidId, Text>()

pub live amount: Amount? = amount_for_brush()

pub live fold: Fold? = if @typed_fold.trim().to_int() is some(number) {
  Fold.of(number)
} else {
  none
}

// It's none until the settings are complete.
pub live effect: Effect? = effect_of_tool()

fn amount_for_brush() -> Amount? {
  liquid = try palette.liquid
  if liquid.role == :blank { return 1 }
  read_amount(typed_amount(liquid))
}

pub fn typed_amount(liquid: Liquid) -> Text {
  @typed_amounts.get(liquid.id) else entry_text(suggested_amount(document.experiment, liquid))
}

fn effect_of_tool() -> Effect? {
  id = palette.liquid?.id
  match @tool {
    :brush => :brush(try id, try @amount)
    :block => :block(try id, try @amount)
    :series => :series(try id, try @amount, try @fold, @direction)
    :eraser if @erases_one_liquid => :erase_liquid(try id)
    :eraser => :erase_layers(palette.shown_layers)
    :inspect => none
  }
}

// Someone who picks a liquid means to use it, so a tool that would ignore it is put down.
pub fn take_up(liquid: Liquid) {
  palette.choose(liquid)
  if @tool == :inspect or (@tool == :eraser and not @erases_one_liquid) { @tool = :brush }
}

pub fn pick(picked: Tool) { @tool = picked }
pub fn set_fold(typed: Str) { @typed_fold = typed }
pub fn set_direction(picked: Direction) { @direction = picked }
pub fn set_erases_one_liquid(is_on: Bool) { @erases_one_liquid = is_on }
pub fn set_amount(id: LiquidId, typed: Str) { @typed_amounts[id] = typed }

// A new liquid may have the id of one that was deleted.
pub fn forget_amount(id: LiquidId) { _ = @typed_amounts.swap_remove(id) }

pub fn reset() {
  @tool = :brush
  @typed_amounts = Map()
}
