// A liquid while its form is being filled in.
import unicode
import ./entry { entry_text, read_amount, read_decimal_percent, read_supply, read_well_volume }
import ./experiment { Experiment }
import ./liquid { Color, Layer, Liquid, Role }
import ./volume { Microliters }

// `liquid` has the choices that can't be mistyped.
pub data LiquidDraft { liquid: Liquid, stock: Text, on_hand: Text, per_well: Text, solvent: Text }

pub fn LiquidDraft.new(liquid: Liquid) -> LiquidDraft {
  LiquidDraft {
    liquid,
    stock: entry_text(liquid.stock),
    on_hand: entry_text(liquid.on_hand),
    per_well: entry_text(liquid.per_well),
    solvent: entry_text(liquid.solvent),
  }
}

// It's none while a number can't be read. A blank's numbers aren't asked for.
pub fn LiquidDraft.finished(self) -> Liquid? {
  named = Liquid { ..@liquid, name: unicode.trim(@liquid.name) }
  if named.role == :blank { return named }
  Liquid {
    ..named,
    stock: try read_amount(@stock),
    on_hand: try read_supply(@on_hand),
    per_well: try read_well_volume(@per_well),
    solvent: try read_decimal_percent(@solvent),
  }
}

// What an edit will do to the wells that have the liquid, if it does anything.
pub fn edit_warning(before: Liquid, after: Liquid) -> Text? {
  match (before.role == :blank, after.role == :blank) {
    (true, false) =>
      "A blank has no strength, so its wells will get 1 {after.unit.label} until you repaint them."
    (false, true) => "A blank has no strength, so its wells will lose theirs."
    (false, false) if after.unit != before.unit =>
      "Painted wells keep their numbers, so 1 {before.unit.label} becomes 1 {after.unit.label}."
    else => none
  }
}

// A new liquid gets the least used color, and a quarter of the well.
pub fn fresh_liquid(plate: Experiment, layer: Layer) -> Liquid {
  Liquid {
    name: "",
    role: usual_role(layer),
    color: Color.all.min_by(color => plate.liquids.count(it => it.color == color)) else :blue,
    per_well: max(Microliters.units(plate.settings.final_volume.units / 4), 0.1),
  }
}

table usual_role(layer: Layer) -> Role {
  :samples  => :sample
  :reagents => :reagent
  :controls => :negative
}
