// The things that can be painted on a plate.
import json { Json }
import ./concentration { Amount, Unit }
import ./volume { Microliters }

pub type LiquidId = Int where 0 <= it <= 1_000_000_000

pub table Layer | title: Str {
  samples       | "Samples"
  reagents      | "Reagents"
  controls      | "Controls"
}

// A blank is a negative control that adds nothing to its well.
pub table Role | layer: Layer | label: Str         | sign: Str {
  sample       | :samples     | "sample"           | ""
  reagent      | :reagents    | "reagent"          | ""
  negative     | :controls    | "negative control" | "−"
  positive     | :controls    | "positive control" | "+"
  blank        | :controls    | "blank"            | "∅"
}

pub table Color | css: Literal {
  blue          | "#3d8bfd"
  rose          | "#f2558c"
  green         | "#2fb36b"
  violet        | "#9d6bf5"
  orange        | "#fb8133"
  teal          | "#16b5bd"
  gold          | "#e6b800"
  red           | "#ef5350"
  lime          | "#94c11f"
  slate         | "#8493a8"
}

pub type WellVolume = Microliters where 0.1 <= it <= 2500
pub type Supply = Microliters where 0 <= it <= 10_000_000

pub type TwoPlaces = Decimal(2)

// How much of a stock, or of a well, is solvent.
pub type DecimalPercent = TwoPlaces where 0 <= it <= 100

pub data Liquid {
  key id: LiquidId = 0,
  name: Text,
  role: Role,
  color: Color = :blue,
  unit: Unit = :micromolar,
  stock: Amount = 1000,
  on_hand: Supply = 1000,
  // Every well that has this liquid gets this much of it, from a solution that's made to suit.
  per_well: WellVolume = 25,
  // The reagents that say this reach each well together, in a master mix.
  is_premixed: Bool = false,
  // How much of the stock is the plate's solvent. A blank has no stock, so its figure is ignored.
  solvent: DecimalPercent = 0,
}

pub Role is Json
pub Color is Json
pub Liquid is Json
