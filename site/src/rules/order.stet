// What goes before what. A plate's liquids have two orders:
// - The pipetting order is the one that she follows. Whatever is in a `Preparation` or a `Plan` is
//   in this order.
// - The settling order is the one that volumes are worked out in. It decides which liquid takes the
//   added solvent, and settles ties and roundings. She never sees it.
// They differ only in where the premixed reagents are, so that dragging one changes no volume.
import ./experiment { Experiment }
import ./liquid { Layer, LiquidId }
import ./portions { Serving }
import ./recipes { Ingredient, Recipe, Solution }
import ./well { Dose }

// The solvent goes first, and then the liquids by their places.
type Turn { is_liquid: Bool, place: Int }
Turn is Ordered

const solvent_turn = Turn { is_liquid: false, place: 0 }

pub type Order { turns: Map<LiquidId, Turn> }

fn Order.new(liquids: [LiquidId]) -> Order {
  var turns = Map<LiquidId, Turn>()
  for place, id in liquids { turns[id] = Turn { is_liquid: true, place } }
  Order { turns }
}

pub fn Order.liquids(self) -> List<LiquidId> { @turns.keys() }

fn Order.turn_of(self, id: LiquidId) -> Turn {
  @turns.get(id) else panic("the liquid isn't listed")
}

// Each layer is as she has listed it. Reagents go last, since it's usually one of them that starts
// the reaction.
pub fn pipetting_order(plate: Experiment) -> Order {
  Order(ids_in(plate, :samples) + ids_in(plate, :controls) + ids_in(plate, :reagents))
}

// A premixed reagent takes its place by its id, which no drag can change.
pub fn settling_order(plate: Experiment) -> Order {
  listed = plate.liquids_in(:reagents)
  var reagents = listed.filter(it => not it.is_premixed).map(it => it.id)
  for id in listed.filter(it => it.is_premixed).map(it => it.id).sorted() {
    reagents.insert(reagents.find_where(it => it > id) else reagents.size, id)
  }

  Order(ids_in(plate, :samples) + ids_in(plate, :controls) + reagents)
}

fn ids_in(plate: Experiment, layer: Layer) -> List<LiquidId> {
  plate.liquids.filter_map(it => if it.role.layer == layer { some(it.id) } else { none })
}

// A master mix goes into the wells at the turn of its earliest reagent. Servings of the same
// liquids stay in the order that they were in.
pub fn Order.sort_servings(self, edit servings: List<Serving>) {
  servings.sort_by(it => it.portion.doses.map(dose => @turn_of(dose.liquid)).sorted())
}

// The solvent and then each liquid are mixed from strong to weak, and master mixes come after them
// all. So a solution always has a later turn than those that it's made from.
type MixingTurn { is_master_mix: Bool, turn: Turn, grade: Int, weakness: F64 }
MixingTurn is Ordered

// A liquid's solutions are mixed in this order.
type Grade = undiluted | intermediate | working

fn Order.mixing_turn(self, solution: Solution) -> MixingTurn {
  (turn, grade, weakness) = match solution {
    :neat_solvent => (solvent_turn, Grade.undiluted, 0.0)
    :diluted_solvent(decades) => (solvent_turn, Grade.intermediate, F64(decades.units))
    :stock(id) => (@turn_of(id), Grade.undiluted, 0.0)
    :intermediate(id, decades, _) => (@turn_of(id), Grade.intermediate, F64(decades.units))
    :working(portion) => {
      dose = portion.doses[0]
      (@turn_of(dose.liquid), Grade.working, -dose.concentration.to_float())
    }
  }

  MixingTurn { is_master_mix: solution.is_master_mix(), turn, grade: Int(grade), weakness }
}

pub fn Order.sort_recipes(self, edit recipes: List<Recipe>) {
  recipes.sort_by(it => @mixing_turn(it.solution))
}

pub fn Order.last_to_mix(self, solutions: [Solution]) -> Solution? {
  solutions.max_by(it => @mixing_turn(it))
}

// A tube never holds liquids of two layers, so within it the pipetting order is just her list's.
fn turn_in_tube(plate: Experiment, id: LiquidId) -> Turn {
  place = plate.liquids.find_where(it => it.id == id) else panic("the liquid isn't listed")
  Turn { is_liquid: true, place }
}

pub fn sort_ingredients(plate: Experiment, edit ingredients: List<Ingredient>) {
  ingredients.sort_by(it => match it.source {
    :neat_solvent | :diluted_solvent(_) => solvent_turn
    :stock(id) | :intermediate(id, _, _) => turn_in_tube(plate, id)
    :working(portion) => turn_in_tube(plate, portion.doses[0].liquid)
  })
}

pub fn doses_as_listed(plate: Experiment, doses: [Dose]) -> List<Dose> {
  doses.sorted_by(it => turn_in_tube(plate, it.liquid))
}
