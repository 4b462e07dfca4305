// Follows a plan forward as a technician would, keeping track of how much of each stock, and of
// added solvent, is in each vessel. It shares no arithmetic with the planner, and mustn't, since
// one slip would then change both.
import ../rules/experiment { Experiment }
import ../rules/grid { Position }
import ../rules/labels { Solute, solutes }
import ../rules/liquid { LiquidId }
import ../rules/plan { Plan, plan_for }
import ../rules/plan_steps { vessel_of }
import ../rules/recipes { solvent_share }
import ../rules/steps { Step, Vessel }
import ../rules/volume { Microliters }
import ../rules/well { Well }
import ./painting { wells }

pub fn expect_plan_makes_plate(plate: Experiment) {
  plan = plan_for(plate)
  expect plan.obstacles.is_empty()
  vessels = follow(plan.steps)
  most = plate.wells.map(it => painted_solvent(plate, it)).max() else 0.0
  for position, well in plate.wells {
    made = vessels.get(:well(position)) else Contents {}
    if well.is_empty() {
      expect made == Contents { volume: if is_filled(plate, position) { 20_000.0 } else { 0.0 } }
      continue
    }

    expect_well(plate, well, made)
    expect_solvent(
      plate,
      made,
      if plate.settings.evens_solvent { most } else { painted_solvent(plate, well) },
    )
  }

  for index in 0..plan.recipes.size {
    drawn = plan.steps
      .filter(it => it.source == :tube(index))
      .sum(it => it.volume.units * it.targets.size)
    left_over = vessels.get(:tube(index))?.volume else 0.0
    expect drawn > 0 and drawn == plan.recipes[index].drawn.units
    expect left_over * 100.0 >= F64(drawn * plate.settings.waste)
  }

  expect_true_tubes(plate, plan)
}

type Contents { volume: F64 = 0.0, stocks: Map<LiquidId, F64> = Map(), added: F64 = 0.0 }

fn follow(steps: [Step]) -> Map<Vessel, Contents> {
  var vessels = Map<Vessel, Contents>()
  for step in steps { take_step(edit vessels, step) }
  vessels
}

fn take_step(edit vessels: Map<Vessel, Contents>, step: Step) {
  for target in step.targets {
    moved = draw(edit vessels, step.source, F64(step.volume.units))
    edit contents = vessels.get_or_insert(target, Contents {})
    contents.volume += moved.volume
    contents.added += moved.added
    for id, amount in moved.stocks { contents.stocks.get_or_insert(id, 0.0) += amount }
  }
}

fn draw(edit vessels: Map<Vessel, Contents>, source: Vessel, volume: F64) -> Contents {
  var moved = Contents { volume }
  if source is :stock(id) { moved.stocks[id] = volume }
  if source == :solvent { moved.added = volume }
  if source is not :tube(_) { return moved }

  edit tube = vessels.get_or_insert(source, Contents {})
  expect tube.volume >= volume
  for id, amount in tube.stocks { moved.stocks[id] = amount * volume / tube.volume }
  for id, amount in moved.stocks { tube.stocks.get_or_insert(id, 0.0) -= amount }
  moved.added = tube.added * volume / tube.volume
  tube.added -= moved.added
  tube.volume -= volume
  moved
}

// Whether an unpainted well is to get diluent.
fn is_filled(plate: Experiment, position: Position) -> Bool {
  plate.settings.fills_edges
    and not wells("B2–G11").has(position)
    and plate.wells.any(it => not it.is_empty())
}

// Each tube is looked at just as it's finished, since one with no waste ends up empty.
fn expect_true_tubes(plate: Experiment, plan: Plan) {
  var vessels = Map<Vessel, Contents>(), done = 0
  for index, recipe in plan.recipes {
    var poured = List<(Vessel, Microliters)>()
    while plan.steps[done].targets == [:tube(index)] {
      take_step(edit vessels, plan.steps[done])
      poured.push((plan.steps[done].source, plan.steps[done].volume))
      done += 1
    }

    on_card = [(Vessel.diluent, recipe.diluent)]
      + recipe.ingredients.map(it => (vessel_of(it.source, plan.recipes), it.volume))
    expect poured == on_card.filter(it => it.1 > 0)

    made = vessels.get(:tube(index)) else Contents {}
    expect made.volume == F64(recipe.total().units) and recipe.total() >= 20
    expect_label(plate, solutes(plate, recipe.solution), made)
    expect_solvent(plate, made, solvent_share(plate, recipe.solution) * 100.0)

    // Solvent is added only with the switch on, and never to a tube whose liquids carry none.
    is_spared = made.stocks.size > 0 and made.stocks.all((id, _) => plate.liquid(id).solvent == 0)
    if is_spared or not plate.settings.evens_solvent { expect made.added == 0.0 }
  }

  expect plan.steps[done..].all(step => step.targets.all(it => it is :well(_)))
}

fn expect_label(plate: Experiment, label: [Solute], made: Contents) {
  expect label.map(it => it.liquid).sorted() == made.stocks.keys().sorted()
  for solute in label { expect_strength(plate, made, solute.liquid, solute.strength) }
}

fn expect_strength(plate: Experiment, made: Contents, id: LiquidId, wanted: F64) {
  stock = F64(plate.liquid(id).stock.units) / 10_000.0
  concentration = stock * (made.stocks.get(id) else 0.0) / made.volume
  expect (concentration / wanted - 1.0).abs() < 0.01
}

fn stock_solvent(plate: Experiment, id: LiquidId) -> F64 {
  if plate.liquid(id).role == :blank { 0.0 } else { F64(plate.liquid(id).solvent.units) / 100.0 }
}

fn painted_solvent(plate: Experiment, well: Well) -> F64 {
  var percentage = 0.0
  for dose in well.doses() {
    stock = F64(plate.liquid(dose.liquid).stock.units) / 10_000.0
    percentage += dose.concentration.to_float() / stock * stock_solvent(plate, dose.liquid)
  }

  percentage
}

fn expect_solvent(plate: Experiment, made: Contents, percentage: F64) {
  from_stocks = made.stocks.map((id, volume) => volume * stock_solvent(plate, id)).sum()
  expect ((from_stocks + made.added * 100.0) / made.volume - percentage).abs() <= percentage * 0.01
}

fn expect_well(plate: Experiment, well: Well, made: Contents) {
  expect made.volume == F64(plate.settings.final_volume.units)
  painted = well.doses().filter(it => plate.liquid(it.liquid).role != :blank)
  expect made.stocks.size == painted.size
  for dose in painted {
    expect_strength(plate, made, dose.liquid, dose.concentration.to_float())
  }
}
