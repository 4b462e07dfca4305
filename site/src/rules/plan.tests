import random
import ../testing/painting { paint_all, wells }
import ../testing/plates { atp_plate }
import ./concentration { Amount, Concentration, Divisor }
import ./experiment { Settings }
import ./grid { Position, block }
import ./labels { Solute, solutes }
import ./liquid { Liquid, LiquidId, Role }
import ./recipes
import ./well { Well }

// Two wells, which each get 50 µL of a fifth of the stock, and 50 µL of diluent.
fn two_wells(settings: Settings = Settings {}) -> Experiment {
  var plate = Experiment("Test", settings)
  drug = plate.add(Liquid { name: "Drug", role: :sample, stock: 1000, on_hand: 22, per_well: 50 })
  paint_all(edit plate, "A1–A2", drug, 100)
  plate
}

test "an empty plate has nothing to do" { expect plan_for(Experiment("Test")) == Plan {} }

test "the tubes are mixed, and then the wells get their diluent and their portions" {
  expect plan_for(two_wells()).steps == [
    Step { source: :diluent, targets: [:tube(0)], volume: 88 },
    Step { source: :stock(1), targets: [:tube(0)], volume: 22 },
    Step { source: :diluent, targets: [:well(0), :well(1)], volume: 50 },
    Step { source: :tube(0), targets: [:well(0), :well(1)], volume: 50 },
  ]
}

test "every supply that's short is named, and there are no steps" {
  plan = plan_for(two_wells(Settings { waste: 20, diluent_on_hand: 195 }))
  expect plan.steps.is_empty()
  expect plan.obstacles == [
    :short(Need { vessel: :stock(1), volume: 24, to_fetch: 24, on_hand: 22 }),
    :short(Need { vessel: :diluent, volume: 196, to_fetch: 216, on_hand: 195 }),
  ]
}

fn amounts(plate: Experiment) -> List<(Microliters, Microliters)> {
  plan_for(plate).needs.map(it => (it.volume, it.to_fetch))
}

test "the amount to fetch adds the allowance to just what goes straight into wells" {
  var plate = atp_plate(1000)
  expect amounts(plate) == [(40, 44), (360, 396)]
  paint_all(edit plate, "B1–B4", 1, 5)
  expect plan_for(plate).steps[..2].map(it => it.volume) == [22, 22]
  expect amounts(plate) == [(62, 66), (742, 814)]

  // The wells get 0.02 µL of diluent in all, and a tenth of that is rounded up.
  (needed, to_fetch) = amounts(two_wells(Settings { final_volume: 50.01 }))[1]
  expect to_fetch == needed + 0.01
}

test "a supply with too little to spare gets a warning, and the same steps" {
  ample = plan_for(atp_plate(44))
  expect ample.steps.size == 2 and ample.scant.is_empty()
  tight = plan_for(atp_plate(each<Microliters>(40, 43.99)))
  expect tight.steps == ample.steps and tight.scant.map(it => it.vessel) == [:stock(1)]

  wasteless = plan_for(atp_plate(40, Settings { waste: 0 }))
  expect wasteless.steps == ample.steps and wasteless.scant.is_empty()
}

test "a short supply is refused, and doesn't hide another that's scant" {
  plan = plan_for(atp_plate(39.99, Settings { diluent_on_hand: 360 }))
  expect plan.obstacles
    == [:short(Need { vessel: :stock(1), volume: 40, to_fetch: 44, on_hand: 39.99 })]
  expect plan.scant.map(it => it.vessel) == [:diluent]
}

test "a plate that can't be made says why" {
  expect plan_for(two_wells(Settings { well_capacity: 100 })).obstacles.is_empty()
  expect plan_for(two_wells(Settings { well_capacity: 99.99 })).obstacles == [:over_capacity]
  expect plan_for(two_wells(Settings { final_volume: 50 })).obstacles.is_empty()
  expect plan_for(two_wells(Settings { final_volume: 49.99 })).obstacles
    == [:crowded(wells("A1–A2"))]
  expect plan_for(two_wells(Settings { final_volume: 501, well_capacity: 600 })).obstacles
    == [:too_strong(1, wells("A1–A2"))]
}

test "a volume that no dilution can enlarge gets a warning" {
  expect plan_for(two_wells(Settings { final_volume: 51 })).too_small.is_empty()
  expect plan_for(two_wells(Settings { final_volume: 50.5 })).too_small
    == [Step { source: :diluent, targets: [:well(0), :well(1)], volume: 0.5 }]
}

test "a mix is refused only if it would take over a liter" {
  var plate = Experiment("Test", Settings { pipette_minimum: 2500, diluent_on_hand: 10_000_000 })
  trace = plate.add(Liquid {
    name: "Trace",
    role: :reagent,
    per_well: 0.1,
    on_hand: 9000,
    is_premixed: true,
  })

  bulk = plate.add(Liquid {
    name: "Bulk",
    role: :reagent,
    per_well: 90,
    on_hand: 10_000_000,
    is_premixed: true,
  })

  // Both go in undiluted, so there's no room to dilute the trace.
  paint_all(edit plate, "A1", trace, 1)
  paint_all(edit plate, "A1", bulk, 900)
  expect plan_for(plate).obstacles == [:no_tube_big_enough]

  // The trace is 1/901 of the mix, so 1,105 µL of it makes 995.6 mL, and 1,110 µL makes 1,000.1 mL.
  plate.settings.pipette_minimum = 1110
  expect plan_for(plate).obstacles == [:no_tube_big_enough]
  plate.settings.pipette_minimum = 1105
  expect_plan_makes_plate(plate)
}

// The rest of this file follows a plan forward as a technician would, keeping track of how much of
// each stock, and of added solvent, is in each vessel. It shares no arithmetic with the planner.
type Contents { volume: F64 = 0.0, stocks: Map<LiquidId, F64> = Map(), added: F64 = 0.0 }

fn follow(steps: [Step]) -> Map<Vessel, Contents> {
  var vessels = Map<Vessel, Contents>()
  for step in steps { take_step(edit vessels, step) }
  vessels
}

fn take_step(edit vessels: Map<Vessel, Contents>, step: Step) {
  for target in step.targets {
    moved = draw(edit vessels, step.source, F64(step.volume.units))
    edit contents = vessels.get_or_insert(target, Contents {})
    contents.volume += moved.volume
    contents.added += moved.added
    for id, amount in moved.stocks { contents.stocks.get_or_insert(id, 0.0) += amount }
  }
}

fn draw(edit vessels: Map<Vessel, Contents>, source: Vessel, volume: F64) -> Contents {
  var moved = Contents { volume }
  if source is :stock(id) { moved.stocks[id] = volume }
  if source == :solvent { moved.added = volume }
  if source is not :tube(_) { return moved }

  edit tube = vessels.get_or_insert(source, Contents {})
  expect tube.volume >= volume
  for id, amount in tube.stocks { moved.stocks[id] = amount * volume / tube.volume }
  for id, amount in moved.stocks { tube.stocks.get_or_insert(id, 0.0) -= amount }
  moved.added = tube.added * volume / tube.volume
  tube.added -= moved.added
  tube.volume -= volume
  moved
}

pub fn expect_plan_makes_plate(plate: Experiment) {
  plan = plan_for(plate)
  expect plan.obstacles.is_empty()
  vessels = follow(plan.steps)
  most = plate.wells.map(it => painted_solvent(plate, it)).max() else 0.0
  for position, well in plate.wells {
    made = vessels.get(:well(position)) else Contents {}
    if well.is_empty() {
      expect made == Contents { volume: if is_filled(plate, position) { 20_000.0 } else { 0.0 } }
      continue
    }

    expect_well(plate, well, made)
    expect_solvent(
      plate,
      made,
      if plate.settings.evens_solvent { most } else { painted_solvent(plate, well) },
    )
  }

  for index in 0..plan.recipes.size {
    drawn = plan.steps
      .filter(it => it.source == :tube(index))
      .sum(it => it.volume.units * it.targets.size)
    left_over = vessels.get(:tube(index))?.volume else 0.0
    expect drawn > 0 and drawn == plan.recipes[index].drawn.units
    expect left_over * 100.0 >= F64(drawn * plate.settings.waste)
  }

  expect_true_tubes(plate, plan)
}

// Whether an unpainted well is to get diluent.
fn is_filled(plate: Experiment, position: Position) -> Bool {
  plate.settings.fills_edges
    and not wells("B2–G11").has(position)
    and plate.wells.any(it => not it.is_empty())
}

// Each tube is looked at just as it's finished, since one with no waste ends up empty.
fn expect_true_tubes(plate: Experiment, plan: Plan) {
  var vessels = Map<Vessel, Contents>(), done = 0
  for index, recipe in plan.recipes {
    var poured = List<(Vessel, Microliters)>()
    while plan.steps[done].targets == [:tube(index)] {
      take_step(edit vessels, plan.steps[done])
      poured.push((plan.steps[done].source, plan.steps[done].volume))
      done += 1
    }

    on_card = [(Vessel.diluent, recipe.diluent)]
      + recipe.ingredients.map(it => (vessel_of(it.source, plan.recipes), it.volume))
    expect poured == on_card.filter(it => it.1 > 0)

    made = vessels.get(:tube(index)) else Contents {}
    expect made.volume == F64(recipe.total().units) and recipe.total() >= 20
    expect_label(plate, solutes(plate, recipe.solution), made)
    expect_solvent(plate, made, recipes.solvent_share(plate, recipe.solution) * 100.0)

    // Solvent is added only with the switch on, and never to a tube whose liquids carry none.
    is_spared = made.stocks.size > 0 and made.stocks.all((id, _) => plate.liquid(id).solvent == 0)
    if is_spared or not plate.settings.evens_solvent { expect made.added == 0.0 }
  }

  expect plan.steps[done..].all(step => step.targets.all(it => it is :well(_)))
}

fn expect_label(plate: Experiment, label: [Solute], made: Contents) {
  expect label.map(it => it.liquid).sorted() == made.stocks.keys().sorted()
  for solute in label { expect_strength(plate, made, solute.liquid, solute.strength) }
}

fn expect_strength(plate: Experiment, made: Contents, id: LiquidId, wanted: F64) {
  stock = F64(plate.liquid(id).stock.units) / 10_000.0
  concentration = stock * (made.stocks.get(id) else 0.0) / made.volume
  expect (concentration / wanted - 1.0).abs() < 0.01
}

fn stock_solvent(plate: Experiment, id: LiquidId) -> F64 {
  if plate.liquid(id).role == :blank { 0.0 } else { F64(plate.liquid(id).solvent.units) / 100.0 }
}

fn painted_solvent(plate: Experiment, well: Well) -> F64 {
  var percentage = 0.0
  for dose in well.doses() {
    stock = F64(plate.liquid(dose.liquid).stock.units) / 10_000.0
    percentage += dose.concentration.to_float() / stock * stock_solvent(plate, dose.liquid)
  }

  percentage
}

fn expect_solvent(plate: Experiment, made: Contents, percentage: F64) {
  from_stocks = made.stocks.map((id, volume) => volume * stock_solvent(plate, id)).sum()
  expect ((from_stocks + made.added * 100.0) / made.volume - percentage).abs() <= percentage * 0.01
}

fn expect_well(plate: Experiment, well: Well, made: Contents) {
  expect made.volume == F64(plate.settings.final_volume.units)
  painted = well.doses().filter(it => plate.liquid(it.liquid).role != :blank)
  expect made.stocks.size == painted.size
  for dose in painted {
    expect_strength(plate, made, dose.liquid, dose.concentration.to_float())
  }
}

pub fn pick<T: Copy>(edit rng: random.Rng, choices: [T]) -> T { choices[rng.below(choices.size)] }

// The supplies are ample and the portions fit, so there's no reason to refuse this plate.
pub fn random_plate(seed: u64) -> Experiment {
  var rng = random.new(seed)
  var plate = Experiment("Random", Settings {
    final_volume: pick<Microliters>(edit rng, [6, 20, 99.99, 200, 2000]),
    well_capacity: 2000,
    pipette_minimum: pick<Microliters>(edit rng, [0.1, 0.5, 2, 10]),
    waste: pick(edit rng, [0, 10, 33, 100]),
    diluent_on_hand: 10_000_000,
  })

  for _ in 0..6 { add_random_liquid(edit plate, edit rng) }
  plate
}

fn add_random_liquid(edit plate: Experiment, edit rng: random.Rng) {
  stock = pick<Amount>(edit rng, [0.0007, 2, 33.3, 10_000, 1_000_000_000])
  portions_to_a_well = pick(edit rng, [6, 7, 10, 40])
  per_well = Microliters.units(plate.settings.final_volume.units / portions_to_a_well)
  role = pick<Role>(edit rng, [:sample, :reagent, :reagent, :reagent, :negative, :positive, :blank])
  id = plate.add(Liquid {
    name: "Any",
    role,
    stock,
    per_well,
    on_hand: 10_000_000,
    is_premixed: rng.below(3) > 0,
  })

  least_dilution = plate.settings.final_volume.units.ceil_div(per_well.units)
  for _ in 0..2 {
    dilution = least_dilution + pick(edit rng, [0, 0, 1, 17, 9001])
    fold = pick(edit rng, [1, 2, 3, 10])
    for position in block(rng.below(96), rng.below(96)) {
      plate.paint(
        position,
        id,
        Concentration(stock, divided_by: dilution * fold.pow(position % 12)),
      )
    }
  }
}

test "following the steps makes the plate that was painted, with the waste to spare" (seed: u64) {
  set_time_limit(120s)
  expect_plan_makes_plate(random_plate(seed))
}

test "no stock or tube is drawn for a recipe in too small a volume" (seed: u64) {
  set_time_limit(120s)
  plan = plan_for(random_plate(seed))
  for step in plan.too_small {
    expect step.source == :diluent or step.targets[0] is :well(_)

    // Nor is the diluent, unless it's under about a twentieth of its tube.
    if step.targets is [:tube(index)] { expect step.volume * 19 < plan.recipes[index].total() }
  }
}

test "a plate gets its plan with just what it needs, and a reason with any less" (seed: u64) {
  set_time_limit(120s)
  var plate = random_plate(seed)
  plan = plan_for(plate)
  for need in plan.needs { set_supply(edit plate, need.vessel, need.volume) }
  expect plan_for(plate).steps == plan.steps

  short = plan.needs.map(it => Need { ..it, on_hand: it.volume - 0.01 })
  for need in short { set_supply(edit plate, need.vessel, need.on_hand) }
  expect plan_for(plate).obstacles == short.map(it => Obstacle.short(it))
}

fn set_supply(edit plate: Experiment, vessel: Vessel, on_hand: Microliters) {
  if vessel is :stock(id) {
    plate.update(Liquid { ..plate.liquid(id), on_hand })
  } else if vessel == :solvent {
    plate.settings.solvent_on_hand = on_hand
  } else {
    plate.settings.diluent_on_hand = on_hand
  }
}

test "any plate, however odd its numbers, gets a sound plan or a reason" (
  settings: Settings,
  liquids: List<(Liquid, Divisor, Position)>,
) {
  set_time_limit(120s)
  var plate = Experiment("Odd", settings)
  for (liquid, dilution, corner) in liquids {
    id = plate.add(liquid)
    for position in block(0, corner) {
      plate.paint(position, id, Concentration(liquid.stock, divided_by: dilution))
    }

    if plan_for(plate).obstacles.is_empty() { expect_plan_makes_plate(plate) }
  }
}
