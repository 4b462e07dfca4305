import ../testing/answers { amounts, sentences }
import ../testing/model { expect_plan_makes_plate }
import ../testing/painting { add_painted, paint_all, wells }
import ../testing/plates { atp_plate }
import ../testing/random_plates { random_plate }
import ./concentration { Concentration, Divisor }
import ./experiment { Settings }
import ./grid { Position, block }
import ./liquid { Liquid }
import ./steps { Vessel }

// Two wells, which each get 50 µL of a fifth of the stock, and 50 µL of diluent.
fn two_wells(settings: Settings = Settings {}) -> Experiment {
  var plate = Experiment("Test", settings)
  drug = plate.add(Liquid { name: "Drug", role: :sample, stock: 1000, on_hand: 22, per_well: 50 })
  paint_all(edit plate, "A1–A2", drug, 100)
  plate
}

test "an empty plate has nothing to do" { expect plan_for(Experiment("Test")) == Plan {} }

test "the tubes are mixed, and then the wells get their diluent and their portions" {
  expect plan_for(two_wells()).steps == [
    Step { source: :diluent, targets: [:tube(0)], volume: 88 },
    Step { source: :stock(1), targets: [:tube(0)], volume: 22 },
    Step { source: :diluent, targets: [:well(0), :well(1)], volume: 50 },
    Step { source: :tube(0), targets: [:well(0), :well(1)], volume: 50 },
  ]
}

test "a master mix is made last, but goes into the wells at its first reagent's turn" {
  var plate = Experiment("Test")
  for (name, is_premixed) in [("Salt", true), ("Enzyme", false), ("Dye", true)] {
    add_painted(
      edit plate,
      Liquid { name, role: :reagent, per_well: 20, is_premixed },
      "A1–A3",
      100,
    )
  }

  preparing: List<Text> = [
    "33 µL of Buffer into T1",
    "33 µL of Enzyme stock into T1, and mix",
    "66 µL of Buffer into T2",
    "33 µL of Salt stock into T2, and mix",
    "33 µL of Dye stock into T2, and mix",
    "40 µL of Buffer into each of A1–A3",
  ]
  serving: List<Text> = [
    "40 µL of T2 (Salt 250 µM + Dye 250 µM) into each of A1–A3",
    "20 µL of T1 (Enzyme 500 µM) into each of A1–A3",
  ]
  expect sentences(plate) == preparing + serving
  plate.reorder([2, 1, 3])
  expect sentences(plate) == preparing + serving.reversed()
}

test "every supply that's short is named, and there are no steps" {
  plan = plan_for(two_wells(Settings { waste: 20, diluent_on_hand: 195 }))
  expect plan.steps.is_empty()
  expect plan.obstacles == [
    :short(Need { vessel: :stock(1), volume: 24, to_fetch: 24, on_hand: 22 }),
    :short(Need { vessel: :diluent, volume: 196, to_fetch: 216, on_hand: 195 }),
  ]
}

test "the amount to fetch adds the allowance to just what goes straight into wells" {
  var plate = atp_plate(1000)
  expect amounts(plate).values() == [(40, 44), (360, 396)]
  paint_all(edit plate, "B1–B4", 1, 5)
  expect plan_for(plate).steps[..2].map(it => it.volume) == [22, 22]
  expect amounts(plate).values() == [(62, 66), (742, 814)]

  // The wells get 0.02 µL of diluent in all, and a tenth of that is rounded up.
  (needed, to_fetch) = amounts(two_wells(Settings { final_volume: 50.01 })).values()[1]
  expect to_fetch == needed + 0.01
}

test "a supply with too little to spare gets a warning, and the same steps" {
  ample = plan_for(atp_plate(44))
  expect ample.steps.size == 2 and ample.scant.is_empty()
  tight = plan_for(atp_plate(each<Microliters>(40, 43.99)))
  expect tight.steps == ample.steps and tight.scant.map(it => it.vessel) == [:stock(1)]

  wasteless = plan_for(atp_plate(40, Settings { waste: 0 }))
  expect wasteless.steps == ample.steps and wasteless.scant.is_empty()
}

test "a short supply is refused, and doesn't hide another that's scant" {
  plan = plan_for(atp_plate(39.99, Settings { diluent_on_hand: 360 }))
  expect plan.obstacles
    == [:short(Need { vessel: :stock(1), volume: 40, to_fetch: 44, on_hand: 39.99 })]
  expect plan.scant.map(it => it.vessel) == [:diluent]
}

test "a plate that can't be made says why" {
  expect plan_for(two_wells(Settings { well_capacity: 100 })).obstacles.is_empty()
  expect plan_for(two_wells(Settings { well_capacity: 99.99 })).obstacles == [:over_capacity]
  expect plan_for(two_wells(Settings { final_volume: 50 })).obstacles.is_empty()
  expect plan_for(two_wells(Settings { final_volume: 49.99 })).obstacles
    == [:crowded(wells("A1–A2"))]
  expect plan_for(two_wells(Settings { final_volume: 501, well_capacity: 600 })).obstacles
    == [:too_strong(1, wells("A1–A2"))]
}

test "a volume that no dilution can enlarge gets a warning" {
  expect plan_for(two_wells(Settings { final_volume: 51 })).too_small.is_empty()
  expect plan_for(two_wells(Settings { final_volume: 50.5 })).too_small
    == [Step { source: :diluent, targets: [:well(0), :well(1)], volume: 0.5 }]
}

test "a mix is refused only if it would take over a liter" {
  var plate = Experiment("Test", Settings { pipette_minimum: 2500, diluent_on_hand: 10_000_000 })
  trace = plate.add(Liquid {
    name: "Trace",
    role: :reagent,
    per_well: 0.1,
    on_hand: 9000,
    is_premixed: true,
  })

  bulk = plate.add(Liquid {
    name: "Bulk",
    role: :reagent,
    per_well: 90,
    on_hand: 10_000_000,
    is_premixed: true,
  })

  // Both go in undiluted, so there's no room to dilute the trace.
  paint_all(edit plate, "A1", trace, 1)
  paint_all(edit plate, "A1", bulk, 900)
  expect plan_for(plate).obstacles == [:no_tube_big_enough]

  // The trace is 1/901 of the mix, so 1,105 µL of it makes 995.6 mL, and 1,110 µL makes 1,000.1 mL.
  plate.settings.pipette_minimum = 1110
  expect plan_for(plate).obstacles == [:no_tube_big_enough]
  plate.settings.pipette_minimum = 1105
  expect_plan_makes_plate(plate)
}

test "following the steps makes the plate that was painted, with the waste to spare" (seed: u64) {
  set_time_limit(120s)
  expect_plan_makes_plate(random_plate(seed))
}

test "no stock or tube is drawn for a recipe in too small a volume" (seed: u64) {
  set_time_limit(120s)
  plan = plan_for(random_plate(seed))
  for step in plan.too_small {
    expect step.source == :diluent or step.targets[0] is :well(_)

    // Nor is the diluent, unless it's under about a twentieth of its tube.
    if step.targets is [:tube(index)] { expect step.volume * 19 < plan.recipes[index].total() }
  }
}

test "a plate gets its plan with just what it needs, and a reason with any less" (seed: u64) {
  set_time_limit(120s)
  var plate = random_plate(seed)
  plan = plan_for(plate)
  for need in plan.needs { set_supply(edit plate, need.vessel, need.volume) }
  expect plan_for(plate).steps == plan.steps

  short = plan.needs.map(it => Need { ..it, on_hand: it.volume - 0.01 })
  for need in short { set_supply(edit plate, need.vessel, need.on_hand) }
  expect plan_for(plate).obstacles == short.map(it => Obstacle.short(it))
}

fn set_supply(edit plate: Experiment, vessel: Vessel, on_hand: Microliters) {
  if vessel is :stock(id) {
    plate.update(Liquid { ..plate.liquid(id), on_hand })
  } else if vessel == :solvent {
    plate.settings.solvent_on_hand = on_hand
  } else {
    plate.settings.diluent_on_hand = on_hand
  }
}

test "any plate, however odd its numbers, gets a sound plan or a reason" (
  settings: Settings,
  liquids: List<(Liquid, Divisor, Position)>,
) {
  set_time_limit(120s)
  var plate = Experiment("Odd", settings)
  for (liquid, dilution, corner) in liquids {
    id = plate.add(liquid)
    for position in block(0, corner) {
      plate.paint(position, id, Concentration(liquid.stock, divided_by: dilution))
    }

    if plan_for(plate).obstacles.is_empty() { expect_plan_makes_plate(plate) }
  }
}
