import random
import ../testing/answers { labels_of }
import ../testing/model { expect_plan_makes_plate }
import ../testing/painting { add_painted, evened, paint_all }
import ../testing/plates { enzyme_plate, qpcr_plate }
import ../testing/random_plates { pick, random_even_plate, random_plate }
import ./concentration { Amount, Concentration }
import ./experiment { Settings }
import ./labels { solutes }
import ./liquid { DecimalPercent, Liquid }
import ./plan { Plan, plan_for }
import ./preparation { preparation_for }
import ./solvent_room { cramped_wells }
import ./steps { Vessel }
import ./warnings { cautions }

// Each tube's ingredients, followed by its diluent.
fn volumes(plate: Experiment) -> List<List<Microliters>> {
  preparation_for(plate).recipes.map(tube => tube.ingredients.map(it => it.volume) + [tube.diluent])
}

test "each tube of a series holds enough for its wells, for the next tube and for waste" {
  var plate = Experiment("Test")
  drug = plate.add(Liquid { name: "Drug", role: :sample, stock: 1000, per_well: 50 })
  paint_all(edit plate, "A1–B1", drug, 100)
  paint_all(edit plate, "A2–B2", drug, 50)
  paint_all(edit plate, "A3–B3", drug, 25)

  // The last needs 110 µL, the middle one (100 + 55) × 1.1, and the first (100 + 86) × 1.1.
  expect volumes(plate) == [[41, 164], [86, 86], [55, 55]]
}

test "even the steepest series is made from tube to tube" {
  var plate = Experiment("Test")
  drug = plate.add(Liquid { name: "Drug", role: :sample, stock: 1000, per_well: 50 })
  paint_all(edit plate, "A1–B1", drug, 100)
  paint_all(edit plate, "A2–B2", drug, 5)

  // The second takes a twentieth of its 110 µL from the first, which needs (100 + 5.5) × 1.1.
  expect volumes(plate) == [[24, 96], [5.5, 104.5]]
}

test "too little stock to measure is diluted first, in as many tubes as it takes" {
  var plate = Experiment("Test")
  drug = plate.add(Liquid { name: "Drug", role: :sample, stock: 100_000, per_well: 50 })
  paint_all(edit plate, "A1–B1", drug, 1)

  // 110 µL at 2 µM would take 0.0022 µL of the stock, which is 2.2 µL of a thousandth of it.
  expect volumes(plate) == [[1, 99], [2, 18], [2.2, 107.8]]
}

test "premixed reagents share a tube, and one of them can need an intermediate" {
  var plate = Experiment("Test")
  dye = plate.add(Liquid { name: "Dye", role: :reagent, stock: 10_000, is_premixed: true })
  salt = plate.add(Liquid { name: "Salt", role: :reagent, stock: 10, is_premixed: true })
  for id in [dye, salt] { paint_all(edit plate, "A1–A10", id, 1) }
  expect volumes(plate) == [[2, 18], [1.1, 110, 438.9]]
}

test "a stock that's already the right strength needs no tube" {
  var plate = Experiment("Test")
  drug = plate.add(Liquid { name: "Drug", role: :sample, stock: 1000, per_well: 25 })
  paint_all(edit plate, "A1", drug, 250)
  expect volumes(plate).is_empty()
}

fn probe_plate(amount: Amount, pipette_minimum: Microliters) -> Experiment {
  probe = Liquid { name: "Probe", role: :reagent, stock: 100, per_well: 1 }
  var plate = qpcr_plate("A1–A3", probe, amount)
  plate.settings.pipette_minimum = pipette_minimum
  plate
}

test "three qPCR wells take little more Mix than the 33 µL that they need" {
  (probe, pipette_minimum, most) =
    each<(Amount, Microliters, Microliters)>((0.5, 1, 40), (0.3, 1, 40), (0.5, 2, 40), (0.5, 5, 55))

  plate = probe_plate(probe, pipette_minimum)
  plan = plan_for(plate)
  expect plan.needs[0].vessel == :stock(1) and plan.needs[0].volume <= most
  expect cautions(plate, plan).is_empty()
  expect_plan_makes_plate(plate)
}

test "a premixed reagent is diluted tenfold if that serves, and otherwise by whatever fold does" {
  expect volumes(probe_plate(0.3, 1)) == [[2, 18], [33.34, 2, 1.34]]

  // The 1.34 µL of diluent is now too little, so it goes in with the Probe, at 1 in 16⅔.
  expect volumes(probe_plate(0.3, 2)) == [[2, 31.34], [33, 3.3, 0]]
  expect volumes(probe_plate(1, 1)) == [[4, 16], [33, 3.3, 0]]

  // Even all of the diluent makes only 3.3 µL, so the mix is enlarged as well.
  expect volumes(probe_plate(0.5, 5)) == [[5, 45], [50, 5, 0]]
}

test "a reagent that fills its own volume can be diluted only if another leaves room" {
  var plate = enzyme_plate("A1–A3")
  expect volumes(plate) == [[100, 1, 0]]
  paint_all(edit plate, "A1–A3", 1, 0.5)
  expect volumes(plate) == [[2, 18], [16.5, 3.3, 13.53]]
}

test "mixes that have no room for a tenfold dilution still share an intermediate" {
  var plate = probe_plate(2, 1)
  plate.update(Liquid { ..plate.liquid(2), per_well: 2 })
  for (position, amount) in [(0, Amount(0.9)), (1, Amount(0.88)), (2, Amount(0.86))] {
    plate.paint(position, 1, Concentration(amount))
  }

  // Each mix of 20 µL would take 0.67 µL of the Probe's stock, and has about 5 µL of diluent.
  expect volumes(plate).size == 4 and volumes(plate)[0] == [4, 16]
}

// The fifth that's allowed here is for rounding, and for a dilution that's too gentle to make.
fn expect_no_needless_enlarging(plate: Experiment) {
  smallest = F64(max(plate.settings.pipette_minimum.units, 100))
  for recipe in preparation_for(plate).recipes {
    :working(portion) = recipe.solution else continue
    needed = max(F64(recipe.drawn.units * (100 + plate.settings.waste)) / 100.0, 2000.0)
    smaller = F64(recipe.total().units) / 1.2
    if portion.doses.size == 1 or smaller <= needed { continue }

    // This is how much of each stock the smaller mix would have in it.
    finished = smaller / F64(portion.volume.units) * F64(plate.settings.final_volume.units)
    stocks = portion.doses.map(dose => {
      stock = F64(plate.liquid(dose.liquid).stock.units) / 10_000.0
      finished * dose.concentration.to_float() / stock
    })

    is_overfull = stocks.map(it => max(it, smallest)).sum() > smaller
    lacks_diluent =
      stocks.all(it => it >= smallest) and smaller / 25.0 < smaller - stocks.sum() < smallest
    expect is_overfull
      or lacks_diluent
      or lacks_room_for_solvent(plate, portion, stocks, smaller, smallest)
  }
}

// Added solvent has to go in by itself, as much as can be pipetted, or else dilute a reagent that
// carries some, by a fold of at least 1.06. It can't dilute the others.
fn lacks_room_for_solvent(
  plate: Experiment,
  mix: Portion,
  stocks: [F64],
  total: F64,
  smallest: F64,
) -> Bool {
  dilution = mix.solvent_dilution else return false
  var room = total, added = total / fold_of(dilution), least = smallest
  for index, stock in stocks {
    carried = F64(plate.liquid(mix.doses[index].liquid).solvent.units) / 10_000.0
    added -= stock * carried
    room -= if carried > 0.0 { stock } else { max(stock, smallest) }
    if carried > 0.0 { least = min(least, stock * 0.06) }
  }

  room < max(added, least)
}

test "a master mix is enlarged only if a smaller one couldn't be pipetted" (seed: u64) {
  set_time_limit(120s)
  expect_no_needless_enlarging(random_plate(seed))
}

const ample = Liquid { name: "Any", role: :reagent, on_hand: 10_000_000 }

// Cells fill what the premixed reagents leave, so any solvent that's lacking has to go in the
// mixes.
fn without_top_up(take plate: Experiment, names: Str) -> Experiment {
  left = Microliters.units(10_000 - plate.liquids.sum(it => it.per_well.units))
  add_painted(edit plate, Liquid { ..ample, name: "Cells", per_well: left }, names, 1)
  plate.settings.evens_solvent = true
  for position in cramped_wells(plate) { plate.erase_layer(position, :reagents) }
  plate
}

// Each well of a row has a small master mix of its own, with little diluent to spare.
fn random_mixes(seed: u64) -> Experiment {
  var rng = random.new(seed)
  var plate = Experiment("Mixes", Settings {
    pipette_minimum: pick<Microliters>(edit rng, [1, 2, 5, 10]),
    diluent_on_hand: 10_000_000,
    solvent_on_hand: 10_000_000,
  })

  for _ in 0..2 + rng.below(4) {
    per_well = pick<Microliters>(edit rng, [0.5, 1, 2, 3, 5, 10, 18])
    solvent = pick<DecimalPercent>(edit rng, [0, 0, 10, 100, 100])
    id = plate.add(Liquid { ..ample, per_well, solvent, is_premixed: true })
    for position in 0..12 {
      percent = pick(edit rng, [100, 100, 1, 1 + rng.below(100), 1 + rng.below(100)])
      plate.paint(position, id, Concentration(Amount.units(per_well.units * percent * 10)))
    }
  }

  without_top_up(plate, "A1–A12")
}

test "nor is a mix that gets added solvent enlarged unless it must be" (seed: u64) {
  set_time_limit(120s)
  expect_no_needless_enlarging(random_even_plate(seed))

  // Few mixes are tight enough to go wrong, so each run tries several plates.
  for offset in 0..8 {
    plate = random_mixes(seed +% u64(offset))
    expect_no_needless_enlarging(plate)
    expect_plan_makes_plate(plate)
  }
}

// Each reagent has a volume in a well, a percentage of solvent and a concentration in A2. A1 has
// them all undiluted, which sets the level. This gives the volumes of the reagents in A2's mix.
fn evened_mix(reagents: [(Microliters, DecimalPercent, Amount)]) -> List<Microliters> {
  var painted = Experiment("Mix")
  for (per_well, solvent, amount) in reagents {
    id = painted.add(Liquid { ..ample, per_well, solvent, is_premixed: true })
    paint_all(edit painted, "A1", id, Amount.units(per_well.units * 1000))
    paint_all(edit painted, "A2", id, amount)
  }

  plate = without_top_up(painted, "A1–A2")
  expect_plan_makes_plate(plate)
  expect_no_needless_enlarging(plate)
  mix = plan_for(plate).recipes
      .first_where(it => it.solution.solvent_dilution() is not none and it.solution.is_master_mix())
    else panic("no mix gets solvent")
  expect mix.diluent == 0
  mix.ingredients.map(it => it.volume)
}

test "the solvent goes to whichever thin reagent needs it" {
  // The mix needs 22 µL. Half of the solvent each would leave the last too thin, and make it 33 µL.
  expect evened_mix([(18, 0, 180), (1, 100, 8), (1, 100, 0.1)]) == [19.8, 1, 1.2]
}

test "solvent that's too little to pipette dilutes a reagent, though that isn't thin" {
  // The 22 µL take 0.33 µL of solvent. Making that a part of 1 µL would take a mix of 31 µL.
  expect evened_mix([(15, 0, 150), (4, 100, 37), (1, 0, 0.2)]) == [16.5, 4.5, 1]
}

test "a mix that its solvent just fills is still no larger than it must be" {
  expect_no_needless_enlarging(random_mixes(each<u64>(11_128, 116_723, 138_349)))
}

fn with_premixed_dragged(take plate: Experiment, seed: u64) -> Experiment {
  var rng = random.new(seed), ids = plate.liquids_in(:reagents).map(it => it.id)
  for liquid in plate.liquids_in(:reagents).filter(it => it.is_premixed) {
    ids.retain(it => it != liquid.id)
    ids.insert(rng.below(ids.size + 1), liquid.id)
  }

  plate.reorder(ids)
  plate
}

fn plates_with_mixes(seed: u64) -> List<Experiment> {
  [random_plate(seed), random_even_plate(seed), random_mixes(seed)]
}

test "a master mix gets its diluent, any solvent, and then its reagents as listed" (seed: u64) {
  set_time_limit(120s)
  for plate in plates_with_mixes(seed).map(it => with_premixed_dragged(it, seed)) {
    plan = plan_for(plate)
    for index, recipe in plan.recipes {
      if not recipe.solution.is_master_mix() { continue }
      sources = plan.steps.filter(it => it.targets == [:tube(index)]).map(it => it.source)
      poured = sources.map(it => liquids_in(plate, plan, it))
      on_label = liquids_in(plate, plan, :tube(index))
      listed = plate.liquids.map(it => it.id).filter(it => on_label.has(it))
      fillers = poured.size - listed.size
      expect poured[fillers..].flat_map(it => it) == listed and on_label == listed
      expect poured[..fillers].all(it => it.is_empty()) and not sources[1..].has(:diluent)
    }
  }
}

fn liquids_in(plate: Experiment, plan: Plan, vessel: Vessel) -> List<LiquidId> {
  match vessel {
    :stock(id) => [id]
    :tube(index) => solutes(plate, plan.recipes[index].solution).map(it => it.liquid)
    else => []
  }
}

// A tube is known by what it holds, since its number may change.
type Known = tube(Solution) | other(Vessel)

fn transfers(plate: Experiment) -> Map<(Known, Known), Microliters> {
  plan = plan_for(plate)
  var found = Map<(Known, Known), Microliters>()
  for step in plan.steps {
    for target in step.targets {
      found.get_or_insert((known(plan, step.source), known(plan, target)), 0) += step.volume
    }
  }

  found
}

fn known(plan: Plan, vessel: Vessel) -> Known {
  if vessel is :tube(index) { :tube(plan.recipes[index].solution) } else { :other(vessel) }
}

test "dragging premixed reagents changes no volume" (seed: u64) {
  set_time_limit(120s)
  for plate in plates_with_mixes(seed) {
    expect transfers(with_premixed_dragged(plate, seed)) == transfers(plate)
  }
}

test "nor does it where two tubes tie as a source, or a top-up is halfway between two volumes" {
  seed = each<u64>(116, 1230, 2862)
  plate = random_even_plate(seed)
  expect transfers(with_premixed_dragged(plate, seed)) == transfers(plate)
}

test "a premixed reagent that's alone in a well keeps its solvent when it's dragged" {
  var plate = evened(Experiment("Test"))
  reagent = Liquid { ..plates.drug, name: "Probe", role: :reagent, per_well: 25 }
  add_painted(edit plate, plates.drug, "A1", 100)
  add_painted(edit plate, Liquid { ..reagent, is_premixed: true }, "A2", 20)
  add_painted(edit plate, Liquid { ..reagent, name: "Dye" }, "A2", 20)
  probe: List<Text> = ["Probe 1,000 µM, total DMSO 10%", "Probe 80 µM, total DMSO 3.2%"]
  dye: List<Text> = ["Dye 1,000 µM, total DMSO 10%", "Dye 80 µM, total DMSO 0.8%"]
  expect labels_of(plate)[2..] == probe + dye
  plate.reorder([3, 2])
  expect labels_of(plate)[2..] == dye + probe
}
