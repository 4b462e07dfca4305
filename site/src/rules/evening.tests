import random
import ../testing/answers { caution_titles, labels_of, readings, sentences }
import ../testing/model { expect_plan_makes_plate }
import ../testing/painting { add_painted, add_series, evened }
import ../testing/plates {
  blank, cells, crossed_series, drug, screening_plate, serum_plate, short_series, trace_pair,
}
import ../testing/random_plates { random_even_plate, random_plate, with_random_solvent }
import ./concentration { Concentration }
import ./experiment { Settings }
import ./liquid { Liquid }
import ./plan { plan_for }
import ./recipes { Solution }
import ./repeats { conditions }
import ./supplies { Need }
import ./volume { Microliters }
import ./well { Dose }

test "a series and its control end at one level, even if that's a blank" {
  plate = evened(each(short_series(), short_series(control: blank)))
  expect_plan_makes_plate(plate)
  expect caution_titles(plate).is_empty()
}

test "a top-up can be all solvent, which is a supply like any other" {
  var plate = serum_plate(99)
  expect_plan_makes_plate(plate)
  expect sentences(plate).has("1 µL of Neat DMSO into B1")
  need = Need { vessel: :solvent, volume: 1, to_fetch: 1.1, on_hand: 1000 }
  expect plan_for(plate).needs.has(need)

  plate.settings.solvent_on_hand = 0.99
  expect plan_for(plate).obstacles == [:short(Need { ..need, on_hand: 0.99 })]
  plate.settings.solvent_on_hand = 1
  expect caution_titles(plate) == ["Neat DMSO may run short"] and not sentences(plate).is_empty()
  plate.settings.solvent_on_hand = 1.1
  expect caution_titles(plate).is_empty()

  plate.settings.evens_solvent = false
  expect plan_for(plate).needs.all(it => it.vessel != :solvent)
}

test "too little solvent to pipette is diluted first" {
  plate = evened(trace_pair())
  expect_plan_makes_plate(plate)
  expect sentences(plate)[..2] == ["99 µL of Buffer into T1", "1 µL of Neat DMSO into T1, and mix"]
  expect sentences(plate).filter(it => it.ends_with("A2"))
    == ["99 µL of Buffer into A2", "1 µL of T1 (DMSO 1% in Buffer) into A2"]
  expect plan_for(plate).steps.all(it => it.volume >= 1) and caution_titles(plate).is_empty()
}

test "a top-up that's too small to split gets a tube of its own strength" {
  plate = serum_plate(98.5)
  expect_plan_makes_plate(plate)
  expect sentences(plate).has("1.5 µL of T1 (DMSO 66.7% in Buffer) into B1")
  expect caution_titles(plate).is_empty()
}

test "solvent that no dilution can make measurable gets a warning" {
  var plate = serum_plate(99)
  plate.settings.pipette_minimum = 2
  expect caution_titles(plate) == ["1 µL of Neat DMSO into B1 is too small to pipette"]
  expect caution_titles(serum_plate(98.98)) == ["0.4 µL of Buffer into T1 is too small to pipette"]
}

// A tube that has a stronger one a whole fold away is made from one of the nearest such.
fn expect_tube_from_tube(plate: Experiment) {
  recipes = plan_for(plate).recipes
  doses = recipes.filter_map(it => lone_dose(it.solution))
  for recipe in recipes {
    dose = lone_dose(recipe.solution) else continue
    folds = doses
      .filter(it => it.liquid == dose.liquid)
      .filter_map(it => it.concentration.fold_to(dose.concentration))
    sources = recipe.ingredients.filter_map(it => lone_dose(it.source))
    expect sources.first()?.concentration.fold_to(dose.concentration) == folds.min()
  }
}

fn lone_dose(solution: Solution) -> Dose? {
  if solution is :working(portion) and portion.doses is [dose] { dose } else { none }
}

fn expect_even(plate: Experiment) {
  expect_plan_makes_plate(plate)
  expect_tube_from_tube(plate)
  expect caution_titles(plate).is_empty()
}

test "a series is diluted with solvent at its own level, as worked out by hand" {
  // T3 and T4 would have had 88.8 µL of Buffer between them, which is 97.7 µL with the waste.
  expect sentences(evened(short_series()))[..8] == [
    "98 µL of Buffer into T1",
    "2 µL of Neat DMSO into T1, and mix",
    "83.3 µL of Buffer into T2",
    "1.7 µL of Drug stock into T2, and mix",
    "52 µL of T1 (DMSO 2% in Buffer) into T3, and mix",
    "26 µL of T2 (Drug 200 µM, total DMSO 2%) into T3, and mix",
    "36.8 µL of T1 (DMSO 2% in Buffer) into T4, and mix",
    "18.4 µL of T3 (Drug 66.7 µM, total DMSO 2%) into T4, and mix",
  ]
}

test "a full plate with no top-up is evened out with little extra work, and the cells are spared" {
  plain = plan_for(screening_plate())
  expect plain.recipes.size == 99 and plain.steps.size == 288

  plate = evened(screening_plate())
  expect_even(plate)
  expect readings(plate, "A1–H12").all(it => it == "0.1%")
  expect labels_of(plate).last() == "Cells 100,000 cells/mL"
  expect plan_for(plate).recipes.size <= 102 and plan_for(plate).steps.size <= 300
}

test "two series that cross are evened out with a tube for each strength, as before" {
  plate = evened(crossed_series())
  expect_even(plate)
  expect readings(plate, "A1–C3, D1").all(it => it == "1%") and conditions(plate.wells).size == 10
  expect labels_of(plate).count(it => not it.starts_with("DMSO"))
    == labels_of(crossed_series()).size
}

test "series that run opposite ways are still made tube from tube" {
  var plate = Experiment("Opposed")
  add_series(edit plate, drug, "A1–A6", 50, 2)
  add_series(edit plate, Liquid { ..drug, name: "Inhibitor", role: :reagent }, "A6–A1", 50, 2)
  expect_even(evened(plate))
}

test "one strength gets two tubes if its wells need different amounts, and have no top-up" {
  var plate = Experiment("Shared")
  add_painted(edit plate, drug, "A1–A2", 50)
  add_painted(edit plate, Liquid { ..drug, name: "Inhibitor", role: :reagent }, "A1", 50)
  add_painted(edit plate, cells, "A2", 50_000)
  expect_even(evened(plate))
  expect labels_of(evened(plate)).filter(it => it.starts_with("Drug 100 µM")).sorted()
    == ["Drug 100 µM, total DMSO 1%", "Drug 100 µM, total DMSO 2%"]
}

test "a compound that goes in at 1 µL is diluted in neat solvent, however weak it is" {
  var plate = Experiment("Pinned")
  add_series(edit plate, Liquid { ..drug, per_well: 1 }, "A1–A12", 100, 3)
  plate.paint(12, 1, Concentration(0.0001, divided_by: 7))
  add_painted(edit plate, Liquid { ..cells, per_well: 99 }, "A1–A12, B1", 50_000)
  expect_even(evened(plate))
  expect labels_of(evened(plate)).count(it => not it.ends_with("total DMSO 100%")) == 1
  expect labels_of(evened(plate)).size == labels_of(plate).size
}

// An inhibitor in 1 µL of DMSO falls tenfold along a row, premixed with a thin enzyme and its
// salts.
fn premixed_plate(final_volume: Microliters) -> Experiment {
  var plate = Experiment("Premixed", Settings { final_volume, solvent_limit: 5 })
  salts = Liquid { name: "Salts", role: :reagent, stock: 100, per_well: 18, is_premixed: true }
  add_painted(edit plate, salts, "A1–B6", 18)
  add_painted(edit plate, Liquid { ..salts, name: "Enzyme", per_well: 1 }, "A1–B6", 0.1)
  inhibitor = Liquid { ..salts, name: "Inhibitor", per_well: 1, solvent: 100 }
  add_series(edit plate, inhibitor, "A1–B6", 1, 10)
  add_painted(edit plate, Liquid { ..cells, per_well: 80 }, "A1–B6", 50_000)
  plate
}

test "a master mix takes the solvent that its wells have no top-up for, and stays small" {
  plate = evened(premixed_plate(100))
  expect_even(plate)
  expect labels_of(plate).count(it => it.contains(" + ") and it.ends_with("total DMSO 5%")) == 6
  expect labels_of(plate).filter(it => it.starts_with("Enzyme")).all(it => not it.contains("DMSO"))
}

test "a master mix is left as it was if the top-up will do" {
  var plate = premixed_plate(100)
  plate.update(Liquid { ..plate.liquid(4), per_well: 50 })
  expect_even(evened(plate))
  expect labels_of(evened(plate)).filter(it => not it.starts_with("DMSO")) == labels_of(plate)
}

test "of two reagents that aren't premixed, the one that's listed first takes the solvent" {
  var plate = evened(Experiment("Test"))
  reagent = Liquid { ..drug, name: "Probe", role: :reagent, per_well: 25 }
  add_painted(edit plate, drug, "A1", 100)
  add_painted(edit plate, reagent, "A2", 20)
  add_painted(edit plate, Liquid { ..reagent, name: "Dye" }, "A2", 20)
  expect labels_of(plate)[3] == "Probe 80 µM, total DMSO 3.2%"
  expect labels_of(plate)[5] == "Dye 80 µM, total DMSO 0.8%"
  plate.reorder([3, 2])
  expect labels_of(plate)[3] == "Dye 80 µM, total DMSO 3.2%"
  expect labels_of(plate)[5] == "Probe 80 µM, total DMSO 0.8%"
}

test "a stock with a trace of solvent may be mixed in much more, with no warning" {
  var plate = evened(Experiment("Test"))
  antibody = Liquid { name: "Antibody", role: :positive, per_well: 2, solvent: 1 }
  add_painted(edit plate, drug, "A1", 100)
  add_painted(edit plate, antibody, "A2", 1)
  expect labels_of(plate)[1] == "Antibody 50 µM, total DMSO 50%"
  expect sentences(plate).filter(it => it.contains("into T2")) == [
    "9.01 µL of Buffer into T2",
    "9.99 µL of Neat DMSO into T2, and mix",
    "1 µL of Antibody stock into T2, and mix",
  ]
  expect caution_titles(plate).is_empty()
}

test "any plate that has the room ends at one level, with its series tube from tube" (seed: u64) {
  set_time_limit(120s)
  plate = random_even_plate(seed)
  expect_plan_makes_plate(plate)
  expect_tube_from_tube(plate)
}

test "a volume is too small only for a well, or as the diluent of a barely diluted tube" (
  seed: u64,
) {
  set_time_limit(120s)
  plate = random_even_plate(seed)
  plan = plan_for(plate)
  for step in plan.too_small {
    is_filler = step.source is :diluent | :solvent
      or (step.source is :tube(source) and plan.recipes[source].solution.is_solvent())
    match step.targets[0] {
      :tube(index) => expect is_filler and step.volume * 19 < plan.recipes[index].total()
      :well(position) => expect not is_filler or step.volume == top_up(plate, plate.wells[position])
      else => panic("a step pours into a supply")
    }
  }
}

test "with the switch off, solvent changes no step, and each well ends at its own level" (
  seed: u64,
) {
  set_time_limit(120s)
  var rng = random.new(seed)
  plate = with_random_solvent(random_plate(seed), edit rng)
  expect plan_for(plate).steps == plan_for(random_plate(seed)).steps
  expect_plan_makes_plate(plate)
}
