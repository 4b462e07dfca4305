import ./labels { step_text }
import ./obstacles { Need }
import ./plan { expect_plan_makes_plate, plan_for }
import ./solvent { blank, evened, short_series, trace_pair }
import ./solvent_room { serum_plate }
import ./warnings { caution_titles }

fn sentences(plate: Experiment) -> List<Text> {
  plan = plan_for(plate)
  plan.steps.map(it => step_text(plate, plan.recipes, it))
}

test "a series and its control end at one level, even if that's a blank" {
  plate = evened(each(short_series(), short_series(control: blank)))
  expect_plan_makes_plate(plate)
  expect caution_titles(plate).is_empty()
}

test "a top-up can be all solvent, which is a supply like any other" {
  var plate = serum_plate(99)
  expect_plan_makes_plate(plate)
  expect sentences(plate).has("1 µL of Neat DMSO into B1")
  need = Need { vessel: :solvent, volume: 1, to_fetch: 1.1, on_hand: 1000 }
  expect plan_for(plate).needs.has(need)

  plate.settings.solvent_on_hand = 0.99
  expect plan_for(plate).obstacles == [:short(Need { ..need, on_hand: 0.99 })]
  plate.settings.solvent_on_hand = 1
  expect caution_titles(plate) == ["Neat DMSO may run short"] and not sentences(plate).is_empty()
  plate.settings.solvent_on_hand = 1.1
  expect caution_titles(plate).is_empty()

  plate.settings.evens_solvent = false
  expect plan_for(plate).needs.all(it => it.vessel != :solvent)
}

test "too little solvent to pipette is diluted first" {
  plate = evened(trace_pair())
  expect_plan_makes_plate(plate)
  expect sentences(plate)[..2] == ["99 µL of Buffer into T1", "1 µL of Neat DMSO into T1, and mix"]
  expect sentences(plate).filter(it => it.ends_with("A2"))
    == ["99 µL of Buffer into A2", "1 µL of T1 (DMSO 1% in Buffer) into A2"]
  expect plan_for(plate).steps.all(it => it.volume >= 1) and caution_titles(plate).is_empty()
}

test "a top-up that's too small to split gets a tube of its own strength" {
  plate = serum_plate(98.5)
  expect_plan_makes_plate(plate)
  expect sentences(plate).has("1.5 µL of T1 (DMSO 66.7% in Buffer) into B1")
  expect caution_titles(plate).is_empty()
}

test "solvent that no dilution can make measurable gets a warning" {
  var plate = serum_plate(99)
  plate.settings.pipette_minimum = 2
  expect caution_titles(plate) == ["1 µL of Neat DMSO into B1 is too small to pipette"]
  expect caution_titles(serum_plate(98.98)) == ["0.4 µL of Buffer into T1 is too small to pipette"]
}
