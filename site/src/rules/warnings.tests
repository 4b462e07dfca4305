import random
import ../testing/answers { caution_titles, readings }
import ../testing/painting { evened, paint_all }
import ../testing/plates { dyed_pair, named_pair, short_series }
import ../testing/random_plates { pick }
import ./concentration { Amount, Concentration }
import ./experiment { Settings }
import ./liquid { DecimalPercent, Role }
import ./plan { plan_for }

test "the strength that a warning advises is the most that can be made" {
  var plate = Experiment("Test", Settings { final_volume: 150 })
  drug = plate.add(Liquid { name: "Drug", role: :sample, stock: 100, per_well: 25 })
  paint_all(edit plate, "A1", drug, 16.6667)
  advice = obstacle_warning(plate, plan_for(plate).obstacles[0]).advice
  expect advice.starts_with("25 µL of its stock gives at most 16.6666 µM.")
  paint_all(edit plate, "A1", drug, 16.6666)
  expect plan_for(plate).obstacles.is_empty()
}

test "a well may carry just the limit of solvent, and no more" {
  expect caution_titles(short_series()).is_empty() and caution_titles(dyed_pair(0.49)).is_empty()
  expect caution_titles(dyed_pair(0.5)).is_empty()
  expect caution_titles(dyed_pair(each<Amount>(0.5001, 0.51))) == ["Too much DMSO in A2"]
}

test "the wells that carry too much are named, with the switch on or off, and there are steps" {
  var plate = each(short_series(), evened(short_series()))
  plate.settings.solvent_limit = 0.3
  expect caution_titles(plate) == ["Too much DMSO in A1–A2, A4"]
  expect not plan_for(plate).steps.is_empty()
}

const solvent_spellings: List<Text> = ["PEG 400", "peg 400", " Peg\u{a0} 400 ", "PEG400"]
const other_names: List<Text> = ["DMSO", "Vehicle", "PEG 4000", "PEG"]

// The solvent is PEG 400, and any liquid or the diluent may be named for it. Some aren't painted.
fn randomly_named(seed: u64) -> Experiment {
  var rng = random.new(seed)
  names = solvent_spellings + other_names
  var plate = Experiment("Named", Settings {
    solvent: pick(edit rng, solvent_spellings),
    diluent: pick(edit rng, names),
    evens_solvent: rng.below(2) == 0,
  })

  for name in names {
    id = plate.add(Liquid {
      name,
      role: pick(edit rng, Role.all),
      per_well: 10,
      solvent: pick<DecimalPercent>(edit rng, [0, 0, 0, 0, 0.01, 100]),
      is_premixed: rng.below(2) == 0,
    })

    if rng.below(4) > 0 { plate.paint(rng.below(4), id, Concentration(1)) }
  }

  plate
}

test "a warning names just what the steps pour under the solvent's name, and count as none" (
  seed: u64,
) {
  set_time_limit(120s)
  plate = randomly_named(seed)
  plan = plan_for(plate)
  expect plan.obstacles.is_empty()
  poured = plate.liquids.filter(liquid => plan.steps.any(it => it.source == :stock(liquid.id)))
  uncounted = [plate.settings.diluent] + poured.filter(it => it.solvent == 0).map(it => it.name)
  has_levels = poured.any(it => it.solvent > 0)
  for name in solvent_spellings + other_names {
    is_doubtful = has_levels and solvent_spellings.has(name)
    expect caution_titles(plate).count(it => it.contains("“{name}”"))
      == if is_doubtful { uncounted.count(it => it == name) } else { 0 }
  }
}

test "there's no warning of another name, a blank, an unpainted control or a plate with no solvent" {
  var blanked = named_pair(), erased = named_pair(), dry = named_pair()
  blanked.update(Liquid { ..blanked.liquid(2), role: :blank })
  erased.erase_layer(1, :controls)
  dry.update(Liquid { ..dry.liquid(1), solvent: 0 })
  for plate in [named_pair(name: "Vehicle"), blanked, erased, dry] {
    expect caution_titles(plate).is_empty()
  }
}

test "a name changes no level and no step" {
  var plate = named_pair()
  plate.settings.diluent = "DMSO"
  expect readings(plate, "A1–A2") == ["1%", "1%"]
  expect plan_for(plate) == plan_for(named_pair(name: "Vehicle"))
}
