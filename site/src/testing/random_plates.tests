// Plates that are drawn from a seed.
import random
import ../rules/concentration { Amount, Concentration }
import ../rules/experiment { Experiment, Settings }
import ../rules/grid { block }
import ../rules/liquid { DecimalPercent, Layer, Liquid, Role }
import ../rules/solvent_room { cramped_wells }
import ../rules/volume { Microliters }
import ./painting { evened }
import ./plates { drug }

pub fn pick<T: Copy>(edit rng: random.Rng, choices: [T]) -> T { choices[rng.below(choices.size)] }

// The supplies are ample and the portions fit, so there's no reason to refuse this plate.
pub fn random_plate(seed: u64) -> Experiment {
  var rng = random.new(seed)
  var plate = Experiment("Random", Settings {
    final_volume: pick<Microliters>(edit rng, [6, 20, 99.99, 200, 2000]),
    well_capacity: 2000,
    pipette_minimum: pick<Microliters>(edit rng, [0.1, 0.5, 2, 10]),
    waste: pick(edit rng, [0, 10, 33, 100]),
    diluent_on_hand: 10_000_000,
  })

  for _ in 0..6 { add_random_liquid(edit plate, edit rng) }
  plate
}

fn add_random_liquid(edit plate: Experiment, edit rng: random.Rng) {
  stock = pick<Amount>(edit rng, [0.0007, 2, 33.3, 10_000, 1_000_000_000])
  portions_to_a_well = pick(edit rng, [6, 7, 10, 40])
  per_well = Microliters.units(plate.settings.final_volume.units / portions_to_a_well)
  role = pick<Role>(edit rng, [:sample, :reagent, :reagent, :reagent, :negative, :positive, :blank])
  id = plate.add(Liquid {
    name: "Any",
    role,
    stock,
    per_well,
    on_hand: 10_000_000,
    is_premixed: rng.below(3) > 0,
  })

  least_dilution = plate.settings.final_volume.units.ceil_div(per_well.units)
  for _ in 0..2 {
    dilution = least_dilution + pick(edit rng, [0, 0, 1, 17, 9001])
    fold = pick(edit rng, [1, 2, 3, 10])
    for position in block(rng.below(96), rng.below(96)) {
      plate.paint(
        position,
        id,
        Concentration(stock, divided_by: dilution * fold.pow(position % 12)),
      )
    }
  }
}

// The wells that have no room are wiped, so that what's left has to get its steps.
pub fn random_even_plate(seed: u64) -> Experiment {
  var rng = random.new(seed)
  painted = if seed % 2 == 0 { tight_plate(edit rng) } else { random_plate(seed) }
  var plate = evened(with_random_solvent(painted, edit rng))
  for position in cramped_wells(plate) {
    for layer in Layer.all { plate.erase_layer(position, layer) }
  }

  plate
}

pub fn with_random_solvent(take plate: Experiment, edit rng: random.Rng) -> Experiment {
  plate.settings.solvent_on_hand = 10_000_000
  for liquid in copy plate.liquids {
    plate.update(Liquid {
      ..liquid,
      solvent: pick<DecimalPercent>(edit rng, [0, 0.01, 33.33, 100, 100]),
    })
  }

  plate
}

// A sample and four reagents overlap in a corner, and many wells have no top-up.
fn tight_plate(edit rng: random.Rng) -> Experiment {
  var plate = Experiment("Tight", Settings {
    pipette_minimum: pick<Microliters>(edit rng, [0.1, 1, 2]),
    diluent_on_hand: 10_000_000,
  })

  var left: Microliters = 100
  for role in [Role.sample, Role.reagent, Role.reagent, Role.reagent, Role.reagent] {
    per_well = if plate.liquids.size == 4 {
      left
    } else {
      pick<Microliters>(edit rng, [0.5, 1, 5, 24])
    }

    left -= per_well
    id = plate.add(Liquid {
      ..drug,
      role,
      per_well,
      on_hand: 10_000_000,
      is_premixed: rng.below(2) == 0,
    })

    top = 10_000.ceil_div(per_well.units) * pick(edit rng, [1, 1, 3, 100])
    (fold, is_down, is_rising) =
      (pick(edit rng, [1, 2, 3, 10]), rng.below(2) == 0, rng.below(3) == 0)
    for position in block(0, pick(edit rng, [39, 39, 38, 27])) {
      along = if is_down { position / 12 } else { position % 12 }
      dilution = top * fold.pow(if is_rising { 3 - along } else { along })
      plate.paint(position, id, Concentration(drug.stock, divided_by: dilution))
    }
  }

  plate
}
