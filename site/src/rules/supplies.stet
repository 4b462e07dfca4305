// The list to fetch: how much the steps take of each stock, of the solvent and of the diluent.
import ./promises { drawn_for_wells, drawn_from, lists_needs }
import ./recipes { with_waste }
import ./steps { Bench, Step, Vessel, is_safe, supply_of, volume_after }
import ./volume { Microliters }

part proofs/supplies

// `volume` is how much of a supply the whole plate takes. `to_fetch` adds the allowance for waste
// to what goes straight into wells. What goes into tubes has that already.
pub data Need { vessel: Vessel, volume: Microliters, to_fetch: Microliters, on_hand: Microliters }

pub fn needs_of(bench: Bench, steps: [Step]) -> List<Need> {
  claim lists_needs(bench.experiment, steps, result)

  supplies =
    bench.experiment.liquids.map(it => Vessel.stock(it.id)) + [Vessel.solvent, Vessel.diluent]
  needs = supplies.map(vessel => {
    volume = taken_from(steps, vessel)
    for_wells = taken_for_wells(steps, vessel)
    to_fetch = volume - for_wells + with_waste(for_wells, bench.experiment.settings.waste)
    Need { vessel, volume, to_fetch, on_hand: bench.at_start(vessel) }
  })

  needs.filter(it => it.volume > 0)
}

pub fn taken_from(steps: [Step], vessel: Vessel) -> Microliters {
  claim result.units == drawn_from(steps, vessel)

  Microliters.units(steps.sum(it => if it.source == vessel { it.drawn() } else { 0 }))
}

fn taken_for_wells(steps: [Step], vessel: Vessel) -> Microliters {
  claim result.units == drawn_for_wells(steps, vessel)

  Microliters.units(steps.sum(it => if it.source == vessel { it.poured_into_wells() } else { 0 }))
}
