// Decides where the solvent that each well lacks is to go. Amounts of solvent are in hundredths of
// a microliter.
import ./decades { Decades }
import ./experiment { Experiment }
import ./grid { Position, well_count }
import ./liquid { LiquidId }
import ./order { Order }
import ./portions { Portion, Serving, portions_of, spare_room, top_up }
import ./recipes { Ingredient, solvent_share, stock_share }
import ./solvent { most_carried, solvent_of }
import ./solvent_fill { dilution_to_reach, solvent_for }

// A well that lacks less than this share of its level isn't worth a step.
const negligible = 0.001

// What each painted well is to end with. It's 0 if there's nothing to even out.
fn even_amount(plate: Experiment) -> F64 {
  if not plate.settings.evens_solvent { return 0.0 }
  most_carried(plate).to_float() / 100.0 * F64(plate.settings.final_volume.units)
}

fn solvent_in(plate: Experiment, portion: Portion) -> F64 {
  solvent_share(plate, :working(portion)) * F64(portion.volume.units)
}

// The solvent in one portion of one well: what its stocks carry, what it holds so far, and the most
// that it has room for.
type Load { liquids: List<LiquidId>, volume: F64, carried: F64, holds: F64, most: F64 }

fn Load.new(plate: Experiment, portion: Portion) -> Load {
  (volume, carried) = (F64(portion.volume.units), solvent_in(plate, portion))
  rooms = portion.doses.map(dose => {
    liquid = plate.liquid(dose.liquid)
    if solvent_of(liquid) == 0 { return 0.0 }
    F64(liquid.per_well.units) - volume * stock_share(plate, portion, dose)
  })

  liquids = portion.doses.map(it => it.liquid)
  Load { liquids, volume, carried, holds: carried, most: carried + rooms.sum() }
}

fn Load.raise_to(edit self, amount: F64) { @holds = max(@holds, min(amount, @most)) }

fn still_lacked(loads: [Load], wanted: F64) -> F64 { wanted - loads.map(it => it.holds).sum() }

// The `solvent_dilution` of each portion that gets solvent in its tube, by its well and its first
// liquid.
pub fn solvent_dilutions(plate: Experiment, settling: Order) -> Map<(Position, LiquidId), Decades> {
  var dilutions = Map<(Position, LiquidId), Decades>()
  wanted = even_amount(plate)
  if wanted == 0.0 { return dilutions }

  var wells = plate.wells.map(well => portions_of(plate, well).map(it => Load(plate, it)))
  for id in settling.liquids() { even_out_liquid(edit wells, id, wanted) }

  peaks = peaks_of(wells)
  for position, well in plate.wells {
    edit loads = wells[position]
    raise_loads(
      edit loads,
      wanted - F64(top_up(plate, well).units),
      peaks,
      skip: wanted * negligible,
    )
    for load in loads {
      dilution =
        dilution_to_reach(load.carried / load.volume, load.holds / load.volume) else continue
      dilutions[(position, load.liquids[0])] = dilution
    }
  }

  dilutions
}

// Brings all of a liquid's own tubes to the most solvent that every one of its wells can take. A
// series then needs no more tubes than it did, and one dilution of the solvent serves all of it.
fn even_out_liquid(edit wells: List<List<Load>>, id: LiquidId, wanted: F64) {
  allowed = wells.filter_map(loads => {
    own = try loads.find_where(it => it.liquids == [id])
    some(loads[own].holds + still_lacked(loads, wanted))
  })

  amount = allowed.min() else return
  for edit loads in wells {
    for edit load in loads {
      if load.liquids == [id] and amount - load.holds > wanted * negligible {
        load.raise_to(amount)
      }
    }
  }
}

// The most that each liquid, or set of premixed ones, carries into any well.
fn peaks_of(wells: [List<Load>]) -> Map<List<LiquidId>, F64> {
  var peaks = Map<List<LiquidId>, F64>()
  for loads in wells {
    for load in loads {
      peaks[load.liquids] = max(peaks.get(load.liquids) else 0.0, load.carried)
    }
  }

  peaks
}

// What a top-up can't take goes into tubes that may be for just this well. Each is first brought up
// to its liquid's peak, since other wells are likely to want the same.
fn raise_loads(edit loads: List<Load>, wanted: F64, peaks: Map<List<LiquidId>, F64>, skip: F64) {
  for is_to_peak in [true, false] {
    for index in 0..loads.size {
      lacked = still_lacked(loads, wanted)
      if lacked <= skip { return }
      edit load = loads[index]
      peak = peaks.get(load.liquids) else panic("a liquid has no peak")
      load.raise_to(min(load.holds + lacked, if is_to_peak { peak } else { load.most }))
    }
  }
}

// For each well, the part of its top-up that makes up whatever solvent its portions don't bring.
// `served` has to be in settling order, since a sum of floats depends on its order.
pub fn top_up_solvents(plate: Experiment, served: [Serving]) -> List<Ingredient?> {
  claim are_within_top_ups(plate, result)

  wanted = even_amount(plate)
  var lacked = List.filled(well_count, wanted)
  for serving in served {
    brought = solvent_in(plate, serving.portion)
    for position in serving.positions { lacked[position] -= brought }
  }

  List.filled_by(well_count, position => {
    if wanted == 0.0 or lacked[position] <= wanted * negligible { return none }
    space = top_up(plate, plate.wells[position])
    if space <= 0 { return none }
    some(solvent_for(space, lacked[position], plate.settings.pipette_minimum))
  })
}

pub spec fn are_within_top_ups(plate: Experiment, solvents: [Ingredient?]) -> Bool {
  solvents.size == well_count and every position: Position {
    if solvents[position] is some(added) {
      added.source.is_solvent() and 0 < added.volume.units <= spare_room(plate, position)
    }
  }
}
