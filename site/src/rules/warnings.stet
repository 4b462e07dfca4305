// Puts what's wrong with a plan's volumes into words, with a way out of each.
import ./concentration { strength_text }
import ./edges { edge_volume }
import ./entry { entry_text }
import ./experiment { Experiment }
import ./grid { ranges }
import ./liquid { Liquid }
import ./names { uncounted_supplies }
import ./obstacles { Obstacle }
import ./oversized { Oversized }
import ./plan { Plan }
import ./solvent { level_text, most_carried, wells_over_limit }
import ./steps { Step, Vessel }
import ./supplies { Need }
import ./volume { volume_text }
import ./wording { targets_text, vessel_name }

pub data Warning { title: Text, advice: Text }

pub fn obstacle_warning(plate: Experiment, obstacle: Obstacle) -> Warning {
  final_volume = volume_text(plate.settings.final_volume)
  match obstacle {
    :over_capacity => Warning {
      title: "{final_volume} would overfill the wells",
      advice: "Each holds {volume_text(plate.settings.well_capacity)}. Lower the final volume.",
    }
    :edges_over_capacity => Warning {
      title: "{volume_text(edge_volume)} would overfill the edge wells",
      advice: "Each holds {volume_text(plate.settings.well_capacity)}. Turn off “Fill the empty edge wells”, or use a plate with larger wells.",
    }
    :crowded(positions) => Warning {
      title: "Too much goes into {ranges(positions)}",
      advice: "The liquids there add up to over {final_volume}. Edit one to lower its volume in each well, or raise the final volume.",
    }
    :too_strong(id, positions) => Warning {
      title: "{plate.liquid(id).name} is too strong in {ranges(positions)}",
      advice: too_strong_advice(plate, plate.liquid(id)),
    }
    :no_room_for_solvent(positions) => Warning {
      title: "There's no room to even out the {plate.settings.solvent} in {ranges(positions)}",
      advice: "Every well has to reach {level_text(most_carried(plate))}. Edit a liquid there that has no {plate.settings.solvent} to lower its volume in each well, paint the wells that carry the most weaker, or turn off “Even out the solvent”.",
    }
    :short(need) => Warning {
      title: "There isn't enough {vessel_name(plate, need.vessel)}",
      advice: "The plate takes {volume_text(need.volume)}, and you have {volume_text(need.on_hand)}.",
    }
    :no_tube_big_enough => Warning {
      title: "A mixture would take more than a liter",
      advice: "Use a finer pipette, or give the premixed reagents more even volumes.",
    }
  }
}

fn too_strong_advice(plate: Experiment, liquid: Liquid) -> Text {
  // This is rounded down, so that it can be typed in as it stands.
  most = liquid.stock.units * liquid.per_well.units / plate.settings.final_volume.units
  limit = strength_text(F64(most) / 10_000.0, liquid.unit, figures: 14)
  reach = if most == 0 { "too little" } else { "at most {limit}" }
  "{volume_text(liquid.per_well)} of its stock gives {reach}. Paint it weaker, or edit it to raise its volume in each well."
}

// These don't stop the plate from being made.
pub fn cautions(plate: Experiment, plan: Plan) -> List<Warning> {
  uncounted_supplies(plate).map(it => uncounted_warning(plate, it))
    + [limit_warning(plate)].filter_map(it => it)
    + plan.too_small.map(it => too_small_warning(plate, plan, it))
    + plan.oversized.map(it => oversized_warning(plate, it))
    + plan.scant.map(it => scant_warning(plate, it))
}

fn uncounted_warning(plate: Experiment, supply: Vessel) -> Warning {
  solvent = plate.settings.solvent
  :stock(id) = supply else return Warning {
    title: "The {solvent} levels leave out the diluent “{plate.settings.diluent}”",
    advice: "It has the solvent's name, so the wells may get far more than is shown. Under Prepare, change the diluent to one that has no {solvent}, or correct its name.",
  }

  liquid = plate.liquid(id)
  Warning {
    title: "The {solvent} levels leave out the {liquid.role.label} “{liquid.name}”",
    advice: "It has the solvent's name, but its “Solvent in the stock” is 0%. Edit it to give its percentage, or rename it if it has no {solvent}.",
  }
}

fn limit_warning(plate: Experiment) -> Warning? {
  over = wells_over_limit(plate)
  if over.is_empty() { return none }
  evened = if plate.settings.evens_solvent { ", which evening out gives to every well" } else { "" }
  Warning {
    title: "Too much {plate.settings.solvent} in {ranges(over)}",
    advice: "The highest level is {level_text(most_carried(plate))}{evened}, and your limit is {entry_text(plate.settings.solvent_limit)}%. Paint these wells weaker, use stronger stocks, or raise the limit.",
  }
}

fn too_small_warning(plate: Experiment, plan: Plan, step: Step) -> Warning {
  source = vessel_name(plate, step.source)
  is_top_up = step.source is :diluent | :solvent or holds_just_solvent(plan, step.source)
  remedy = match step.targets[0] {
    :well(position) if plate.wells[position].is_empty() =>
      "Use a finer pipette, or turn off “Fill the empty edge wells”."
    :well(_) if is_top_up => "Change the liquids' volumes in each well to leave more room, or none."
    :well(_) => "Raise the liquid's volume in each well."
    tube if holds_just_solvent(plan, tube) => "The {plate.settings.solvent} is barely diluted, so change the liquids' volumes in each well to leave more room for it."
    else => "The stock is barely diluted, so raise the liquid's volume in each well."
  }

  Warning {
    title: "{volume_text(step.volume)} of {source} into {targets_text(plate, step)} is too small to pipette",
    advice: "Your pipette starts at {volume_text(plate.settings.pipette_minimum)}. {remedy}",
  }
}

fn holds_just_solvent(plan: Plan, vessel: Vessel) -> Bool {
  vessel is :tube(index) and plan.recipes[index].solution.is_solvent()
}

fn oversized_warning(plate: Experiment, mix: Oversized) -> Warning {
  tube = vessel_name(plate, :tube(mix.tube))
  Warning {
    title: "{tube} holds {volume_text(mix.holds)} and needs {volume_text(mix.needs)}",
    advice: "A smaller master mix would have a part that's too little to measure. Raise a premixed reagent's volume in each well, which leaves room for diluent, or paint more wells with this mix.",
  }
}

fn scant_warning(plate: Experiment, need: Need) -> Warning {
  Warning {
    title: "{vessel_name(plate, need.vessel)} may run short",
    advice: "You have {volume_text(need.on_hand)}. Fetch {volume_text(need.to_fetch)} to allow for waste, or the last well may not get its share.",
  }
}
