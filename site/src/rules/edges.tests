import ../testing/answers { amounts, caution_titles, readings }
import ../testing/model { expect_plan_makes_plate }
import ../testing/painting { add_painted, wells, with_edges }
import ../testing/plates { blank, drug_plate }
import ../testing/random_plates { random_even_plate, random_plate }
import ./examples { Example }
import ./experiment { Settings }
import ./gaps { control_gaps }
import ./grid { ranges }
import ./plan { plan_for }
import ./plate_map { plate_map_csv }
import ./repeats { conditions }
import ./steps { Step, Vessel }
import ./warnings { cautions, obstacle_warning }

const whole_edge = "A1–A12, B1–G1, B12–G12, H1–H12"

fn diluent_into(names: Str, volume: Microliters = 200) -> Step {
  Step { source: :diluent, targets: wells(names).sorted().map(it => Vessel.well(it)), volume }
}

test "the switch is off in a new plate and in the examples" {
  expect not Experiment("").settings.fills_edges
  expect Example.all.all(it => not it.experiment().settings.fills_edges)
}

test "the edge wells get one last step, and are still unpainted" {
  (off, on) = (drug_plate(), with_edges(drug_plate()))
  expect plan_for(off).steps.size == 4 and amounts(off).get(:diluent) == (5640, 5940)
  expect plan_for(on).steps == plan_for(off).steps + [diluent_into(whole_edge)]
  expect amounts(on).get(:diluent) == (12_840, 13_860) and plate_map_csv(on) == plate_map_csv(off)
  for plate in [off, on] {
    expect conditions(plate.wells).map(it => it.positions.size) == [60]
    expect control_gaps(plate).map(it => "{it.kind.name} {ranges(it.positions)}")
      == ["negative B2–G11"]
  }
}

test "the diluent on hand has to cover the edge wells too" {
  var plate = with_edges(drug_plate(settings: Settings { diluent_on_hand: 12_839.99 }))
  expect plan_for(plate).steps.is_empty()
  expect plan_for(plate).obstacles.map(it => obstacle_warning(plate, it).title)
    == ["There isn't enough Buffer"]
  expect plan_for(with_edges(plate, is_on: false)).steps.size == 4

  plate.settings.diluent_on_hand = 12_840
  expect plan_for(plate).steps.size == 5 and caution_titles(plate) == ["Buffer may run short"]
  plate.settings.diluent_on_hand = 13_860
  expect plan_for(plate).steps.size == 5 and caution_titles(plate).is_empty()
}

test "the opening example's edge wells get no solvent, until a control is added in them" {
  off = Example.dose_response.experiment()
  var plate = with_edges(off)
  expect plan_for(off).steps.size == 81
  expect plan_for(plate).steps == plan_for(off).steps + [diluent_into("G1, G12, H4–H12")]
  expect amounts(plate).get(:diluent) == (10_478.8, 10_886.3)
    and amounts(plate).get(:solvent)?.0 == 68.3
  expect amounts(plate).get(:solvent) == amounts(off).get(:solvent)
    and readings(plate, "H4") == ["0%"]
  expect_plan_makes_plate(plate)

  gap = control_gaps(plate)[0]
  expect ranges(gap.room(plate)) == "H4–H6"
  gap.fill(edit plate)
  expect plan_for(plate).steps.last() == diluent_into("G1, G12, H7–H12")
  expect readings(plate, "H4–H6") == ["1%", "1%", "1%"]
  expect_plan_makes_plate(plate)
}

test "the edge wells get 200 µL whatever the final volume, and never share a top-up's step" {
  var plate = with_edges(Experiment("Blank", Settings { final_volume: 200 }))
  add_painted(edit plate, blank, "A1", 1)
  others = diluent_into("A2–A12, B1–G1, B12–G12, H1–H12")
  expect plan_for(plate).steps == [diluent_into("A1"), others]
    and amounts(plate).get(:diluent) == (7200, 7920)
  plate.settings.final_volume = 300
  expect plan_for(plate).steps == [diluent_into("A1", volume: 300), others]
}

test "there's no such step if every edge well is painted, or if nothing is" {
  var plate = with_edges(drug_plate(whole_edge))
  expect plan_for(plate) == plan_for(drug_plate(whole_edge))
  plate.erase_layer(95, :samples)
  expect plan_for(plate).steps.last() == diluent_into("H12")
  for position in wells(whole_edge) { plate.erase_layer(position, :samples) }
  expect plan_for(plate).steps.is_empty() and plan_for(plate).obstacles.is_empty()
}

test "wells that hold under 200 µL are refused just when there are edge wells to fill" {
  small = Settings { well_capacity: 199.99, fills_edges: true }
  var plate = drug_plate(settings: small)
  expect plan_for(plate).obstacles == [:edges_over_capacity] and plan_for(plate).steps.is_empty()
  expect obstacle_warning(plate, :edges_over_capacity).title
    == "200 µL would overfill the edge wells"

  expect plan_for(with_edges(plate, is_on: false)).steps.size == 4
  expect plan_for(drug_plate(whole_edge, settings: small)).steps.size == 4
  expect plan_for(Experiment("Empty", small)).obstacles.is_empty()
  plate.settings.well_capacity = 200
  expect plan_for(plate).steps.size == 5
}

test "a pipette that's too coarse for the edge wells gets advice that applies to them" {
  var plate = with_edges(Experiment("Coarse", Settings { final_volume: 300, pipette_minimum: 250 }))
  add_painted(edit plate, blank, "A1–H11", 1)
  expect cautions(plate, plan_for(plate)).map(it => "{it.title}. {it.advice}") == [
    "200 µL of Buffer into A12–H12 is too small to pipette. Your pipette starts at 250 µL. Use a finer pipette, or turn off “Fill the empty edge wells”.",
  ]
}

test "the switch never changes what the steps put into a tube or a painted well" (
  seed: u64,
  is_evened: Bool,
) {
  set_time_limit(120s)
  plate = if is_evened { random_even_plate(seed) } else { random_plate(seed) }
  (off, on) = (plan_for(plate), plan_for(with_edges(plate)))
  empty = wells(whole_edge).filter(it => plate.wells[it].is_empty())
  is_idle = empty.is_empty() or off.steps.is_empty()
  expect on.steps == if is_idle { off.steps } else { off.steps + [diluent_into(ranges(empty))] }
  expect on.recipes == off.recipes and on.tube_sizes == off.tube_sizes
  expect_plan_makes_plate(with_edges(plate))
}
