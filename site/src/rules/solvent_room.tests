import ../testing/painting { add_painted }
import ../testing/plates { serum_plate }
import ./grid { ranges }
import ./liquid { Liquid }
import ./plan { plan_for }
import ./volume { Microliters }

test "a well that lacks more solvent than its top-up is refused, if the switch is on" {
  var plate = serum_plate(each<Microliters>(100, 99.01))
  expect plan_for(plate).obstacles == [:no_room_for_solvent([12])]
  plate.settings.evens_solvent = false
  expect plan_for(plate).obstacles.is_empty() and plan_for(serum_plate(99)).obstacles.is_empty()
}

test "a liquid that carries solvent has room for its volume, less its stock" {
  var plate = serum_plate(99)
  dye = Liquid { name: "Dye", role: :reagent, stock: 100, per_well: 1, solvent: 50 }
  add_painted(edit plate, dye, "B1", 0.0001)
  expect ranges(cramped_wells(plate)) == "B1"

  // In neat DMSO, the stock brings just as much solvent as it takes room.
  plate.update(Liquid { ..plate.liquid(3), solvent: 100 })
  expect cramped_wells(plate).is_empty()
}
