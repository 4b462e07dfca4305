// Reads a plate file, which may have been edited by hand.
import json
import ./experiment { Experiment }

pub fn read_plate(text: Str) -> Experiment? {
  var plate = try json.try_decode<Experiment>(text)

  // Saving a blank again takes away any strengths that the file gave its wells.
  for blank in plate.liquids.filter(it => it.role == :blank) { plate.update(blank) }
  plate
}
