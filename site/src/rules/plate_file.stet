// Reads a plate file, which may have been edited by hand.
import json
import ./experiment { Experiment }

pub fn read_plate(text: Str) -> Experiment? { json.try_decode<Experiment>(text) }
