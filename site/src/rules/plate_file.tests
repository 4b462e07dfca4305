import ../testing/random_plates { random_plate }
import ./liquid { Liquid }

test "any plate opens as it was saved, and a blank is the same from a file or a form" (seed: u64) {
  set_time_limit(120s)
  var plate = random_plate(seed)
  saved = json.encode(plate)
  expect read_plate(saved) == plate

  for liquid in plate.liquids.filter(it => it.role == :negative) {
    plate.update(Liquid { ..liquid, role: :blank })
  }

  expect read_plate(saved.replace(`"negative"`, `"blank"`)) == plate
}
