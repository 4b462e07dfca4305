// What the rules make of the experiment that's open.
import ../rules/repeats
import ./document
import ./painting

pub live conditions = repeats.conditions(document.experiment.wells)

// The wells that match the one under the cursor. An empty well has no repeats.
pub live repeats_of_cursor =
  @conditions.first_where(it => it.positions.has(painting.cursor))?.positions else []
