// What the rules make of the experiment that's open.
import ../rules/controls { unmatched_samples }
import ../rules/edges { edges_to_fill }
import ../rules/gaps { control_gaps, flagged_wells }
import ../rules/names { uncounted_supplies }
import ../rules/plan { plan_for }
import ../rules/repeats
import ../rules/solvent { shown_levels }
import ./document
import ./painting

pub live conditions = repeats.conditions(document.experiment.wells)
pub live plan = plan_for(document.experiment)
pub live edges = edges_to_fill(document.experiment)
pub live levels = shown_levels(document.experiment)
pub live uncounted = uncounted_supplies(document.experiment)
pub live gaps = control_gaps(document.experiment)
pub live uncontrolled = flagged_wells(@gaps)
pub live unmatched = unmatched_samples(document.experiment)

// The wells that match the one under the cursor. An empty well has no repeats.
pub live repeats_of_cursor =
  @conditions.first_where(it => it.positions.has(painting.cursor))?.positions else []
