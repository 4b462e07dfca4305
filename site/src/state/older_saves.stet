// What older versions of the page saved, and how each of those opens today. The browser keeps a
// plate and her ticks, and a file has just a plate. The folder saved/ records their layouts.
//
// These two need the code below:
// - Ticks from before the stocks were saved with them. They have no vials, and count as far as the
//   steps read the same. `before_plate_changes` gives them vials.
// - Ticks in the opening example from before it had solvent. `keep_older_example` brings back the
//   example that they were for.
//
// These need none:
// - Plates and vials from before the solvent was tracked. Their fields' defaults give every stock
//   none, and leave "Even out the solvent" off, so the steps and the ticks are as they were.
// - Plates from before the edge wells could be filled. That switch is off by default.
// - Plates from before Open refused two liquids with one name. One that the browser keeps still
//   opens, since only Open and the form check names.
// - Ticks from before a master mix was made in its listed order. Like any others, they count up to
//   the first step that reads differently.
import ../rules/examples { Example }
import ../rules/experiment { Experiment }
import ../rules/liquid { Liquid }
import ../rules/ticks { Ticked }
import ./document
import ./progress

// Ticks with no vials are taken to be for the stocks that the plate has now. So those have to be
// noted before an edit can change them.
pub fn before_plate_changes() {
  if progress.ticks.vials is none and not progress.ticks.steps.is_empty() {
    progress.set_ticks(Ticked(document.experiment, progress.ticks.steps))
  }
}

// The opening example isn't saved until she edits it, but her ticks in it are. Today's example has
// solvent in its stocks, and a tick saves that in its vials. So where there's no saved plate, ticks
// without solvent can only have been made in the older example.
task keep_older_example {
  if document.has_never_been_saved and is_begun_without_solvent(progress.ticks) {
    document.save_without_undo(older_opening_example())
  }
}

fn is_begun_without_solvent(ticks: Ticked) -> Bool {
  not ticks.steps.is_empty() and ticks.vials?.any(it => it.solvent > 0) != true
}

fn older_opening_example() -> Experiment {
  var plate = Example.dose_response.experiment()
  plate.settings.evens_solvent = false
  for liquid in copy plate.liquids { plate.update(Liquid { ..liquid, solvent: 0 }) }
  plate
}
