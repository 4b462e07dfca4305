// The experiment that's open, which is saved in the browser at every change.
import storage
import extra/undo
import ../rules/examples { Example }
import ../rules/experiment { Experiment }
import ../rules/ticks { Ticked }
import ./older_saves
import ./progress

// What Undo can go back to. `plate_number` goes up whenever another plate is opened or started.
type Version { experiment: Experiment, plate_number: Int, ticks: Ticked }

var history = undo.History<Version>.new(max_steps: 200)
var plate_number = 0

// Undo would erase another tab's work, so a change from there ends the history.
live saved = storage.slot(
  "experiment",
  Example.dose_response.experiment(),
  on.outside_change: @history.clear(),
)

pub live experiment = @saved.value
pub live is_unreadable = @saved.is_unreadable
pub live has_never_been_saved = @saved.found is none and not @is_unreadable
pub live can_undo = @history.can_undo()
pub live can_redo = @history.can_redo()

fn current() -> Version {
  Version { experiment: @experiment, plate_number: @plate_number, ticks: progress.ticks }
}

// Makes a change as one step that can be undone.
pub fn change(make_change: fn(edit Experiment)) {
  var next = current()
  @history.change(edit next, it => make_change(edit it.experiment))
  show(next)
}

pub fn save_without_undo(plate: Experiment) { @saved.set(plate) }

// Another plate starts with no ticks, even if it's just like this one.
pub fn begin_plate(plate: Experiment) {
  @history.record(current())
  show(Version { experiment: plate, plate_number: @plate_number + 1, ticks: Ticked {} })
}

pub fn undo_change() {
  var next = current()
  if @history.undo(edit next) { show(next) }
}

pub fn redo_change() {
  var next = current()
  if @history.redo(edit next) { show(next) }
}

// Undoing an edit doesn't take anything out of a well, so the ticks change only with the plate.
fn show(version: Version) {
  older_saves.before_plate_changes()
  @saved.set(version.experiment)
  if version.plate_number != @plate_number { progress.set_ticks(version.ticks) }
  @plate_number = version.plate_number
}
