// The experiment that's open, which is saved in the browser at every change.
import storage
import extra/undo
import ../rules/examples { Example }
import ../rules/experiment { Experiment }

var history = undo.History<Experiment>.new(max_steps: 200)

// Undo would erase another tab's work, so a change from there ends the history.
live saved = storage.slot(
  "experiment",
  Example.dose_response.experiment(),
  on.outside_change: @history.clear(),
)

pub live experiment = @saved.value
pub live is_unreadable = @saved.is_unreadable
pub live can_undo = @history.can_undo()
pub live can_redo = @history.can_redo()

// Makes a change as one step that can be undone.
pub fn change(make_change: fn(edit Experiment)) {
  var next = copy @experiment
  @history.change(edit next, make_change)
  @saved.set(next)
}

pub fn undo_change() {
  var next = copy @experiment
  if @history.undo(edit next) { @saved.set(next) }
}

pub fn redo_change() {
  var next = copy @experiment
  if @history.redo(edit next) { @saved.set(next) }
}
