// How far through the pipetting the technician is.
import storage
import widgets/dialog
import widgets/toasts
import ../rules/labels { step_text }
import ../rules/ticks { Ticked }
import ./document
import ./findings

live ticked = storage.slot("ticked-steps", Ticked {})

live sentences =
  findings.plan.steps.map(it => step_text(document.experiment, findings.plan.recipes, it))

pub live ticks = @ticked.value
pub live done: Size = @ticks.steps_done(document.experiment, findings.plan.steps, @sentences)
pub live outdated = @ticks.steps.size - @done
pub live next_step = findings.plan.steps.get(@done)

pub fn go_to(count: Int) {
  moved = @ticks.moved_to(count, document.experiment, findings.plan.steps, @sentences) else return
  @ticked.set(moved)
}

// This gives up every tick, even if an edit has already put her at the first step.
pub action start_over() {
  skip if running

  if await agrees_to_go(0, "Start over") { @ticked.set(Ticked {}) }
}

pub action pick_step(index: Size) {
  skip if running

  if (index - @done).abs() <= 1 { return go_to(index) }
  if await agrees_to_go(index, "Go to step {index + 1}") { go_to(index) }
}

fn agrees_to_go(count: Size, question: Text) -> Bool {
  (plate, from) = (copy document.experiment, @done)
  place = if @next_step is none {
    "You've done the last step, step {from}."
  } else {
    "You're at step {from + 1} of {@sentences.size}."
  }

  detail = "{place} This puts you at step {count + 1}, and Undo won't bring your place back."
  if not await dialog.confirm("{question}?", detail: detail, accept: "Go to step {count + 1}") {
    return false
  }

  // Another tab may have changed the steps meanwhile, and she hasn't agreed to tick those.
  if document.experiment == plate and @done == from { return true }
  toasts.show("The plate or your place changed while you were asked, so you haven't been moved.")
  false
}

pub fn set_ticks(restored: Ticked) { @ticked.set(restored) }
