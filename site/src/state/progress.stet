// How far through the pipetting the technician is.
import storage
import ../rules/labels { step_text }
import ../rules/ticks { Ticked }
import ./document
import ./findings

live ticked = storage.slot("ticked-steps", Ticked {})

live sentences =
  findings.plan.steps.map(it => step_text(document.experiment, findings.plan.recipes, it))

pub live ticks = @ticked.value
pub live done: Size = @ticks.steps_done(document.experiment, findings.plan.steps, @sentences)
pub live outdated = @ticks.steps.size - @done
pub live next_step = findings.plan.steps.get(@done)

pub fn go_to(count: Int) {
  if 0 <= count <= @sentences.size {
    @ticked.set(Ticked(document.experiment, @sentences[..count]))
  }
}

pub fn set_ticks(restored: Ticked) { @ticked.set(restored) }

// An older page saved no vials with its ticks. The stocks are taken to be the ones that she drew
// from, so this has to be called before they change.
pub fn note_vials() {
  if @ticks.vials is none and not @ticks.steps.is_empty() {
    @ticked.set(Ticked(document.experiment, @ticks.steps))
  }
}
