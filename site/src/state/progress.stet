// How far through the pipetting the technician is.
import json { Json }
import storage
import ../rules/labels { step_text }
import ./document
import ./findings

// The steps are saved in words, so that a tick counts only while the plan still says the same.
pub data Ticked { steps: List<Text> = [] }
Ticked is Json

live ticked = storage.slot("ticked-steps", Ticked {})

live sentences =
  findings.plan.steps.map(it => step_text(document.experiment, findings.plan.recipes, it))

pub live ticks = @ticked.value
pub live done: Size = shared_start(@ticks.steps, @sentences)
pub live outdated = @ticks.steps.size - @done
pub live next_step = findings.plan.steps.get(@done)

fn shared_start(a: [Text], b: [Text]) -> Size {
  var count = 0
  while count < min(a.size, b.size) and a[count] == b[count] { count += 1 }
  count
}

pub fn go_to(count: Int) {
  if 0 <= count <= @sentences.size { @ticked.set(Ticked { steps: @sentences[..count] }) }
}

pub fn set_ticks(restored: Ticked) { @ticked.set(restored) }
