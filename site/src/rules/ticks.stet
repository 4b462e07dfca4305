// Which of the steps that she has ticked still count, now that the plate may have changed.
import json { Json }
import ./experiment { Experiment }
import ./steps { Step }

// The steps are saved in words, so that a tick counts only while the plan still says the same.
pub data Ticked { steps: List<Text> = [] }
pub Ticked is Json

pub fn Ticked.new(plate: Experiment, sentences: [Text]) -> Ticked { Ticked { steps: sentences } }

// `sentences` has each of the plate's `steps` in words.
pub fn Ticked.steps_done(self, plate: Experiment, steps: [Step], sentences: [Text]) -> Size {
  var count = 0
  while count < min(@steps.size, sentences.size) and @steps[count] == sentences[count] {
    count += 1
  }

  count
}

// Whatever has been edited since she ticked it, a draw from a stock counts as done only if that
// stock has the concentration and the unit that it had then.
pub proof fn no_tick_outlasts_its_stock(
  then: Experiment,
  ticked: [Text],
  now: Experiment,
  steps: [Step],
  sentences: [Text],
) {
  require steps.size == sentences.size
  claim every step in steps[..Ticked(then, ticked).steps_done(now, steps, sentences)] {
    if step.source is :stock(id) and now.find(id) is some(liquid) {
      then.find(id)?.stock == liquid.stock and then.find(id)?.unit == liquid.unit
    }
  }
}
