// Which of the steps that she has ticked still count, now that the plate may have changed.
import json { Json }
import ./concentration { Amount, Unit }
import ./experiment { Experiment }
import ./liquid { DecimalPercent, Liquid, LiquidId }
import ./steps { Step }

// A stock as it was labeled when she drew from it.
pub data Vial {
  id: LiquidId,
  name: Text,
  concentration: Amount,
  unit: Unit,
  solvent: DecimalPercent = 0,
}

// The steps are saved in words, so that a tick counts only while the plan still says the same. The
// words don't give a stock's strength, so `vials` does. It's none if an older page saved the ticks,
// as state/older_saves.stet explains.
pub data Ticked { steps: List<Text> = [], vials: List<Vial>? = none }

pub Vial is Json
pub Ticked is Json

pub fn Ticked.new(plate: Experiment, sentences: [Text]) -> Ticked {
  Ticked { steps: sentences, vials: plate.liquids.map(vial_of) }
}

fn vial_of(liquid: Liquid) -> Vial {
  Vial {
    id: liquid.id,
    name: liquid.name,
    concentration: liquid.stock,
    unit: liquid.unit,
    solvent: liquid.solvent,
  }
}

// `sentences` has each of the plate's `steps` in words.
pub fn Ticked.steps_done(self, plate: Experiment, steps: [Step], sentences: [Text]) -> Size {
  for index, step in steps {
    if @steps.get(index) != sentences[index] or @has_other_vial(plate, step) { return index }
  }

  steps.size
}

// The ticks that put her just after the first `count` steps. It's none if she's to stay as she is.
pub fn Ticked.moved_to(
  self,
  count: Int,
  plate: Experiment,
  steps: [Step],
  sentences: [Text],
) -> Ticked? {
  require steps.size == sentences.size
  spec was = @steps_done(plate, steps, sentences)
  claim match result {
    some(moved) => moved.steps_done(plate, steps, sentences) == moved.steps.size == count
    none => count == was or not (0 <= count <= steps.size)
  }

  // New ticks give up those that only Undo would make count again, so she has to really move.
  claim if result is some(moved) { moved.steps_done(plate, steps, sentences) != was }

  if not (0 <= count <= steps.size) or count == @steps_done(plate, steps, sentences) { return none }
  Ticked(plate, sentences[..count])
}

fn Ticked.has_other_vial(self, plate: Experiment, step: Step) -> Bool {
  step.source is :stock(id)
    and plate.find(id) is some(liquid)
    and @vials?.has(vial_of(liquid)) == false
}

// Whatever has been edited since she ticked it, a draw from a stock counts as done only if that
// stock has the concentration, the unit and the percentage of solvent that it had then.
pub proof fn no_tick_outlasts_its_stock(
  then: Experiment,
  ticked: [Text],
  now: Experiment,
  steps: [Step],
  sentences: [Text],
) {
  require steps.size == sentences.size
  claim every step in steps[..Ticked(then, ticked).steps_done(now, steps, sentences)] {
    if step.source is :stock(id) and now.find(id) is some(liquid) {
      then.find(id)?.stock == liquid.stock
        and then.find(id)?.unit == liquid.unit
        and then.find(id)?.solvent == liquid.solvent
    }
  }
}

// If the steps read the same, an edit to nothing but colors or amounts on hand leaves every tick.
pub proof fn other_edits_untick_nothing(
  then: Experiment,
  now: Experiment,
  steps: [Step],
  sentences: [Text],
  count: Size,
) {
  require count <= steps.size == sentences.size
  require every liquid in now.liquids {
    any was in then.liquids {
      was == Liquid { ..liquid, color: was.color, on_hand: was.on_hand }
    }
  }

  claim Ticked(then, sentences[..count]).steps_done(now, steps, sentences) == count
}
