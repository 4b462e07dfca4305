// Changes to the list of liquids.
import widgets/toasts
import ../rules/liquid { Liquid }
import ./document
import ./tools

// A new liquid goes straight onto the brush.
pub fn save(liquid: Liquid) {
  if document.experiment.find(liquid.id) is not none {
    return document.change(it => it.update(liquid))
  }

  var id = liquid.id
  document.change(it => id = it.add(liquid))
  tools.forget_amount(id)
  tools.take_up(Liquid { ..liquid, id })
}

pub fn delete(liquid: Liquid) {
  document.change(it => it.remove(liquid.id))
  toasts.show("{liquid.name} is gone from the plate. Undo brings it back.")
}
