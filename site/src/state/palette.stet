// Which liquid is on the brush, and which layers show.
import ../rules/liquid { Layer, Liquid, LiquidId }
import ./document

var chosen: LiquidId? = none
pub var shown_layers: List<Layer> = Layer.all

// The chosen liquid may have been deleted, or its adding undone.
pub live liquid: Liquid? = document.experiment.liquids.first_where(it => it.id == @chosen)
  else document.experiment.liquids.first()

pub fn choose(picked: Liquid) {
  @chosen = picked.id
  show(picked.role.layer)
}

pub fn show(layer: Layer) {
  if not @shown_layers.has(layer) { @shown_layers.push(layer) }
}

pub fn toggle(layer: Layer) {
  if @shown_layers.has(layer) { @shown_layers.retain(it => it != layer) } else { show(layer) }
}

pub fn reset() {
  @chosen = none
  @shown_layers = Layer.all
}
