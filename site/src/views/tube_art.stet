import ../rules/labels { color_of }
import ../state/document
import ../state/findings

// One of the plan's tubes, holding this many hundredths of a microliter.
pub view TubeArt(index: Size, held: Int) {
  size = findings.plan.tube_sizes.get(index) else return
  color = color_of(document.experiment, findings.plan.recipes, :tube(index))

  // A tube narrows toward its tip, so a little liquid stands high in it.
  height = (F64(held) / F64(size.units)).sqrt() * 100.0

  <span class="tube" aria-hidden="true">
    <span class="fill" style.height="{height.round()}%" style.background-color={color?.css}></span>
  </span>
}
