import ../rules/labels { solutes }
import ../state/document
import ../state/findings

// One of the plan's tubes, holding this many hundredths of a microliter.
pub view TubeArt(index: Size, level: Int) {
  recipe = findings.plan.recipes.get(index) else return
  color = document.experiment.liquid(solutes(document.experiment, recipe.solution)[0].liquid).color

  // A tube narrows toward its tip, so a little liquid stands high in it.
  height = (F64(level) / F64(findings.plan.tube_sizes[index].units)).sqrt() * 100.0

  <span class="tube" aria-hidden="true">
    <span class="level" style.height="{height.round()}%" style.background-color={color.css}></span>
  </span>
}
