// The plate as it stands after the steps that are done, with a band for each thing in each well.
import ../rules/edges { edge_volume }
import ../rules/grid { Position }
import ../rules/labels { color_of }
import ../rules/volume { Microliters, volume_text }
import ../state/document
import ../state/findings
import ../state/progress
import ./plate_frame { PlateFrame }

pub view FillingPlate() {
  <PlateFrame>
    <div class="wells">
      for position in 0..grid.well_count { <FillingWell position={position}/> }
    </div>
  </PlateFrame>
}

view FillingWell(position: Position) {
  live poured = findings.plan.steps[..progress.done].filter(it => it.targets.has(:well(position)))
  live held = Microliters.units(@poured.sum(it => it.volume.units))
  live is_edge = findings.edges.has(position)
  live full = if @is_edge { edge_volume } else { document.experiment.settings.final_volume }

  <div
    id="well-{position}"
    class="well"
    class.unused={document.experiment.wells[position].is_empty() and not @is_edge}
    class.edge={@is_edge}
    class.target={progress.next_step?.targets.has(:well(position)) == true}
    role="img"
    aria-label="{grid.name(position)}: {volume_text(@held)}"
    aria-description={
      if @is_edge { some("An edge well, which isn't part of the experiment") } else { none }
    }
  >
    for index, step in @poured key index {
      share = F64(step.volume.units) / F64(@full.units)
      color = color_of(document.experiment, findings.plan.recipes, step.source)
      <div class="band" style.height="{share * 100.0}%" style.background-color={color?.css}></div>
    }
    if @held > 0 { <span>{@held.text().without_trailing_zeros()}</span> }
  </div>
}
