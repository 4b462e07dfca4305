// The plate that's painted on.
import ../rules/grid
import ../rules/shading { Shading }
import ../rules/wording { doses_text }
import ../state/document
import ./plate_frame { PlateFrame }
import ./well_art { WellArt }

pub view Plate() {
  live shading = Shading(document.experiment.wells)

  <PlateFrame>
    <div class="wells">
      for position, well in document.experiment.wells key position {
        contents = if well.is_empty() {
          "empty"
        } else {
          doses_text(document.experiment, well.doses())
        }
        <div id="well-{position}" role="img" aria-label="{grid.name(position)}: {contents}">
          <WellArt experiment={document.experiment} well={well} shading={@shading}/>
        </div>
      }
    </div>
  </PlateFrame>
}
