// The plate that's painted on.
import ../rules/grid
import ../rules/shading { Shading }
import ../rules/wording { doses_text }
import ../state/document
import ../state/palette
import ./plate_frame { PlateFrame }
import ./well_art { WellArt }

pub view Plate() {
  live shading = Shading(document.experiment.wells)
  live labeled = if palette.liquid?.role is some(:sample | :blank) {
    none
  } else {
    palette.liquid?.id
  }

  <PlateFrame>
    <div class="wells">
      for position, well in document.experiment.wells key position {
        contents = if well.is_empty() {
          "empty"
        } else {
          doses_text(document.experiment, well.doses())
        }
        <div id="well-{position}" role="img" aria-label="{grid.name(position)}: {contents}">
          <WellArt
            experiment={document.experiment}
            well={well.only(palette.shown_layers)}
            shading={@shading}
            labeled={@labeled}
          />
        </div>
      }
    </div>
  </PlateFrame>
}
