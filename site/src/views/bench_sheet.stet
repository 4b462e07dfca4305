// Everything that's needed at the bench, on paper. An open dialog is printed in place of the page.
import widgets/dialog
import ../rules/edges { edge_volume }
import ../rules/grid
import ../rules/shading { Shading }
import ../rules/volume { volume_text }
import ../rules/wording { doses_text, solvent_text }
import ../state/document
import ../state/findings
import ./control_badges { ControlBadges }
import ./needs { Needs }
import ./plate_frame { PlateFrame }
import ./recipe_cards { RecipeCards }
import ./step_list { StepWords }
import ./volume_check { VolumeCheck }
import ./well_art { WellArt }

pub view BenchSheet(on.close) {
  live settings = document.experiment.settings

  <dialog.Dialog class="bench-sheet" aria-label="Bench sheet" on.close={on.close()}>
    <div class="stack">
      <header class="row">
        <h1>
          if document.experiment.title.is_empty() {
            "Untitled plate"
          } else {
            "{document.experiment.title}"
          }
        </h1>
        <button class="end" on.click={on.close()}>"Close"</button>
        <button class="primary" on.click={Window.print()}>"Print this sheet"</button>
      </header>
      <p class="muted">
        if findings.edges.is_empty() {
          "Each well is made up to {volume_text(@settings.final_volume)} with {@settings.diluent}."
        } else {
          "Each painted well is made up to {volume_text(@settings.final_volume)} with {@settings.diluent}."
          " The empty edge wells get {volume_text(edge_volume)} of it, and nothing else."
        }
      </p>
      <PlatePicture/>
      <Legend/>
      <VolumeCheck/>
      if not findings.plan.steps.is_empty() { <Protocol/> }
    </div>
  </dialog.Dialog>
}

view PlatePicture() {
  live shading = Shading(document.experiment.wells)

  <PlateFrame>
    <div class="wells">
      for position, well in document.experiment.wells key position {
        <WellArt experiment={document.experiment} well={well} shading={@shading}/>
      }
    </div>
  </PlateFrame>
}

view Legend() {
  <ul class="legend">
    for condition in findings.conditions {
      <li>
        <b>{grid.ranges(condition.positions)}</b>
        " {doses_text(document.experiment, condition.contents.doses())} "
        if findings.levels is some(levels) {
          <span class="level">
            "· {solvent_text(document.experiment, levels[condition.first])}"
          </span> " "
        }
        <ControlBadges position={condition.first}/>
      </li>
    }
  </ul>
}

view Protocol() {
  <h2>"Stocks to fetch"</h2>
  <Needs/>
  if not findings.plan.recipes.is_empty() { <h2>"Recipes"</h2> }
  <RecipeCards/>
  <h2>"Pipetting order"</h2>
  <ol>
    for index, step in findings.plan.steps key index { <li><StepWords step={step}/></li> }
  </ol>
}
