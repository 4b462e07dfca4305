import ../state/findings
import ../state/stage

// Stands in for the recipes or the steps while there are none.
pub view NoPlan() {
  <div class="empty">
    if findings.plan.obstacles.is_empty() {
      <p>"The plate is empty, so there's nothing to mix or to pipette."</p>
    } else {
      <p>"There are no recipes or steps until the volume check passes."</p>
    }
    <button on.click={stage.go_to(:paint)}>"Back to the plate"</button>
  </div>
}
