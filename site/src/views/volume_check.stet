// Says why the plate can't be made, or which steps are too small. It's absent if all is well.
import ../rules/warnings { obstacle_warning, too_small_warning }
import ../state/document
import ../state/findings
import ./notice { Notice }

pub view VolumeCheck() {
  if findings.plan.obstacles.is_empty() and findings.plan.too_small.is_empty() { return }
  <section class="panel volume-check">
    <h2>"Volume check"</h2>
    <div class="notices">
      for index, obstacle in findings.plan.obstacles key index {
        warning = obstacle_warning(document.experiment, obstacle)
        <Notice tone={:danger} title={warning.title}><span>{warning.advice}</span></Notice>
      }
      for index, step in findings.plan.too_small key index {
        warning = too_small_warning(document.experiment, step)
        <Notice tone={:warning} title={warning.title}><span>{warning.advice}</span></Notice>
      }
    </div>
  </section>
}
