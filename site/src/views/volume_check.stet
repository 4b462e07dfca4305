// Says why the plate can't be made, or what to beware of in making it. It's absent if all is well.
import ../rules/warnings { cautions, obstacle_warning }
import ../state/document
import ../state/findings
import ./notice { Notice }

pub view VolumeCheck() {
  live warnings = cautions(document.experiment, findings.plan)

  if findings.plan.obstacles.is_empty() and @warnings.is_empty() { return }
  <section class="panel volume-check">
    <h2>"Volume check"</h2>
    <div class="notices">
      for index, obstacle in findings.plan.obstacles key index {
        warning = obstacle_warning(document.experiment, obstacle)
        <Notice tone={:danger} title={warning.title}><span>{warning.advice}</span></Notice>
      }
      for index, warning in @warnings key index {
        <Notice tone={:warning} title={warning.title}><span>{warning.advice}</span></Notice>
      }
    </div>
  </section>
}
