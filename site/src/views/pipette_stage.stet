// The third stage, which leads the technician through the steps one at a time.
import icons { Icon }
import ../rules/labels { labeled_name }
import ../rules/steps { Step }
import ../rules/volume { volume_text }
import ../rules/wording { destination_text }
import ../state/document
import ../state/findings
import ../state/progress
import ./filling_plate { FillingPlate }
import ./no_plan { NoPlan }
import ./rack { Rack }
import ./step_list { StepList }
import ./volume_check { VolumeCheck }

pub view PipetteStage() {
  if findings.plan.steps.is_empty() {
    <div class="stack alone"><VolumeCheck/><NoPlan/></div>
  } else {
    <div class="stage">
      <Rack/>
      <div class="easel stack">
        <NextStep/>
        <FillingPlate/>
        <p class="hint muted">
          "The numbers are the microliters in each well and tube so far."
          if not findings.edges.is_empty() {
            " The hatched edge wells get just {document.experiment.settings.diluent}, and aren't part of your experiment."
          }
        </p>
      </div>
      <div class="margin stack">
        <VolumeCheck/>
        <section class="panel">
          <header class="row">
            <h2>"Pipetting order"</h2>
            <button
              class="ghost small end"
              disabled={progress.done == 0 and progress.outdated == 0}
              on.click={progress.start_over()}
            >
              "Start over"
            </button>
          </header>
          <StepList/>
        </section>
      </div>
    </div>
  }
}

view NextStep() {
  <section class="panel">
    <div class="next">
      <div class="instruction" role="status">
        if progress.next_step is some(step) {
          <Instruction step={step}/>
        } else {
          <p class="large success">"The plate is ready."</p>
        }
      </div>
      <button disabled={progress.done == 0} on.click={progress.go_to(progress.done - 1)}>
        "Back"
      </button>
      <button
        class="primary"
        disabled={progress.next_step is none}
        on.click={progress.go_to(progress.done + 1)}
      >
        <Icon name={icons.check}/>"Done"
      </button>
    </div>
    <progress
      aria-label="Steps done"
      value={progress.done}
      max={findings.plan.steps.size}
    ></progress>
    if progress.outdated > 0 {
      <p class="alert warning">
        "The plan has changed from this step on, which unticks {progress.outdated.with_noun("step", "steps")}. Check what you've already pipetted."
      </p>
    }
  </section>
}

view Instruction(step: Step) {
  <p class="muted">
    "Step {progress.done + 1} of {findings.plan.steps.size} "
    if findings.plan.too_small.has(step) {
      <span class="badge warning">"Too small for your pipette"</span>
    }
  </p>
  <p class="large">
    <b>{volume_text(step.volume)}</b>
    " of {labeled_name(document.experiment, findings.plan.recipes, step.source)}"
  </p>
  <p class="large">{destination_text(document.experiment, step)}</p>
}
