// The whole pipetting order.
import icons { Icon }
import ../rules/labels { step_text }
import ../rules/steps { Step }
import ../state/document
import ../state/findings
import ../state/progress

pub view StepList() {
  task keep_next_step_in_sight {
    restart on progress.done

    Window.scroll_to_row("steps", "{max(progress.done - 3, 0)}", 0.0)
  }

  <ol id="steps">
    for index, step in findings.plan.steps key index row_height 36 {
      <li>
        <button
          class="plain"
          class.done={index < progress.done}
          aria-current={index == progress.done}
          on.click={progress.pick_step(index)}
        >
          <span class="ordinal muted">
            if index < progress.done { <Icon name={icons.check}/> } else { "{index + 1} " }
          </span>
          <StepWords step={step}/>
        </button>
      </li>
    }
  </ol>
}

pub view StepWords(step: Step) {
  <span class="step-words">
    {step_text(document.experiment, findings.plan.recipes, step)}
    if findings.plan.too_small.has(step) { " " <span class="badge warning">"Too small"</span> }
  </span>
}
