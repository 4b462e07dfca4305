// Says which wells lack a control, and offers to paint one.
import icons { Icon }
import ../rules/gaps { Gap }
import ../rules/grid
import ../rules/wording { doses_text }
import ../state/document
import ../state/findings
import ./notice { Notice }

pub view ControlCheck() {
  <section class="panel controls-check">
    <header class="row">
      <h2>"Control check"</h2>
      <label class="end">
        <input
          type="checkbox"
          role="switch"
          checked={document.experiment.settings.needs_positive_control}
          on.change={document.change(it => it.settings.needs_positive_control = checked)}
        />
        "Require positives too"
      </label>
    </header>
    if not findings.gaps.is_empty() or not findings.unmatched.is_empty() {
      <div class="notices">
        if not findings.unmatched.is_empty() { <SolventNotice/> }
        for index, gap in findings.gaps key index { <GapNotice gap={gap}/> }
      </div>
    } else if document.experiment.wells.all(it => it.sample is none) {
      <p class="muted">
        "Each sample will need a control well with the same reagents and no sample."
      </p>
    } else if findings.uncounted.is_empty() {
      <p class="success">
        <Icon name={icons.circle_check}/>" Every sample has a matching control."
      </p>
    } else {
      <p class="muted">
        "The controls may not match, since the levels may leave out some {document.experiment.settings.solvent}. See the volume check."
      </p>
    }
  </section>
}

view GapNotice(gap: Gap) {
  live room = gap.room(document.experiment)
  live reagents = if gap.reagents.is_empty() {
    "no reagents"
  } else {
    doses_text(document.experiment, gap.reagents)
  }

  <Notice tone={:warning} title="No {gap.kind.name} control for {grid.ranges(gap.positions)}">
    "It needs {@reagents} and no sample."
    if not @room.is_empty() {
      <button class="small" on.click={document.change(it => gap.fill(edit it))}>
        "Add it in {grid.ranges(@room)}"
      </button>
    }
  </Notice>
}

view SolventNotice() {
  live solvent = document.experiment.settings.solvent

  <Notice
    tone={:warning}
    title="No control matches the {@solvent} in {grid.ranges(findings.unmatched)}"
  >
    "Each needs a negative control within 0.01 percentage point of its own level."
    <button class="small" on.click={document.change(it => it.settings.evens_solvent = true)}>
      "Even out the solvent"
    </button>
  </Notice>
}
