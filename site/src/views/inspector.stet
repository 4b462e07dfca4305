// What's in the well under the cursor.
import ../rules/grid
import ../rules/wording { dose_text, solvent_text }
import ../state/document
import ../state/findings
import ../state/painting
import ./control_badges { ControlBadges }
import ./swatch { Swatch }

pub view Inspector() {
  live doses = document.experiment.wells[painting.cursor].doses()

  <div class="panel inspector">
    <strong>{grid.name(painting.cursor)}</strong>
    <div>
      <p class="doses">
        for dose in @doses {
          <span>
            <Swatch liquid={document.experiment.liquid(dose.liquid)}/>
            " {dose_text(document.experiment, dose)}"
          </span>
        }
        if not @doses.is_empty() and findings.levels is some(levels) {
          <span class="level">{solvent_text(document.experiment, levels[painting.cursor])}</span>
        }
      </p>
      <p class="muted">
        match findings.repeats_of_cursor.size {
          0 => "This well is empty."
          1 => "No other well matches this one."
          count => "{count} repeats: {grid.ranges(findings.repeats_of_cursor)}"
        }
        <ControlBadges position={painting.cursor}/>
      </p>
    </div>
  </div>
}
