// The tubes as they stand after the steps that are done.
import ../rules/labels { tube_label }
import ../rules/steps { Bench, Vessel }
import ../rules/volume { Microliters, volume_text }
import ../rules/wording { vessel_name }
import ../state/document
import ../state/findings
import ../state/progress
import ./tube_art { TubeArt }

pub view Rack() {
  <aside class="panel" aria-label="Tubes">
    <h2>"Tubes"</h2>
    if findings.plan.recipes.is_empty() { <p class="muted">"This plate needs none."</p> }
    <div class="rack">
      for index, recipe in findings.plan.recipes key index {
        <RackTube index={index} label={tube_label(document.experiment, recipe.solution)}/>
      }
    </div>
  </aside>
}

view RackTube(index: Size, label: Str) {
  live tube = Vessel.tube(index)
  live held = held_in(@tube)
  live name = vessel_name(document.experiment, @tube)
  live holding = "{volume_text(Microliters.units(@held))} in {@name} ({label})"

  <div
    class="slot"
    class.source={progress.next_step?.source == @tube}
    class.target={progress.next_step?.targets.has(@tube) == true}
    role="img"
    aria-label={@holding}
    title={@holding}
  >
    <TubeArt index={index} held={@held}/>
    <small>{@name}</small>
    <small class="muted">{Microliters.units(@held).text().without_trailing_zeros()}</small>
  </div>
}

fn held_in(vessel: Vessel) -> Int {
  bench = Bench { experiment: document.experiment, tube_sizes: findings.plan.tube_sizes }
  bench.held(findings.plan.steps[..progress.done], vessel)
}
