// The second stage, which says what to fetch and what to mix.
import ../rules/volume { volume_text }
import ../state/document
import ../state/findings
import ./bench_settings { BenchSettings }
import ./needs { Needs }
import ./no_plan { NoPlan }
import ./recipe_cards { RecipeCards }
import ./volume_check { VolumeCheck }

pub view PrepareStage() {
  <div class="stage">
    <BenchSettings/>
    <div class="stack">
      <VolumeCheck/>
      if findings.plan.steps.is_empty() { <NoPlan/> } else { <Recipes/> }
    </div>
    <section class="margin panel"><h2>"Stocks to fetch"</h2><Needs/></section>
  </div>
}

view Recipes() {
  live settings = document.experiment.settings

  <section class="panel">
    <h2>"{findings.plan.recipes.size.with_noun("tube", "tubes")} to mix"</h2>
    <p class="muted">
      if findings.plan.recipes.is_empty() {
        "Everything goes into the wells as it is."
      } else {
        "Mix them in this order. Each is made so that its wells come out right at {volume_text(@settings.final_volume)}, with at least {@settings.waste}% extra for waste."
      }
    </p>
    <RecipeCards/>
  </section>
}
