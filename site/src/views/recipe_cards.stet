// A card for each tube that has to be mixed.
import ../rules/labels { shelves, tube_label }
import ../rules/plan_steps { vessel_of }
import ../rules/recipes { Recipe }
import ../rules/steps { Vessel }
import ../rules/volume { Microliters, volume_text }
import ../rules/wording { vessel_name }
import ../state/document
import ../state/findings
import ./swatch { Swatch }
import ./tube_art { TubeArt }

pub view RecipeCards() {
  for shelf in shelves(document.experiment, findings.plan.recipes) key shelf.tubes[0] {
    <section class="shelf">
      <h3>
        match shelf.holding {
          :solvent => "To even out the {document.experiment.settings.solvent}"
          :liquid(id) => {
            <Swatch liquid={document.experiment.liquid(id)}/>
            " {document.experiment.liquid(id).name}"
          }
          :master_mixes => "Master mixes"
        }
      </h3>
      <div class="cards">
        for index in shelf.tubes {
          <RecipeCard
            index={index}
            recipe={findings.plan.recipes[index]}
            size={findings.plan.tube_sizes[index]}
          />
        }
      </div>
    </section>
  }
}

view RecipeCard(index: Size, recipe: Recipe, size: Microliters) {
  <article class="recipe" data-tube={index + 1}>
    <div class="picture">
      <strong>{vessel_name(document.experiment, :tube(index))}</strong>
      <TubeArt index={index} held={recipe.total().units}/>
    </div>
    <div>
      <h4>{tube_label(document.experiment, recipe.solution)}</h4>
      <ul>
        if recipe.diluent > 0 { <Ingredient volume={recipe.diluent} source={:diluent}/> }
        for place, it in recipe.ingredients key place {
          <Ingredient volume={it.volume} source={vessel_of(it.source, findings.plan.recipes)}/>
        }
      </ul>
      <small class="muted">
        "Uses {volume_text(recipe.drawn)} of {volume_text(recipe.total())}"
      </small>
      <small class="muted">"In a {volume_text(size)} tube"</small>
      if recipe.solution is :intermediate(_, _, _) {
        <span
          class="badge primary"
          tabindex="0"
          data-tip="Straight from the stock, the volume would be too small to measure."
        >
          "Intermediate dilution"
        </span>
      }
    </div>
  </article>
}

view Ingredient(volume: Microliters, source: Vessel) {
  <li>
    <b>{volume_text(volume)}</b>
    <span>
      " {vessel_name(document.experiment, source)} "
      if volume < document.experiment.settings.pipette_minimum {
        <span class="badge warning">"Too small"</span>
      }
    </span>
  </li>
}
