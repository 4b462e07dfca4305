// The list of liquids, layer by layer.
import icons { Icon }
import ../rules/concentration { Concentration }
import ../rules/liquid { Layer, Liquid }
import ../state/document
import ../state/palette
import ./swatch { Swatch }

pub view Layers() {
  <aside class="panel" aria-label="Layers">
    for layer in Layer.all { <LayerSection layer={layer}/> }
  </aside>
}

view LayerSection(layer: Layer) {
  live liquids = document.experiment.liquids_in(layer)
  live is_shown = palette.shown_layers.has(layer)

  <section class.concealed={not @is_shown}>
    <header>
      <h2>{layer.title}</h2>
      toggling = if @is_shown { "Hide {layer.name}" } else { "Show {layer.name}" }
      <button
        class="ghost icon small"
        aria-label={toggling}
        data-tip={toggling}
        on.click={palette.toggle(layer)}
      >
        <Icon name={if @is_shown { icons.eye } else { icons.eye_off }}/>
      </button>
    </header>
    if @liquids.is_empty() {
      <p class="muted">{purpose(layer)}</p>
    } else {
      for liquid in @liquids { <LiquidRow liquid={liquid}/> }
    }
  </section>
}

table purpose(layer: Layer) -> Str {
  :samples  => "Add what you're testing, such as a compound or an extract."
  :reagents => "Add what makes the assay work, such as an enzyme or a dye."
  :controls => "Add what you compare against, such as a vehicle or a blank."
}

view LiquidRow(liquid: Liquid) {
  live is_chosen = palette.liquid?.id == liquid.id

  <div class="liquid" class.chosen={@is_chosen}>
    <button
      class="plain pick"
      aria-label="Paint with {liquid.name}"
      aria-pressed={@is_chosen}
      on.click={palette.choose(liquid)}
    >
      <Swatch liquid={liquid}/>
      <span><strong>{liquid.name}</strong><small class="muted">{summary(liquid)}</small></span>
    </button>
  </div>
}

fn summary(liquid: Liquid) -> Text {
  if liquid.role.layer == :controls { return liquid.role.label }
  stock = "{Concentration(liquid.stock).text_in(liquid.unit)} stock"
  if liquid.is_premixed { "{stock}, premixed" } else { stock }
}
