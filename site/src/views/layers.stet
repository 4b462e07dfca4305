// The list of liquids, layer by layer.
import icons { Icon }
import extra/sortable { Sortable }
import ../rules/liquid { Layer, Liquid, LiquidId }
import ../rules/liquid_draft { fresh_liquid }
import ../rules/wording { stock_strength }
import ../state/document
import ../state/palette
import ../state/tools
import ./liquid_dialog { LiquidDialog }
import ./swatch { Swatch }

var editing: Liquid? = none

pub fn add_to(layer: Layer) { @editing = fresh_liquid(document.experiment, layer) }

pub view Layers() {
  <aside class="panel" aria-label="Layers">
    for layer in Layer.all { <LayerSection layer={layer}/> }
  </aside>
  if @editing is some(liquid) {
    <LiquidDialog key={liquid.id} liquid={liquid} on.close={@editing = none}/>
  }
}

view LayerSection(layer: Layer) {
  live liquids = document.experiment.liquids_in(layer)
  live is_shown = palette.shown_layers.has(layer)

  <section class.concealed={not @is_shown}>
    <header>
      <h2>{layer.title}</h2>
      toggling = if @is_shown { "Hide {layer.name}" } else { "Show {layer.name}" }
      <button
        class="ghost icon small"
        aria-label={toggling}
        data-tip={toggling}
        on.click={palette.toggle(layer)}
      >
        <Icon name={if @is_shown { icons.eye } else { icons.eye_off }}/>
      </button>
      adding = "Add to the {layer.name}"
      <button
        class="ghost icon small"
        aria-label={adding}
        data-tip={adding}
        on.click={add_to(layer)}
      >
        <Icon name={icons.plus}/>
      </button>
    </header>
    if @liquids.is_empty() {
      <p class="muted">{purpose(layer)}</p>
    } else if layer == :reagents and @liquids.size > 1 {
      <Sortable
        items={@liquids}
        id={it => it.id}
        name={it => it.name}
        label="Reagents, in pipetting order"
        by_handle_only
        on.move={move_reagent(value)}
      >
        view row(liquid) { <LiquidRow liquid={liquid}/> }
      </Sortable>
      <p class="muted"><small>"They're pipetted in this order."</small></p>
    } else {
      for liquid in @liquids { <LiquidRow liquid={liquid}/> }
    }
  </section>
}

fn move_reagent(move: sortable.Move<LiquidId>) {
  var ids = document.experiment.liquids_in(:reagents).map(it => it.id)
  move.apply(edit ids, id => id)
  document.change(it => it.reorder(ids))
}

table purpose(layer: Layer) -> Str {
  :samples  => "Add what you're testing, such as a compound or an extract."
  :reagents => "Add what makes the assay work, such as an enzyme or a dye."
  :controls => "Add what you compare against, such as a vehicle or a blank."
}

view LiquidRow(liquid: Liquid) {
  live is_chosen = palette.liquid?.id == liquid.id

  <div class="liquid" class.chosen={@is_chosen}>
    <button
      class="plain pick"
      aria-label="Paint with {liquid.name}"
      aria-pressed={@is_chosen}
      on.click={tools.take_up(liquid)}
    >
      <Swatch liquid={liquid}/>
      <span><strong>{liquid.name}</strong><small class="muted">{summary(liquid)}</small></span>
    </button>
    <button
      class="ghost icon small"
      aria-label="Edit {liquid.name}"
      data-tip="Edit"
      on.click={@editing = liquid}
    >
      <Icon name={icons.pencil}/>
    </button>
  </div>
}

fn summary(liquid: Liquid) -> Text {
  if liquid.role.layer == :controls { return liquid.role.label }
  stock = "{stock_strength(liquid)} stock"
  if liquid.is_premixed { "{stock}, premixed" } else { stock }
}
