// The form that adds a liquid, or changes one.
import widgets/dialog
import ../rules/concentration { Unit }
import ../rules/entry {
  amount_problem, decimal_percent_problem, supply_problem, well_volume_problem,
}
import ../rules/liquid { Color, Liquid }
import ../rules/liquid_draft { LiquidDraft, edit_warning }
import ../rules/names { name_problem }
import ../state/document
import ../state/liquids
import ./field { NumberField }

pub view LiquidDialog(liquid: Liquid, on.close) {
  var draft = LiquidDraft(liquid)
  var has_tried = false
  live is_new = document.experiment.find(liquid.id) is none

  // Another tab may have edited this liquid, or given its id to a different one.
  live is_outdated = not @is_new and document.experiment.find(liquid.id) != liquid
  live title = if @is_new { "Add to the {liquid.role.layer.name}" } else { "Edit {liquid.name}" }
  live naming_problem = name_problem(document.experiment, @draft.liquid)

  fn save() {
    @has_tried = true
    if @naming_problem is none and @draft.finished() is some(finished) {
      liquids.save(finished)
      on.close()
    }
  }

  fn delete() {
    liquids.delete(liquid)
    on.close()
  }

  <dialog.AlertDialog aria-label={@title} on.close={on.close()}>
    <form on.submit={save()}>
      <h2>{@title}</h2>
      <label>
        "Name"
        <input aria-label="Name" autofocus maxlength="40" value={edit @draft.liquid.name}/>
        if @has_tried and @naming_problem is some(problem) {
          <small class="danger" role="alert">{problem}</small>
        }
      </label>
      <ColorChoice color={edit @draft.liquid.color}/>
      if liquid.role.layer == :controls { <ControlKindChoice liquid={edit @draft.liquid}/> }
      if @draft.liquid.role != :blank { <Quantities draft={edit @draft}/> }
      if not @is_new and edit_warning(liquid, @draft.liquid) is some(warning) {
        <p class="alert warning">{warning}</p>
      }
      if liquid.role == :reagent {
        <label>
          <input type="checkbox" checked={edit @draft.liquid.is_premixed}/>
          "Premix it in a master mix"
        </label>
      }
      if @is_outdated {
        <p class="alert warning" role="alert">
          "Another tab has changed this liquid. Cancel, and open it again to see it as it is now."
        </p>
      }
      <footer>
        if not @is_new {
          <button
            type="button"
            class="ghost danger delete"
            disabled={@is_outdated}
            on.click={delete()}
          >
            "Delete"
          </button>
        }
        <button type="button" on.click={on.close()}>"Cancel"</button>
        <button class="primary" disabled={@is_outdated}>"Save"</button>
      </footer>
    </form>
  </dialog.AlertDialog>
}

view ColorChoice(edit color: Color) {
  <div class="colors" role="radiogroup" aria-label="Color">
    for choice in Color.all {
      <input
        type="radio"
        name="color"
        aria-label={choice.name}
        style.color={choice.css}
        checked={choice == @color}
        on.change={@color = choice}
      />
    }
  </div>
}

view ControlKindChoice(edit liquid: Liquid) {
  <label>
    "Kind of control"
    <select value={edit @liquid.role}>
      <option value="negative">"Negative, such as the sample's solvent"</option>
      <option value="positive">"Positive, which is known to work"</option>
      <option value="blank">"Blank, a negative one that adds nothing"</option>
    </select>
  </label>
}

view Quantities(edit draft: LiquidDraft) {
  <div class="quantities">
    <NumberField
      label="Stock concentration"
      unit={@draft.liquid.unit.label}
      typed={edit @draft.stock}
      problem={amount_problem(@draft.stock)}
    />
    <label>
      "Unit"
      <select value={edit @draft.liquid.unit}>
        for unit in Unit.all { <option value={unit.name}>{unit.label}</option> }
      </select>
    </label>
    <NumberField
      label="Stock on hand"
      unit="µL"
      typed={edit @draft.on_hand}
      problem={supply_problem(@draft.on_hand)}
      hint="No plan draws more than this."
    />
    <NumberField
      label="Volume in each well"
      unit="µL"
      typed={edit @draft.per_well}
      problem={well_volume_problem(@draft.per_well)}
      hint="The stock is diluted to suit."
    />
    <NumberField
      label="Solvent in the stock"
      unit="%"
      typed={edit @draft.solvent}
      problem={decimal_percent_problem(@draft.solvent)}
      hint="It's 100 if it comes in neat {document.experiment.settings.solvent}."
    />
  </div>
}
