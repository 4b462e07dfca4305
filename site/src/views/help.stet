import widgets/dialog
import widgets/shortcuts
import ../state/commands

pub view Help(on.close) {
  <dialog.Dialog aria-label="How it works" on.close={on.close()}>
    <div class="stack">
      <header class="row">
        <h2>"How it works"</h2>
        <button class="end" on.click={on.close()}>"Close"</button>
      </header>
      <p>
        <b>"Paint"</b>
        " what each well should hold at the end. Its sample is a disc, its reagents share the rim,"
        " and its control is a square. Fainter means weaker. The number is the concentration of the"
        " reagent or the control that's picked, or else of the sample."
      </p>
      <p>
        <b>"Prepare"</b>
        " works backward to the tubes to mix, and "
        <b>"Pipette"</b>
        " leads you through the steps. Your plate stays in this browser."
      </p>
      <p>
        "On the plate, the arrow keys move and Enter paints. A block or a series takes Enter at each end."
      </p>
      <shortcuts.Sheet commands={commands.all}/>
    </div>
  </dialog.Dialog>
}
