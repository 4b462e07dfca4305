import icons { Icon }
import ../state/document

pub view TopBar() {
  <header>
    <div class="naming">
      <h1><img src="/icon.svg" alt="Sample Plate Layout"/></h1>
      <input
        aria-label="Plate name"
        placeholder="Name this plate"
        value={document.experiment.title}
        on.change={document.change(it => it.title = value.trim())}
      />
    </div>
    <div class="commands">
      <button
        class="ghost icon"
        aria-label="Undo"
        data-tip="Undo"
        disabled={not document.can_undo}
        on.click={document.undo_change()}
      >
        <Icon name={icons.undo_2}/>
      </button>
      <button
        class="ghost icon"
        aria-label="Redo"
        data-tip="Redo"
        disabled={not document.can_redo}
        on.click={document.redo_change()}
      >
        <Icon name={icons.redo_2}/>
      </button>
    </div>
  </header>
}
