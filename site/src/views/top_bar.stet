import icons { Icon }
import widgets/tabs
import ../state/document
import ../state/stage { Stage }
import ./bench_sheet { BenchSheet }
import ./file_buttons { FileButtons }
import ./help { Help }

pub view TopBar() {
  <header>
    <div class="naming">
      <h1><img src="/icon.svg" alt="Sample Plate Layout"/></h1>
      <input
        aria-label="Plate name"
        placeholder="Name this plate"
        value={document.experiment.title}
        on.change={document.change(it => it.title = value.trim())}
      />
    </div>
    <tabs.Tabs
      id="stages"
      class="stages"
      aria-label="Stages"
      items={Stage.all}
      selected={stage.current}
      on.select={stage.go_to(value)}
    >
      view label(item) {
        <span class="ordinal" aria-hidden="true" data-number={Int(item) + 1}></span> {item.label}
      }
    </tabs.Tabs>
    <div class="commands">
      <button
        class="ghost icon"
        aria-label="Undo"
        data-tip="Undo"
        disabled={not document.can_undo}
        on.click={document.undo_change()}
      >
        <Icon name={icons.undo_2}/>
      </button>
      <button
        class="ghost icon"
        aria-label="Redo"
        data-tip="Redo"
        disabled={not document.can_redo}
        on.click={document.redo_change()}
      >
        <Icon name={icons.redo_2}/>
      </button>
      <FileButtons/>
      <PrintButton/>
      <HelpButton/>
    </div>
  </header>
}

view PrintButton() {
  var is_open = false

  <button class="ghost" aria-label="Print" on.click={@is_open = true}>
    <Icon name={icons.printer}/>
    <span class="wide-only">"Print"</span>
  </button>
  if @is_open { <BenchSheet on.close={@is_open = false}/> }
}

view HelpButton() {
  var is_open = false

  <button class="ghost icon" aria-label="Help" data-tip="Help" on.click={@is_open = true}>
    <Icon name={icons.circle_question_mark}/>
  </button>
  if @is_open { <Help on.close={@is_open = false}/> }
}
