import widgets/dialog
import widgets/tabs
import widgets/toasts
import widgets/tooltips
import ./state/commands
import ./state/document
import ./state/stage
import ./views/paint_stage { PaintStage }
import ./views/pipette_stage { PipetteStage }
import ./views/prepare_stage { PrepareStage }
import ./views/top_bar { TopBar }

view Page() {
  <div on.keydown={commands.press(event)}>
    <TopBar/>
    <main class="stack">
      if document.is_unreadable {
        <p class="alert warning">
          "The plate that was saved here couldn't be read, so this is an example."
        </p>
      }
      <tabs.Panel id="stages" class="stage-panel">
        match stage.current {
          :paint => <PaintStage/>
          :prepare => <PrepareStage/>
          :pipette => <PipetteStage/>
        }
      </tabs.Panel>
    </main>
    <dialog.ConfirmDialog/>
    <toasts.ToastList/>
    <tooltips.Tooltips/>
  </div>
}
