import widgets/toasts
import widgets/tooltips
import ./state/commands
import ./views/paint_stage { PaintStage }
import ./views/top_bar { TopBar }

view Page() {
  <div on.keydown={commands.press(event)}>
    <TopBar/>
    <main><PaintStage/></main>
    <toasts.ToastList/>
    <tooltips.Tooltips/>
  </div>
}
