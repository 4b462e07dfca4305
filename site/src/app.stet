import widgets/tooltips
import ./views/paint_stage { PaintStage }
import ./views/top_bar { TopBar }

view Page() {
  <div>
    <TopBar/>
    <main><PaintStage/></main>
    <tooltips.Tooltips/>
  </div>
}
