import widgets/tooltips
import ./views/paint_stage { PaintStage }

view Page() {
  <div>
    <main><PaintStage/></main>
    <tooltips.Tooltips/>
  </div>
}
