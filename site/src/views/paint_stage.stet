// The first stage, where the plate is laid out.
import ./layers { Layers }
import ./plate { Plate }
import ./toolbar { Toolbar }

pub view PaintStage() {
  <div class="stage">
    <Layers/>
    <div class="easel stack"><Toolbar/><Plate/></div>
  </div>
}
