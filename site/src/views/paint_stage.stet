// The first stage, where the plate is laid out.
import ./layers { Layers }
import ./plate { Plate }

pub view PaintStage() {
  <div class="stage">
    <Layers/>
    <div class="easel stack"><Plate/></div>
  </div>
}
