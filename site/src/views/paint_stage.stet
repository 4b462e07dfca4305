// The first stage, where the plate is laid out.
import ../state/tools
import ./conditions { Conditions }
import ./control_check { ControlCheck }
import ./inspector { Inspector }
import ./layers { Layers }
import ./plate { Plate }
import ./toolbar { Toolbar }
import ./volume_check { VolumeCheck }

pub view PaintStage() {
  <div class="stage">
    <Layers/>
    <div class="easel stack">
      <Toolbar/>
      <Plate/>
      <Inspector/>
      <p class="hint muted">{tools.tool.hint}</p>
    </div>
    <div class="margin stack"><VolumeCheck/><ControlCheck/><Conditions/></div>
  </div>
}
