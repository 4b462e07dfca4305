// The second stage, which says what to fetch and what to mix.
import ./bench_settings { BenchSettings }
import ./volume_check { VolumeCheck }

pub view PrepareStage() {
  <div class="stage">
    <BenchSettings/>
    <div class="stack"><VolumeCheck/></div>
  </div>
}
