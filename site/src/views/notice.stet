import icons { Icon }

pub type Tone = warning | danger

pub view Notice(tone: Tone, title: Str, children: view()) {
  <div class="notice is-{tone.name}">
    <Icon name={if tone == :danger { icons.octagon_x } else { icons.triangle_alert }}/>
    <div><strong>{title}</strong> children()</div>
  </div>
}
