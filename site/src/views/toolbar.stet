// The tools, and the settings of the one that's in hand.
import icons { Icon }
import ../rules/liquid { Liquid }
import ../rules/stroke { Direction }
import ../state/palette
import ../state/tools { Tool }
import ./layers
import ./swatch { Swatch }

pub view Toolbar() {
  <div class="panel">
    <div class="segmented" role="group" aria-label="Tool">
      for tool in Tool.all {
        <button
          data-tip={tool.label}
          data-tip-keys={tool.shortcut.upper_ascii()}
          aria-pressed={tool == tools.tool}
          on.click={tools.pick(tool)}
        >
          <Icon name={icon_of(tool)}/>{tool.label}
        </button>
      }
    </div>
    <div class="settings">
      if palette.liquid is some(liquid) {
        match tools.tool {
          :brush | :block => {
            <Strength liquid={liquid} word="at"/>
            if liquid.role != :blank { <span class="muted wide-only">"in the finished well"</span> }
          }
          :series => {
            <Strength liquid={liquid} word="from"/>
            <SeriesSettings/>
          }
          :eraser => <EraserSettings liquid={liquid}/>
          :inspect => <span class="muted">"This tool leaves the plate as it is."</span>
        }
      } else {
        <button class="primary" on.click={layers.add_to(:samples)}>"Add a sample to begin"</button>
      }
    </div>
  </div>
}

fn icon_of(tool: Tool) -> icons.Drawing {
  match tool {
    :brush => icons.paintbrush
    :block => icons.square_dashed
    :series => icons.trending_down
    :eraser => icons.eraser
    :inspect => icons.search
  }
}

view Strength(liquid: Liquid, word: Str) {
  <span><Swatch liquid={liquid}/><strong>{liquid.name}</strong></span>
  if liquid.role != :blank {
    <span>
      {word}
      <input
        aria-label="Concentration in the well"
        inputmode="decimal"
        aria-invalid={tools.amount is none}
        value={tools.typed_amount(liquid)}
        on.input={tools.set_amount(liquid.id, value)}
      />
      {liquid.unit.label}
    </span>
  }
}

view SeriesSettings() {
  <span>
    "÷"
    <input
      class="fold"
      aria-label="Fold at each step"
      inputmode="numeric"
      aria-invalid={tools.fold is none}
      value={tools.typed_fold}
      on.input={tools.set_fold(value)}
    />
  </span>
  <select aria-label="Direction" value={tools.direction} on.change={tools.set_direction(value)}>
    for direction in Direction.all {
      <option value={direction.name}>{direction.label}</option>
    }
  </select>
}

view EraserSettings(liquid: Liquid) {
  <label>
    <input
      type="radio"
      name="erases"
      checked={not tools.erases_one_liquid}
      on.change={tools.set_erases_one_liquid(false)}
    />
    "Every layer that shows"
  </label>
  <label>
    <input
      type="radio"
      name="erases"
      checked={tools.erases_one_liquid}
      on.change={tools.set_erases_one_liquid(true)}
    />
    "Only {liquid.name}"
  </label>
}
