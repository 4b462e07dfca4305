// The volumes and limits that the recipes are worked out from.
import unicode
import ../rules/entry {
  decimal_percent_problem, entry_text, read_decimal_percent, read_supply, read_well_volume,
  read_whole_percent, supply_problem, well_volume_problem, whole_percent_problem,
}
import ../rules/liquid { WellVolume }
import ../state/document
import ./field { NumberField }

// A field has room for this many of even the widest letter.
const letters_that_fit = 12

pub view BenchSettings() {
  live settings = document.experiment.settings

  <aside class="panel" aria-label="Your bench">
    <h2>"Your bench"</h2>
    <VolumeSetting
      label="Final volume in a well"
      volume={@settings.final_volume}
      on.set={document.change(it => it.settings.final_volume = value)}
    />
    <VolumeSetting
      label="Most that a well holds"
      volume={@settings.well_capacity}
      on.set={document.change(it => it.settings.well_capacity = value)}
    />
    <VolumeSetting
      label="Least that you can pipette"
      volume={@settings.pipette_minimum}
      on.set={document.change(it => it.settings.pipette_minimum = value)}
    />
    <Setting
      label="Allowance for waste"
      unit="%"
      saved="{@settings.waste}"
      problem_with={whole_percent_problem}
      on.enter={set_waste(value)}
    />
    <NameSetting label="Diluent" name={@settings.diluent} on.enter={name_diluent(value)}/>
    <Setting
      label="Diluent on hand"
      unit="µL"
      saved={entry_text(@settings.diluent_on_hand)}
      problem_with={supply_problem}
      on.enter={set_diluent_on_hand(value)}
    />
    <label>
      <input
        type="checkbox"
        role="switch"
        checked={@settings.fills_edges}
        on.change={document.change(it => it.settings.fills_edges = checked)}
      />
      "Fill the empty edge wells"
    </label>
    <SolventSettings/>
  </aside>
}

view SolventSettings() {
  live settings = document.experiment.settings

  <NameSetting label="Solvent" name={@settings.solvent} on.enter={name_solvent(value)}/>
  <Setting
    label="Solvent on hand"
    unit="µL"
    saved={entry_text(@settings.solvent_on_hand)}
    problem_with={supply_problem}
    on.enter={set_solvent_on_hand(value)}
  />
  <Setting
    label="Limit of solvent in a well"
    unit="%"
    saved={entry_text(@settings.solvent_limit)}
    problem_with={decimal_percent_problem}
    on.enter={set_solvent_limit(value)}
  />
  <label>
    <input
      type="checkbox"
      role="switch"
      checked={@settings.evens_solvent}
      on.change={document.change(it => it.settings.evens_solvent = checked)}
    />
    "Even out the solvent"
  </label>
}

fn set_waste(typed: Str) {
  waste = read_whole_percent(typed) else return
  document.change(it => it.settings.waste = waste)
}

fn name_diluent(typed: Str) {
  name = unicode.trim(typed)
  if not name.is_empty() { document.change(it => it.settings.diluent = name) }
}

fn set_diluent_on_hand(typed: Str) {
  volume = read_supply(typed) else return
  document.change(it => it.settings.diluent_on_hand = volume)
}

fn name_solvent(typed: Str) {
  name = unicode.trim(typed)
  if not name.is_empty() { document.change(it => it.settings.solvent = name) }
}

fn set_solvent_on_hand(typed: Str) {
  volume = read_supply(typed) else return
  document.change(it => it.settings.solvent_on_hand = volume)
}

fn set_solvent_limit(typed: Str) {
  limit = read_decimal_percent(typed) else return
  document.change(it => it.settings.solvent_limit = limit)
}

// A field can't wrap, so a name that it may be too narrow for is written out below it.
view NameSetting(label: Str, name: Text, on.enter: Text) {
  <label>
    {label}
    <input aria-label={label} maxlength="40" value={name} on.change={on.enter(value)}/>
    if name.char_count() > letters_that_fit { <small>{name}</small> }
  </label>
}

view VolumeSetting(label: Str, volume: WellVolume, on.set: WellVolume) {
  <Setting
    label={label}
    unit="µL"
    saved={entry_text(volume)}
    problem_with={well_volume_problem}
    on.enter={if read_well_volume(value) is some(entered) { on.set(entered) }}
  />
}

// An entry that can't be used stays in its field, beside the value that's still in force.
view Setting(
  label: Str,
  unit: Str,
  saved: Text,
  problem_with: fn(Str) -> Literal?,
  on.enter: Text,
) {
  var typed = ""
  live problem = problem_with(@typed).map(it => "{it} It's still {saved}.")

  task follow_saved {
    restart on saved

    @typed = saved
  }

  <NumberField
    label={label}
    unit={unit}
    typed={edit @typed}
    problem={@problem}
    on.change={on.enter(@typed)}
  />
}
