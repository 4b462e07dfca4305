import json
import test_tabs { BrowserTab, css, open_tab }
import ./rules/experiment { Experiment, paint_all }
import ./rules/grid { at, wells }
import ./rules/liquid { Liquid }

// A well, or a part of its drawing.
pub fn well(name: Str, part: Str = "") -> Text { css("#well-{at(name)} {part}") }

pub fn contents(tab: BrowserTab, name: Str) -> Text {
  label = tab.attribute(well(name), "aria-label") else ""
  label.strip_prefix("{name}: ") else panic("the well has another's name")
}

// What the line under the plate says of the solvent, as she points at each of these wells.
pub fn levels_shown(tab: BrowserTab, names: Str) -> List<Text> {
  var shown = List<Text>()
  for position in wells(names) {
    tab.hover(css("#well-{position}"))
    shown += tab.texts(css(".inspector .level"))
  }

  shown
}

pub fn enter(tab: BrowserTab, field: Str, typed: Str) {
  tab.type(field, typed)
  tab.press("enter")
}

pub fn open_with(plate: Experiment) -> BrowserTab {
  tab = open_tab("/")
  tab.store(:local, "experiment", json.encode(plate))
  tab
}

// Four wells, which each get 50 µL of a drug, 10 µL of an undiluted dye and 40 µL of buffer.
pub fn small_plate() -> Experiment {
  var plate = Experiment("Small")
  drug = plate.add(Liquid { name: "Drug", role: :sample, stock: 10_000, per_well: 50 })
  dye = plate.add(Liquid {
    name: "Dye",
    role: :reagent,
    color: :green,
    unit: :times,
    stock: 10,
    per_well: 10,
  })

  paint_all(edit plate, "A1–B1", drug, 10)
  paint_all(edit plate, "A2–B2", drug, 5)
  paint_all(edit plate, "A1–B2", dye, 1)
  plate
}
