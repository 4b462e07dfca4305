import json
import test_tabs { BrowserTab, css, open_tab }
import ./rules/experiment { Experiment }
import ./rules/grid { at }
import ./testing/painting { paint_all, wells }

// A well, or a part of its drawing.
pub fn well(name: Str, part: Str = "") -> Text { css("#well-{at(name)} {part}") }

pub fn contents(tab: BrowserTab, name: Str) -> Text {
  label = tab.attribute(well(name), "aria-label") else ""
  label.strip_prefix("{name}: ") else panic("the well has another's name")
}

// What the line under the plate says of the solvent, as she points at each of these wells.
pub fn levels_shown(tab: BrowserTab, names: Str) -> List<Text> {
  var shown = List<Text>()
  for position in wells(names) {
    tab.hover(css("#well-{position}"))
    shown += tab.texts(css(".inspector .level"))
  }

  shown
}

pub fn enter(tab: BrowserTab, field: Str, typed: Str) {
  tab.type(field, typed)
  tab.press("enter")
}

pub fn open_with(plate: Experiment) -> BrowserTab {
  tab = open_tab("/")
  tab.store(:local, "experiment", json.encode(plate))
  tab
}
