// Drives the page, and reads back what it shows.
import json
import test_tabs { BrowserTab, css, open_tab }
import ../rules/experiment { Experiment }
import ../rules/grid { at }
import ./painting { wells }

pub fn open_with(plate: Experiment) -> BrowserTab {
  tab = open_tab("/")
  tab.store(:local, "experiment", json.encode(plate))
  tab
}

// A well, or a part of its drawing.
pub fn well(name: Str, part: Str = "") -> Text { css("#well-{at(name)} {part}") }

pub fn contents(tab: BrowserTab, name: Str) -> Text {
  label = tab.attribute(well(name), "aria-label") else ""
  label.strip_prefix("{name}: ") else panic("the well has another's name")
}

// What the line under the plate says of the solvent, as she points at each of these wells.
pub fn levels_shown(tab: BrowserTab, names: Str) -> List<Text> {
  var shown = List<Text>()
  for position in wells(names) {
    tab.hover(css("#well-{position}"))
    shown += tab.texts(css(".inspector .level"))
  }

  shown
}

pub fn enter(tab: BrowserTab, field: Str, typed: Str) {
  tab.type(field, typed)
  tab.press("enter")
}

// Saves one field of a liquid's form, and comes back to the stage that she was at.
pub fn edit_liquid(tab: BrowserTab, name: Str, field: Str, typed: Str) {
  stage = tab.texts(css("[role=tab][aria-selected=true]"))[0]
  for label in ["Paint", "Edit {name}"] { tab.click(label) }
  tab.type(field, typed)
  for label in ["Save", stage] { tab.click(label) }
}

// Goes to Pipette, and ticks this many more steps.
pub fn tick(tab: BrowserTab, count: Int) {
  tab.click("Pipette")
  for _ in 0..count { tab.click("Done") }
}

// The step that she's at, under Pipette.
pub fn instruction(tab: BrowserTab) -> Text { tab.texts(css(".instruction p")).join(" | ") }

pub fn start_dragging(tab: BrowserTab, from: Str, to: Str) {
  tab.point_at(well(from), 20.0, 20.0)
  tab.pointer_down()
  tab.point_at(well(to), 20.0, 20.0)
}

// A tube's recipe, under Prepare.
pub fn card(tab: BrowserTab, number: Int) -> Text {
  tab.texts(css("[data-tube='{number}'] :is(h4, li, small, .primary)")).join(" | ")
}
