import test_tabs { BrowserTab, css }
import ./rules/grid { at }

// A well, or a part of its drawing.
pub fn well(name: Str, part: Str = "") -> Text { css("#well-{at(name)} {part}") }

pub fn contents(tab: BrowserTab, name: Str) -> Text {
  label = tab.attribute(well(name), "aria-label") else ""
  label.strip_prefix("{name}: ") else panic("the well has another's name")
}

pub fn enter(tab: BrowserTab, field: Str, typed: Str) {
  tab.type(field, typed)
  tab.press("enter")
}
