// The order of a master mix's reagents, on each screen that shows it.
import test_tabs { css }
import ../rules/examples { Example }
import ../testing/page { enter, instruction, open_with, tick }

with test_tabs

test "a master mix follows a reagent that's dragged, which unticks its steps from there on" {
  set_time_limit(120s)
  tab = open_with(Example.standard_curve.experiment())
  tab.resize(1400, 4000)
  tick(tab, 40)
  expect instruction(tab).starts_with("Step 41 of 52")
  tab.click("Paint")
  tab.focus(css("aside li:last-child button:not(.liquid button)"))
  for pressed in ["space", "up", "space"] { tab.press(pressed) }

  tab.click("Prepare")
  expect tab.texts(css("[data-tube='17'] :is(h4, li)")) == [
    "Primers 0.533 µM + SYBR mix 1.33×",
    "225.8 µL Water",
    "43 µL Primers stock",
    "537.5 µL SYBR mix stock",
  ]

  expected: List<Text> = [
    "225.8 µL of Water into T17",
    "43 µL of Primers stock into T17, and mix",
    "537.5 µL of SYBR mix stock into T17, and mix",
  ]
  tab.click("Print")
  expect tab.texts(css("dialog .step-words"))[32..35] == expected
  for label in ["Close", "Pipette"] { tab.click(label) }
  expect tab.texts(css(".step-words"))[32..35] == expected
  expect instruction(tab).starts_with("Step 34 of 52")
    and tab.has_text(css(".alert"), "unticks 7 steps")
  tab.click("Undo")
  expect instruction(tab).starts_with("Step 41 of 52") and tab.count(css(".alert")) == 0
}

test "an enzyme that's listed last goes in last, though it has a deleted liquid's id" {
  set_time_limit(120s)
  tab = open_with(Example.standard_curve.experiment())
  for label in ["Edit Kidney cDNA", "Delete", "Edit Primers"] { tab.click(label) }
  enter(tab, "Volume in each well", "4")
  for label in ["Add to the reagents", "Premix it in a master mix"] { tab.click(label) }
  tab.type("Name", "Taq")
  tab.type("Stock concentration", "20")
  enter(tab, "Volume in each well", "1")
  tab.type("Concentration in the well", "1")
  tab.click("Whole plate")
  expect tab.texts(css("aside li strong")) == ["SYBR mix", "Primers", "Taq"]
  tab.click("Print")
  expect tab.texts(css(".step-words"))[24..28] == [
    "172 µL of Water into T13",
    "537.5 µL of SYBR mix stock into T13, and mix",
    "43 µL of Primers stock into T13, and mix",
    "53.75 µL of Taq stock into T13, and mix",
  ]
}
