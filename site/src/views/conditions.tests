import test_tabs { css, open_tab }
import ../helpers { well }

with test_tabs

test "changing one reagent in one row takes its wells out of their repeats" {
  tab = open_tab("/")
  expect tab.is_visible("23 conditions") and tab.is_visible("75 of 96 wells")
  expect tab.texts(css(".conditions td"))[..3]
    == ["Compound A 100 µM Kinase 2 nM, ATP 10 µM", "A1–C1", "3"]

  tab.click("Paint with Kinase")
  tab.type("Concentration in the well", "2.0001")
  tab.click("Row B")
  expect tab.is_visible("35 conditions") and tab.is_visible("75 of 96 wells")
  expect tab.texts(css(".conditions td"))[1..3] == ["A1, C1", "2"]
}

test "inspecting a well names its contents, marks its repeats and paints nothing" {
  tab = open_tab("/")
  tab.click("Inspect")
  tab.tap(well("E12"))
  expect tab.texts(css(".doses > span")) == ["Staurosporine 5 µM", "Kinase 2 nM", "ATP 10 µM"]
  expect tab.is_visible("6 repeats: A12–F12") and tab.count(css(".well.repeat")) == 6
  tab.tap(well("G1"))
  expect tab.is_visible("This well is empty.") and tab.count(css(".well.repeat")) == 0
  expect tab.is_disabled("Undo")
}

test "a condition's row points out its wells" {
  tab = open_tab("/")
  tab.click("Compound A 11.1 µM Kinase 2 nM, ATP 10 µM")
  expect tab.is_visible("3 repeats: A3–C3")
}
