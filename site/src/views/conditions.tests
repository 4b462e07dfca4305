import test_tabs { css, open_tab }
import ../helpers { open_with, small_plate, well }
import ../rules/concentration { Concentration }

with test_tabs

test "changing one reagent in one row takes its wells out of their repeats" {
  tab = open_tab("/")
  expect tab.is_visible("23 conditions") and tab.is_visible("75 of 96 wells")
  expect tab.texts(css(".conditions td"))[..3]
    == ["Compound A 100 µM Kinase 2 nM, ATP 10 µM", "A1–C1", "3"]

  tab.click("Paint with Kinase")
  tab.type("Concentration in the well", "2.0001")
  tab.click("Row B")
  expect tab.is_visible("35 conditions") and tab.is_visible("75 of 96 wells")
  expect tab.texts(css(".conditions td"))[1..3] == ["A1, C1", "2"]
}

test "inspecting a well names its contents, marks its repeats and paints nothing" {
  tab = open_tab("/")
  tab.click("Inspect")
  tab.tap(well("E12"))
  expect tab.texts(css(".doses > span"))
    == ["Staurosporine 5 µM", "Kinase 2 nM", "ATP 10 µM", "Total DMSO 1%"]
  expect tab.is_visible("6 repeats: A12–F12") and tab.count(css(".well.repeat")) == 6
  tab.tap(well("G1"))
  expect tab.is_visible("This well is empty.") and tab.count(css(".well.repeat")) == 0
  expect tab.is_disabled("Undo")
}

test "a condition's row points out its wells" {
  tab = open_tab("/")
  tab.click("Compound A ≈11.1 µM Kinase 2 nM, ATP 10 µM")
  expect tab.is_visible("3 repeats: A3–C3")
}

test "a rounded concentration is marked here and on the bench sheet, and sorts by its figure" {
  set_time_limit(120s)
  var plate = small_plate()
  plate.paint(2, 1, Concentration(20, divided_by: 3))
  tab = open_with(plate)
  tab.click("Contents")
  expect tab.texts(css(".row-link")) == [
    "Drug 5 µM Lacks a control Dye 1×",
    "Drug ≈6.67 µM Lacks a control",
    "Drug 10 µM Lacks a control Dye 1×",
  ]
  tab.click("Print")
  expect tab.texts(css(".legend li"))[2] == "A3 Drug ≈6.67 µM Lacks a control"
  expect tab.texts(css("dialog h4")).has("Drug 13.3 µM")
}
