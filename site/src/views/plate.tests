import test_tabs { css, open_tab }
import ../testing/page { contents, start_dragging, well }

with test_tabs

test "a quick stroke paints every well on its way, and is undone in one step" {
  tab = open_tab("/")
  tab.type("Concentration in the well", "7.5")
  start_dragging(tab, "G2", "G6")
  tab.pointer_up()
  expect ["G2", "G4", "G6"].all(it => contents(tab, it) == "Compound A 7.5 µM")
  expect contents(tab, "G1") == "empty" and contents(tab, "G7") == "empty"
  tab.press("ctrl+z")
  expect contents(tab, "G4") == "empty" and tab.is_disabled("Undo")
}

test "a series shows while it's dragged, and shrinks when the hand comes back" {
  tab = open_tab("/")
  tab.click("Series")
  tab.type("Fold at each step", "10")
  start_dragging(tab, "G1", "G5")
  expect contents(tab, "G5") == "Compound A 10 nM"
  tab.point_at(well("G3"), 20.0, 20.0)
  tab.pointer_up()
  expect contents(tab, "G3") == "Compound A 1 µM" and contents(tab, "G4") == "empty"
}

test "Escape calls off a stroke" {
  tab = open_tab("/")
  start_dragging(tab, "G1", "G5")
  tab.press("escape")
  tab.point_at(well("G6"), 20.0, 20.0)
  tab.pointer_up()
  expect contents(tab, "G1") == "empty" and tab.is_disabled("Undo")
}

test "a stroke that's let go beyond the plate ends at its edge" {
  tab = open_tab("/")
  start_dragging(tab, "G10", "G11")
  tab.point_at(well("G12"), 110.0, 20.0)
  tab.pointer_up()
  tab.point_at(well("H8"), 20.0, 20.0)
  expect contents(tab, "G12") == "Compound A 100 µM" and contents(tab, "H8") == "empty"
}

test "a second finger neither paints nor ends the first one's stroke" {
  tab = open_tab("/")
  tab.finger_down(well("G1"), 20.0, 20.0)
  tab.finger_down(well("H9"), 20.0, 20.0, finger: 2)
  tab.finger_up(finger: 2)
  tab.finger_move(well("G3"), 20.0, 20.0)
  tab.finger_up()
  expect contents(tab, "G3") == "Compound A 100 µM" and contents(tab, "H9") == "empty"
}

test "the keys paint a block from corner to corner, unless the focus leaves first" {
  tab = open_tab("/")
  tab.click("Paint with Compound B")
  tab.focus(css(".wells"))
  for pressed in ["r", "enter", "right", "down", "enter", "down", "enter"] { tab.press(pressed) }
  expect ["A1", "B2", "C2"].all(it => contents(tab, it).starts_with("Compound B 50 µM"))
  tab.focus("Plate name")
  expect contents(tab, "B2").starts_with("Compound B")
    and contents(tab, "C2").starts_with("Compound A")
}

test "the eraser spares a hidden layer, or takes just one liquid" {
  tab = open_tab("/")
  tab.click("Eraser")
  tab.click("Hide samples")
  tab.click("Row A")
  expect contents(tab, "A1") == "Compound A 100 µM" and contents(tab, "A12") == "empty"
  tab.click("Only Compound A")
  tab.click("Paint with ATP")
  tab.click("Column 2")
  expect contents(tab, "H2") == "Compound A 100 µM, Kinase 2 nM"
}

test "nothing is painted while a setting isn't a number that can be used" {
  tab = open_tab("/")
  tab.type("Concentration in the well", "1,500")
  tab.click("Whole plate")
  expect tab.is_visible("Enter a concentration from 0.0001 to a billion.")
  tab.type("Concentration in the well", "1")
  tab.click("Series")
  tab.type("Fold at each step", "1")
  tab.click("Row G")
  expect tab.is_visible("Enter a whole fold from 2 to 20.") and tab.is_disabled("Undo")
}

test "picking a liquid to paint with puts down a tool that wouldn't use it" {
  tab = open_tab("/")
  tab.click("Eraser")
  tab.click("Paint with Compound B")
  tab.click("Row A")
  expect contents(tab, "A1") == "Compound B 50 µM, Kinase 2 nM, ATP 10 µM"
}

test "a stroke is dropped if the plate leaves the screen under the finger" {
  tab = open_tab("/")
  tab.finger_down(well("G1"), 20.0, 20.0)
  tab.click("Prepare")
  tab.finger_up()
  tab.click("Paint")
  tab.tap(well("G5"))
  expect contents(tab, "G1") == "empty" and contents(tab, "G5") == "Compound A 100 µM"
}

test "a series over several rows can run down the columns" {
  tab = open_tab("/")
  tab.click("Series")
  tab.type("Direction", "Along columns")
  tab.click("Whole plate")
  expect tab.texts(well("A5", "text")) == ["100"] and tab.texts(well("C5", "text")) == ["25"]
}
