import json
import test_tabs { BrowserTab, css, open_tab }
import ../rules/examples { Example }
import ../rules/experiment { Settings }
import ../rules/liquid { Liquid }
import ../testing/page { contents, enter, open_with, tick }
import ../testing/painting { paint_all }
import ../testing/plates { plate_with_twins, small_plate }

with test_tabs

fn open_file(tab: BrowserTab, body: [u8]) {
  tab.add_file("plate.json", "application/json", body)
  tab.type(css("input[type=file]"), "plate.json")
}

test "an exported plate opens again, and her work isn't replaced without asking" {
  tab = open_with(small_plate())
  tab.click("Export")
  tab.click("Plate file, to open here again")
  for answer in ["Cancel", "Replace"] {
    expect contents(tab, "A1") == "Drug 10 µM, Dye 1×"
    tab.click("New")
    tab.click("Empty plate")
    tab.click(answer)
  }

  expect contents(tab, "A1") == "empty" and tab.downloads()[0].name == "Small.plate.json"
  open_file(tab, tab.downloads()[0].body)
  expect contents(tab, "B2") == "Drug 5 µM, Dye 1×"
}

test "a file that isn't a plate changes nothing" {
  tab = open_tab("/")
  open_file(tab, `{"title":"Short","settings":{},"liquids":[],"wells":[]}`)
  expect tab.is_visible("That isn't a plate file from this page, or it's damaged.")
  expect tab.is_disabled("Undo")
}

test "the plate map has each painted well, its condition and its concentrations" {
  tab = open_with(small_plate())
  tab.click("Export")
  tab.click("Plate map, for a spreadsheet")
  expect tab.downloads()[0].body.starts_with("\u{feff}")
  expect tab.downloads()[0].body.utf8_lossy().lines()
    == ["Well,Condition,Drug (µM),Dye (×)", "A1,1,10,1", "A2,2,5,1", "B1,1,10,1", "B2,2,5,1"]
}

test "another plate starts with a clean brush and no ticks" {
  tab = open_tab("/")
  tab.type("Concentration in the well", "7")
  tab.click("Pipette")
  tab.click("Done")
  tab.click("New")
  tab.click("Example: Antibiotic checkerboard")
  expect tab.value("Concentration in the well") == "128" and tab.is_visible("96 conditions")
  tab.click("Pipette")
  expect tab.is_disabled("Start over")
}

test "a saved plate that can't be read is owned up to" {
  tab = open_tab("/")
  tab.store(:local, "experiment", "damaged")
  tab.reload()
  expect tab.is_visible("The plate that was saved here couldn't be read, so this is an example.")
}

fn place(tab: BrowserTab) -> Text {
  tab.click("Pipette")
  tab.texts(css(".instruction .muted, .alert")).join(" | ")
}

test "Undo brings back a replaced plate with her place in its steps" {
  tab = open_with(small_plate())
  tick(tab, 7)
  for label in ["New", "Empty plate", "Replace", "Undo"] { tab.click(label) }
  expect place(tab) == "Step 8 of 10"
}

test "each plate keeps its own place through Undo and Redo, even if the two are alike" {
  set_time_limit(120s)
  tab = open_with(small_plate())
  tick(tab, 3)
  open_file(tab, json.encode(each(small_plate(), Example.standard_curve.experiment())))
  tab.click("Replace")
  tick(tab, 1)
  tab.click("Undo")
  expect place(tab) == "Step 4 of 10"

  tick(tab, 2)
  tab.click("Redo")
  expect place(tab).starts_with("Step 2 of") and tab.count(css(".alert")) == 0
  tab.click("Undo")
  tab.reload()
  expect place(tab) == "Step 6 of 10"
}

test "undoing an edit doesn't take back what's been pipetted since" {
  tab = open_with(small_plate())
  enter(tab, "Plate name", "Monday")
  tick(tab, 3)
  tab.click("Undo")
  expect place(tab) == "Step 4 of 10"
}

test "her bench's settings aren't replaced without asking, though she has no liquids yet" {
  tab = open_with(Experiment("", Settings { pipette_minimum: 5 }))
  for label in ["New", "Empty plate"] { tab.click(label) }
  expect tab.is_visible("Replace this plate?")
}

test "replacing a plate asks first just when she has changed something in it" {
  set_time_limit(120s)
  fresh = each(Experiment(""), Example.standard_curve.experiment())
  var named = copy fresh, set_up = copy fresh, stocked = copy fresh
  named.title = "Monday"
  set_up.settings.waste += 1
  _ = stocked.add(small_plate().liquids[0])

  tab = open_tab("/")
  for plate in [named, set_up, stocked, fresh] {
    tab.store(:local, "experiment", json.encode(plate))
    for label in ["New", "Empty plate"] { tab.click(label) }
    expect tab.is_visible("Replace this plate?") == (plate != fresh)
    tab.press("escape")
  }
}

test "a blank's wells are repeats, though a file gives them different strengths" {
  var plate = Experiment("Edited")
  water = plate.add(Liquid { name: "Water", role: :negative })
  paint_all(edit plate, "A1", water, 2)
  paint_all(edit plate, "A2", water, 3)
  tab = open_tab("/")
  open_file(tab, json.encode(plate).replace(`"negative"`, `"blank"`))
  expect tab.is_visible("2 repeats: A1–A2")
}

test "a file in which two liquids share a name is refused, and changes nothing" {
  tab = open_with(small_plate())
  enter(tab, "Plate name", "Monday")
  tick(tab, 7)
  open_file(tab, json.encode(plate_with_twins()))
  expect tab.is_visible("Two liquids in that file are named “Drug”. Rename one, and open it again.")
  expect not tab.is_visible("Replace this plate?")
  expect tab.value("Plate name") == "Monday" and place(tab) == "Step 8 of 10"
  tab.click("Undo")
  expect tab.value("Plate name") == "Small" and tab.is_disabled("Undo")
}

test "a stock's solvent is exported, and neither the form nor Open takes over 100%" {
  set_time_limit(120s)
  tab = open_with(small_plate())
  tab.click("Edit Drug")
  expect tab.value("Solvent in the stock") == "0"
  enter(tab, "Solvent in the stock", "100.01")
  expect tab.is_visible("Enter 0 to 100, with up to two decimals.")
  enter(tab, "Solvent in the stock", "99.99")
  for label in ["Export", "Plate file, to open here again", "Undo"] { tab.click(label) }
  exported = tab.downloads()[0].body.utf8_lossy()

  open_file(tab, exported.replace("99.99", each("100.01", "99.999", "-1")))
  expect tab.is_visible("That isn't a plate file from this page, or it's damaged.")
  expect tab.is_disabled("Undo")
  open_file(tab, exported)
  for label in ["Replace", "Edit Drug"] { tab.click(label) }
  expect tab.value("Solvent in the stock") == "99.99"
}

test "the switch for the edge wells is exported with the plate" {
  set_time_limit(120s)
  (tab, label) = (open_with(small_plate()), "Fill the empty edge wells")
  for it in ["Prepare", label, "Export", "Plate file, to open here again"] { tab.click(it) }
  for it in ["New", "Empty plate", "Replace", "Prepare"] { tab.click(it) }
  expect not tab.is_checked(label)
  open_file(tab, tab.downloads()[0].body)
  tab.click("Prepare")
  expect tab.is_checked(label) and place(tab) == "Step 1 of 11"
}
