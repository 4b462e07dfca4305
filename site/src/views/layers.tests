import json
import test_tabs { css, open_tab }
import ../rules/examples { Example }
import ../rules/experiment { Experiment }
import ../testing/page { contents, enter, open_with }
import ../testing/plates { small_plate }

with test_tabs

test "a new liquid is ready to paint with, at a hundredth of its stock" {
  tab = open_tab("/")
  tab.click("Add to the samples")
  tab.type("Name", " Extract ")
  tab.type("Stock concentration", "250")
  tab.type("Unit", "mg/mL")
  tab.click("Save")
  tab.click("Row G")
  expect contents(tab, "G5") == "Extract 2.5 mg/mL"
}

test "a form with mistakes says what they are, and Cancel leaves no trace of it" {
  tab = open_tab("/")
  tab.click("Add to the reagents")
  tab.click("Save")
  expect tab.is_visible("Give it a name.")
  tab.type("Name", "atp")
  expect tab.is_visible("Another liquid has that name.")
  tab.type("Name", "GTP")
  tab.type("Volume in each well", "0")
  tab.click("Save")
  expect tab.is_visible("Enter 0.1 to 2500, with up to two decimals.")
  tab.click("Cancel")
  expect tab.is_disabled("Undo")
  tab.click("Add to the reagents")
  expect tab.value("Name") == "" and tab.value("Volume in each well") == "25"
}

test "a liquid that's renamed or deleted changes in its wells, and Undo brings it back" {
  tab = open_tab("/")
  tab.click("Edit ATP")
  tab.type("Name", "GTP")
  tab.click("Save")
  tab.click("Edit GTP")
  tab.click("Delete")
  expect contents(tab, "A11") == "DMSO 1%, Kinase 2 nM"
  tab.click("Undo")
  expect contents(tab, "A11") == "DMSO 1%, Kinase 2 nM, GTP 10 µM"
}

test "a blank needs only a name" {
  tab = open_tab("/")
  tab.click("Add to the controls")
  tab.type("Name", "Nothing")
  tab.type("Stock on hand", "?")
  tab.type("Kind of control", "Blank, a negative one that adds nothing")
  tab.click("Save")
  tab.click("Row G")
  expect contents(tab, "G1") == "Nothing"
}

test "reagents are pipetted in the order that they're listed in" {
  tab = open_tab("/")
  tab.focus(css("aside li:first-child button:not(.liquid button)"))
  for pressed in ["space", "down", "space"] { tab.press(pressed) }
  tab.click("Print")
  expect tab.texts(css(".step-words")).last()
    == "25 µL of T27 (Kinase 8 nM) into each of A1–F12, H1–H3"
}

test "a form that was left open doesn't take back another tab's edit" {
  (first, second) = (open_tab("/"), open_tab("/"))
  first.click("Edit ATP")
  second.click("Edit ATP")
  enter(second, "Stock concentration", "100000")
  enter(first, "Stock on hand", "900")
  expect second.texts("Paint with ATP") == ["ATP 100,000 µM stock"]
  expect first.has_text(css("dialog .alert"), "Another tab has changed this liquid.")
}

type OtherTabsChange = edits_it | reuses_its_id | replaces_the_plate

fn drug_changed(change: OtherTabsChange) -> Experiment {
  var plate = small_plate()
  drug = copy plate.liquids[0]
  match change {
    :edits_it => plate.update(Liquid { ..drug, per_well: 20 })
    :reuses_its_id => {
      plate.remove(drug.id)
      expect plate.add(Liquid { name: "Extract", role: :sample }) == drug.id
    }
    :replaces_the_plate => plate = Example.standard_curve.experiment()
  }

  plate
}

test "a form changes no liquid but the one that it was opened on" {
  set_time_limit(120s)
  tab = open_with(small_plate())
  tab.click("Edit Drug")
  elsewhere = json.encode(drug_changed(each(OtherTabsChange.all)))
  tab.store(:local, "experiment", elsewhere)
  button = each("Save", "Delete")
  if tab.is_enabled(button) { tab.click(button) }
  expect tab.stored(:local, "experiment") == elsewhere
}

test "a form can still be saved after another tab has changed something else" {
  var plate = small_plate()
  tab = open_with(plate)
  tab.click("Edit Drug")
  plate.title = "Tuesday"
  tab.store(:local, "experiment", json.encode(plate))
  enter(tab, "Name", "Extract")
  expect tab.value("Plate name") == "Tuesday" and contents(tab, "A1") == "Extract 10 µM, Dye 1×"
}

test "a blank that's made a real control says what strength its wells will get" {
  tab = open_with(small_plate())
  tab.click("Add it in B3–B5")
  tab.click("Edit Blank")
  tab.type("Kind of control", "Negative, such as the sample's solvent")
  expect tab.texts(css("dialog .alert"))
    == ["A blank has no strength, so its wells will get 1 µM until you repaint them."]
}

test "a form warns just when saving it will change what a well holds" {
  set_time_limit(120s)
  tab = open_tab("/")
  for (field, typed) in [
    ("Stock concentration", "500"),
    ("Unit", "nM"),
    ("Kind of control", "Negative, such as the sample's solvent"),
    ("Kind of control", "Blank, a negative one that adds nothing"),
    ("Kind of control", "Blank, a negative one that adds nothing"),
    ("Kind of control", "Positive, which is known to work"),
  ] {
    before = contents(tab, "A12")
    tab.click("Edit Staurosporine")
    tab.type(field, typed)
    has_warned = tab.is_visible(css("dialog .alert"))
    tab.click("Save")
    expect has_warned == (contents(tab, "A12") != before)
  }
}
