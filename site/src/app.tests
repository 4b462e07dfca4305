import test_tabs { BrowserTab, css, open_tab }
import ./rules/experiment { Experiment, Settings }
import ./rules/liquid { Liquid }
import ./testing/page { contents, enter, open_with, start_dragging, well }
import ./testing/painting { add_painted }

with test_tabs

test "README.md's example runs as it's shown" {
  set_time_limit(120s)
  tab = open_tab("/")
  for label in ["New", "Empty plate", "Add a sample to begin"] { tab.click(label) }
  tab.type("Name", "Drug")
  tab.type("Volume in each well", "50")
  for label in ["Save", "Series"] { tab.click(label) }
  tab.type("Concentration in the well", "100")
  expect tab.value("Fold at each step") == "2"
  start_dragging(tab, "A1", "B3")
  tab.pointer_up()
  expect ["A1", "B2", "A3"].map(it => contents(tab, it))
    == ["Drug 100 µM", "Drug 50 µM", "Drug 25 µM"]
  expect tab.is_visible("No negative control for A1–B3")
  tab.click("Add it in B4–B6")
  expect contents(tab, "B5") == "Blank"

  tab.click("Prepare")
  expect tab.is_visible("3 tubes to mix")
  expect tab.texts(css(".needs td")).chunks(4).map(it => it.join(" | "))
    == ["Drug stock 1,000 µM | 41 µL | 41 µL | 1 mL", "Buffer | 905 µL | 965 µL | 50 mL"]

  tab.click("Pipette")
  expect tab.texts(css(".step-words")) == [
    "164 µL of Buffer into T1",
    "41 µL of Drug stock into T1, and mix",
    "86 µL of Buffer into T2",
    "86 µL of T1 (Drug 200 µM) into T2, and mix",
    "55 µL of Buffer into T3",
    "55 µL of T2 (Drug 100 µM) into T3, and mix",
    "50 µL of Buffer into each of A1–B3",
    "100 µL of Buffer into each of B4–B6",
    "50 µL of T3 (Drug 50 µM) into each of A3–B3",
    "50 µL of T2 (Drug 100 µM) into each of A2–B2",
    "50 µL of T1 (Drug 200 µM) into each of A1–B1",
  ]

  tab.click("Print")
  expect tab.texts(css("dialog h1")) == ["Untitled plate"]
  tab.click("Close")
  for choice in ["Plate map, for a spreadsheet", "Plate file, to open here again"] {
    for label in ["Export", choice] { tab.click(label) }
  }

  expect tab.downloads().map(it => it.name) == ["Untitled.csv", "Untitled.plate.json"]
}

test "the plate draws each layer of the example" {
  tab = open_tab("/")
  expect contents(tab, "B2") == "Compound A ≈33.3 µM, Kinase 2 nM, ATP 10 µM"
  expect contents(tab, "G1") == "empty"
  expect tab.texts(well("D3", "text")) == ["12.5"] and tab.texts(well("B2", "text")) == ["33.3"]
  expect tab.texts(well("A11", "text")) == ["−"] and tab.texts(well("A12", "text")) == ["+"]
  expect tab.count(css(".wells .sample")) == 63 and tab.count(css(".wells .reagent")) == 150
  expect tab.attribute(well("D1", ".sample"), "fill") == "#f2558c"
  expect ["A1", "A4", "A10"].map(it => tab.attribute(well(it, ".sample"), "fill-opacity") else "")
    == ["1", "0.71", "0.14"]
}

test "a hidden layer isn't drawn until one of its liquids is picked" {
  tab = open_tab("/")
  tab.click("Hide reagents")
  expect tab.count(css(".wells .reagent")) == 0 and tab.count(css(".wells .sample")) == 63
  tab.click("Paint with ATP")
  expect tab.count(css(".wells .reagent")) == 150
}

test "the numbers in the wells are those of the reagent that's picked" {
  tab = open_tab("/")
  tab.click("Paint with ATP")
  expect tab.texts(well("A1", "text")) == ["10"] and tab.texts(well("H1", "text")) == ["500"]
}

test "a change can be undone and redone, and outlasts a reload" {
  tab = open_tab("/")
  expect tab.is_disabled("Undo")
  enter(tab, "Plate name", "Monday")
  tab.click("Undo")
  expect tab.value("Plate name") == "Kinase dose response"
  tab.click("Redo")
  tab.reload()
  expect tab.value("Plate name") == "Monday"
}

test "Undo can't erase what another tab has done" {
  (first, second) = (open_tab("/"), open_tab("/"))
  enter(first, "Plate name", "Monday")
  enter(second, "Plate name", "Tuesday")
  expect first.value("Plate name") == "Tuesday" and first.is_disabled("Undo")
}

test "the help lists the shortcuts" {
  tab = open_tab("/")
  tab.click("Help")
  expect tab.is_visible("Next pipetting step")
}

test "every stage fits a phone" {
  tab = open_tab("/")
  tab.resize(360, 740)
  for name in ["Paint", "Prepare", "Pipette"] {
    tab.click(name)
    expect not tab.overflows_horizontally(css("html"))
  }
}

fn serum_pair() -> Experiment {
  var plate = Experiment("Sera")
  serum = Liquid { name: "Patient_serum_001", role: :sample, per_well: 50 }
  add_painted(edit plate, serum, "A1", 400)
  add_painted(edit plate, Liquid { ..serum, name: "Patient_serum_002" }, "A2", 50)
  plate
}

fn is_cut(tab: BrowserTab, selector: Str) -> Bool {
  tab.overflows_horizontally(css("html, {selector}, {selector} *"))
}

test "two stocks whose names differ only at the end can be told apart" {
  set_time_limit(120s)
  tab = open_with(serum_pair())
  tab.resize(1400, 900)
  tab.click("Prepare")
  expect tab.texts(css(".needs td")).chunks(4).map(it => "{it[0]} | {it[2]}")[..2]
    == ["Patient_serum_001 stock 1,000 µM | 44 µL", "Patient_serum_002 stock 1,000 µM | 5.5 µL"]
  expect not is_cut(tab, ".needs td")

  tab.click("Paint")
  for number in 1..=2 {
    tab.click("Edit Patient_serum_00{number}")
    enter(tab, "Name", "Patient_serum_2027_January_cohort_A_000{number}")
  }

  for (stage, part) in [
    ("Paint", ".conditions td"),
    ("Prepare", ".recipe"),
    ("Prepare", ".needs td"),
    ("Pipette", "#steps"),
  ] {
    tab.click(stage)
    for width in [320, 390, 1400] {
      tab.resize(width, 3000)
      expect tab.count(css(part), showing: "Patient_serum_2027_January_cohort_A_0002") > 0
      expect not is_cut(tab, part)
    }
  }
}

// Every name is as long as the forms allow, in the widest letter, with nowhere to break. There's a
// master mix, an intermediate, added solvent, edge wells, a missing control and a warning.
fn long_named_plate() -> Experiment {
  name = "W".repeat(39)
  var plate = Experiment("Long", Settings {
    diluent: "{name}D",
    solvent: "{name}S",
    evens_solvent: true,
    fills_edges: true,
  })

  premixed = Liquid { name: "{name}2", role: :reagent, per_well: 10, is_premixed: true }
  add_painted(edit plate, Liquid { name: "{name}1", role: :sample, solvent: 100 }, "A1–A2", 20)
  add_painted(edit plate, premixed, "A1", 50)
  add_painted(edit plate, Liquid { ..premixed, name: "{name}3" }, "A1", 0.1)
  add_painted(edit plate, Liquid { name: "{name}S", role: :negative }, "A3", 1)
  add_painted(edit plate, Liquid { name: "{name}4", role: :blank }, "A4", 1)
  plate
}

// These are tags and not places, so that a view that's added later is measured too.
fn expect_nothing_cut(tab: BrowserTab) {
  boxes = "html, main, section, aside, article, dialog, form, ol, ul, li, td, .notices, .panel"
  words = "h2, h3, h4, p, label, button, strong, small, span"
  for width in [320, 390, 620, 800, 1248, 1400] {
    tab.resize(width, 4000)
    expect not tab.overflows_horizontally(css(":is({boxes}, {words}):not(.sr-only)"))
  }
}

test "no name is cut or runs out of its box, on any screen and in any window" {
  set_time_limit(120s)
  plate = long_named_plate()
  (sample, blank) = (plate.liquids[0].name, plate.liquids[4].name)
  tab = open_with(plate)
  for label in each<List<Text>>(
    ["Brush", "Series", "Eraser", "Paint with {blank}", "Block"],
    ["Edit {sample}", "Delete"],
    ["Prepare", "Print"],
    ["Pipette", "Done"],
  ) {
    tab.click(label)
    expect_nothing_cut(tab)
  }
}

test "the diluent's and the solvent's names can be read whole beside their fields" {
  plate = long_named_plate()
  tab = open_with(plate)
  tab.click("Prepare")
  expect tab.texts(css("aside label small")) == [plate.settings.diluent, plate.settings.solvent]
  enter(tab, "Diluent", "PBS")
  expect tab.texts(css("aside label small")) == [plate.settings.solvent]
}

// A tube in the rack is left out, since its tip only repeats what the screen says.
test "the keyboard can reach every tip" {
  tab = open_tab("/")
  for name in ["Paint", "Prepare", "Pipette"] {
    tab.click(name)
    expect tab.count(css("[data-tip]")) > 0
    expect tab.texts(css(":is([data-tip], [title]):not(button, [tabindex='0'], .slot)")) == []
  }
}

test "clicking and typing at random breaks nothing" {
  set_time_limit(120s)
  tab = open_tab("/")
  for name in ["Paint", "Prepare", "Pipette"] {
    tab.visit("/")
    tab.click(name)
    tab.run_random_steps(30)
  }
}
