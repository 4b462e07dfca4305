import json
import random
import test_tabs { BrowserTab, css, open_tab }
import ../rules/concentration { Concentration }
import ../rules/examples { Example }
import ../rules/experiment { Experiment }
import ../rules/grid { ranges }
import ../rules/liquid { Liquid, Role }
import ../rules/repeats { conditions }
import ../testing/page { open_with, well }
import ../testing/plates { small_plate }
import ../testing/random_plates { pick }

with test_tabs

test "changing one reagent in one row takes its wells out of their repeats" {
  tab = open_tab("/")
  expect tab.is_visible("23 conditions") and tab.is_visible("75 of 96 wells")
  expect tab.texts(css(".conditions td"))[..3]
    == ["Compound A 100 µM Kinase 2 nM, ATP 10 µM", "A1–C1", "3"]

  tab.click("Paint with Kinase")
  tab.type("Concentration in the well", "2.0001")
  tab.click("Row B")
  expect tab.is_visible("35 conditions") and tab.is_visible("75 of 96 wells")
  expect tab.texts(css(".conditions td"))[1..3] == ["A1, C1", "2"]
}

test "inspecting a well names its contents, marks its repeats and paints nothing" {
  tab = open_tab("/")
  tab.click("Inspect")
  tab.tap(well("E12"))
  expect tab.texts(css(".doses > span"))
    == ["Staurosporine 5 µM", "Kinase 2 nM", "ATP 10 µM", "Total DMSO 1%"]
  expect tab.is_visible("6 repeats: A12–F12") and tab.count(css(".well.repeat")) == 6
  tab.tap(well("G1"))
  expect tab.is_visible("This well is empty.") and tab.count(css(".well.repeat")) == 0
  expect tab.is_disabled("Undo")
}

test "a condition's row points out its wells" {
  tab = open_tab("/")
  tab.click("Compound A ≈11.1 µM Kinase 2 nM, ATP 10 µM")
  expect tab.is_visible("3 repeats: A3–C3")
}

test "a rounded concentration is marked here and on the bench sheet, and sorts by its figure" {
  set_time_limit(120s)
  var plate = small_plate()
  plate.paint(2, 1, Concentration(20, divided_by: 3))
  tab = open_with(plate)
  tab.click("Contents")
  expect tab.texts(css(".row-link")) == [
    "Drug 5 µM Lacks a control Dye 1×",
    "Drug ≈6.67 µM Lacks a control",
    "Drug 10 µM Lacks a control Dye 1×",
  ]
  tab.click("Print")
  expect tab.texts(css(".legend li"))[2] == "A3 Drug ≈6.67 µM Lacks a control"
  expect tab.texts(css("dialog h4")).has("Drug 13.3 µM")
}

// The window is tall enough to draw every row.
fn sorted_by_contents(example: Example) -> BrowserTab {
  tab = open_with(example.experiment())
  tab.resize(1400, 8000)
  tab.click("Contents")
  tab
}

fn wells_shown(tab: BrowserTab) -> List<Text> { tab.texts(css(".conditions td:nth-child(2)")) }

test "sorted by Contents, each series runs from weak to strong, and a second click reverses it" {
  set_time_limit(120s)
  tab = sorted_by_contents(:standard_curve)
  rising = wells_shown(tab)
  expect rising.join(" ")
    == "D9–D11 C9–C11 B9–B11 A9–A11 D5–D7 C5–C7 B5–B7 A5–A7 H1–H3 G1–G3 F1–F3 E1–E3 D1–D3 C1–C3 B1–B3 A1–A3"
  tab.click("Contents")
  expect wells_shown(tab) == rising.reversed()
}

test "the next liquid's concentration settles a tie" {
  set_time_limit(120s)
  expect wells_shown(sorted_by_contents(:dose_response))
    == List.filled_by(10, i => "A{10 - i}–C{10 - i}")
      + ["H1–H3"]
      + List.filled_by(10, i => "D{10 - i}–F{10 - i}")
      + ["A11–F11", "A12–F12"]
}

test "the next liquid's name comes before its concentration" {
  set_time_limit(120s)
  shown = wells_shown(sorted_by_contents(:checkerboard))
  expect shown[..9].join(" ") == "H11 G11 F11 E11 D11 C11 B11 A11 H10"
  expect shown.size == 96 and shown.last() == "A12"
}

// Both of these lists are in the right order, so the test compares only places in them.
const rising_names: List<Text> = ["acid", "Drug", "Drug 2", "drug 10", "Éosine", "Zinc"]

const rising_strengths: List<Concentration> = [
  Concentration(0.0001, divided_by: 3),
  // These two are closer than a float can tell.
  Concentration(999_999_999.9998, divided_by: 9_999_999_999_999),
  Concentration(999_999_999.9999, divided_by: 10_000_000_000_000),
  Concentration(0.04),
  Concentration(0.125),
  Concentration(0.5),
  Concentration(1),
  Concentration(33.3333),
  Concentration(100, divided_by: 3),
  Concentration(33.3334),
  Concentration(1000),
  Concentration(1_000_000),
]

// Each liquid has just two strengths, so that many conditions tie in their first liquids.
fn random_conditions(seed: u64) -> Experiment {
  var rng = random.new(seed), plate = Experiment("Random"), names = copy rising_names
  rng.shuffle(edit names)
  for name in names {
    role = pick<Role>(edit rng, [:sample, :sample, :reagent, :reagent, :negative, :blank])
    id = plate.add(Liquid { name, role })
    from = rng.below(rising_strengths.size - 1)
    for _ in 0..24 {
      plate.paint(rng.below(36), id, pick(edit rng, rising_strengths[from..from + 2]))
    }
  }

  plate
}

test "any conditions sort by each liquid's name and then its exact strength, and none comes first" {
  set_time_limit(120s)
  tab = sorted_by_contents(:standard_curve)
  for seed in 0..20 {
    plate = random_conditions(u64(seed))
    tab.store(:local, "experiment", json.encode(plate))
    expected = conditions(plate.wells).sorted_by(
      condition => condition.contents.doses().map(
        it => (
          rising_names.find(plate.liquid(it.liquid).name) else panic("the name isn't listed"),
          rising_strengths.find(it.concentration) else panic("the strength isn't listed"),
        )
      )
    )
    expect wells_shown(tab) == expected.map(it => ranges(it.positions))
  }
}
