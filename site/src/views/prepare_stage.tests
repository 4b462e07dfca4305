import test_tabs { BrowserTab, css, open_tab }
import ../rules/examples { Example }
import ../rules/experiment { Experiment, Settings }
import ../testing/page { card, enter, open_with }
import ../testing/plates { drug_plate, short_series, small_plate }

with test_tabs

test "the recipes and the stocks are those worked out by hand" {
  tab = open_with(small_plate())
  tab.click("Prepare")
  expect tab.is_visible("3 tubes to mix")

  // The last tube serves two wells. The one before serves two more and the last tube, so it needs
  // 170.5 µL, which would take only 0.34 µL of the stock.
  expect card(tab, 3)
    == "Drug 10 µM | 55 µL Buffer | 55 µL T2 | Uses 100 µL of 110 µL | In a 500 µL tube"
  expect card(tab, 2)
    == "Drug 20 µM | 171.5 µL Buffer | 3.5 µL T1 | Uses 155 µL of 175 µL | In a 500 µL tube"
  expect card(tab, 1)
    == "Drug 1,000 µM | 18 µL Buffer | 2 µL Drug stock | Uses 3.5 µL of 20 µL | In a 500 µL tube | Intermediate dilution"
  expect tab.texts(css(".needs td")) == [
    "Drug stock 10,000 µM",
    "2 µL",
    "2 µL",
    "1 mL",
    "Dye stock 10×",
    "40 µL",
    "44 µL",
    "1 mL",
    "Buffer",
    "404.5 µL",
    "420.5 µL",
    "50 mL",
  ]
}

test "more waste makes bigger tubes, and a finer pipette does without the intermediate" {
  tab = open_with(small_plate())
  tab.click("Prepare")
  enter(tab, "Allowance for waste", "50")
  enter(tab, "Least that you can pipette", "0.5")
  enter(tab, "Diluent", "PBS")
  expect card(tab, 2)
    == "Drug 10 µM | 75 µL PBS | 75 µL T1 | Uses 100 µL of 150 µL | In a 500 µL tube"
  expect card(tab, 1)
    == "Drug 20 µM | 299.4 µL PBS | 0.6 µL Drug stock | Uses 175 µL of 300 µL | In a 500 µL tube"
}

test "each recipe is in the smallest tube that holds it" {
  set_time_limit(120s)
  (names, holds, size) = each(
    ("A1–A10", "500 µL", "500 µL"),
    ("A1–A11", "550 µL", "1.5 mL"),
    ("A1–H12", "4.8 mL", "5 mL"),
  )
  tab = open_with(drug_plate(names, Settings { waste: 0 }))
  tab.click("Prepare")
  expect card(tab, 1).ends_with("Uses {holds} of {holds} | In a {size} tube")
}

test "a master mix has each of its reagents" {
  tab = open_with(Example.standard_curve.experiment())
  tab.click("Prepare")

  // 48 wells each take 15 µL, of which 10 µL is the dye and 0.8 µL the primers.
  expect card(tab, 17)
    == "SYBR mix 1.33× + Primers 0.533 µM | 225.8 µL Water | 537.5 µL SYBR mix stock | 43 µL Primers stock | Uses 720 µL of 806.3 µL | In a 1.5 mL tube"
}

test "there are no recipes for an empty plate, or while a supply is short" {
  tab = open_with(small_plate())
  tab.click("Prepare")
  enter(tab, "Diluent on hand", "404")
  expect tab.count(css(".recipe")) == 0 and tab.texts(css(".needs .danger")) == ["404.5 µL"]

  empty = open_with(Experiment("Empty"))
  empty.click("Prepare")
  expect empty.is_visible("The plate is empty, so there's nothing to mix or to pipette.")
}

test "a card marks the diluent of a stock that's barely diluted" {
  tab = open_with(small_plate())
  tab.click("Edit Drug")
  enter(tab, "Stock concentration", "20.1")
  tab.click("Prepare")
  expect card(tab, 1).starts_with("Drug 20 µM | 0.85 µL Buffer Too small | 170 µL Drug stock")
  expect tab.is_visible("0.85 µL of Buffer into T1 is too small to pipette")
}

test "the diluent keeps its name if the new one wouldn't show" {
  tab = open_with(small_plate())
  tab.click("Prepare")
  enter(tab, "Diluent", " \u{a0}")
  expect tab.value("Diluent") == "Buffer"
}

test "the list of stocks shows all three volumes without scrolling, on a desk or a phone" {
  set_time_limit(120s)
  tab = open_with(Example.dose_response.experiment())
  tab.click("Prepare")
  for width in [1280, 360] {
    tab.resize(width, 800)
    expect not tab.overflows_horizontally(css(".needs"))
  }
}

test "the list of stocks sorts by the volume that's needed, and a second click reverses it" {
  set_time_limit(120s)
  tab = open_tab("/")
  tab.resize(1400, 900)
  for label in ["Prepare", "Needed"] { tab.click(label) }
  rising: List<Text> = [
    "Kinase stock 20,000 nM | 2 µL",
    "Staurosporine stock 1,000 µM | 3.3 µL",
    "DMSO stock 100% | 6.6 µL",
    "Compound B stock 5,000 µM | 7.4 µL",
    "Compound A stock 10,000 µM | 8.6 µL",
    "ATP stock 10,000 µM | 24.5 µL",
    "Neat DMSO | 68.3 µL",
    "Buffer | 8,278.8 µL",
  ]
  expect needed(tab) == rising
  tab.click("Needed")
  expect needed(tab) == rising.reversed()
}

fn needed(tab: BrowserTab) -> List<Text> {
  tab.texts(css(".needs td")).chunks(4).map(it => "{it[0]} | {it[1]}")
}

fn solvent_settings(tab: BrowserTab) -> List<Text> {
  ["Solvent", "Solvent on hand", "Limit of solvent in a well"].map(it => tab.value(it))
}

test "the solvent's settings are saved and undone with the plate" {
  set_time_limit(120s)
  tab = open_with(small_plate())
  tab.click("Prepare")
  enter(tab, "Solvent", " ")
  enter(tab, "Limit of solvent in a well", "100.01")
  expect tab.is_visible("Enter 0 to 100, with up to two decimals. It's still 1.")
  enter(tab, "Limit of solvent in a well", "0.25")
  tab.click("Undo")
  expect solvent_settings(tab) == ["DMSO", "1000", "1"] and tab.is_disabled("Undo")

  tab.click("Redo")
  enter(tab, "Solvent", "Ethanol")
  enter(tab, "Solvent on hand", "12.5")
  tab.reload()
  tab.click("Prepare")
  expect solvent_settings(tab) == ["Ethanol", "12.5", "0.25"]
}

test "the switch adds the solvent to the recipes and the stocks, and outlasts a reload" {
  set_time_limit(120s)
  tab = open_with(short_series())
  tab.click("Prepare")
  expect not tab.is_checked("Even out the solvent") and not tab.has_text(css(".needs"), "Neat DMSO")
  tab.click("Even out the solvent")
  tab.reload()
  tab.click("Prepare")
  expect tab.texts(css(".shelf h3")) == ["To even out the DMSO", "Drug", "Vehicle"]
  expect card(tab, 1)
    == "DMSO 2% in Buffer | 98 µL Buffer | 2 µL Neat DMSO | Uses 88.8 µL of 100 µL | In a 500 µL tube"
  expect card(tab, 3)
    == "Drug 66.7 µM, total DMSO 2% | 52 µL T1 | 26 µL T2 | Uses 68.4 µL of 78 µL | In a 500 µL tube"
  expect tab.texts(css(".needs td"))[8..12] == ["Neat DMSO", "2 µL", "2 µL", "1 mL"]
}
