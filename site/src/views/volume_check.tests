import test_tabs { BrowserTab, css, open_tab }
import ../rules/experiment { Experiment, Settings }
import ../rules/liquid { Liquid }
import ../testing/page { edit_liquid, enter, open_with }
import ../testing/painting { add_painted }
import ../testing/plates {
  atp_plate, drug, dyed_pair, enzyme_plate, named_pair, serum_plate, vehicle,
}

with test_tabs

fn warnings(tab: BrowserTab) -> List<Text> {
  tab.texts(css(".volume-check .notice :is(strong, span)"))
}

test "a final volume has to fit the wells, and hold what's painted in them" {
  tab = open_tab("/")
  tab.click("Prepare")
  enter(tab, "Final volume in a well", "361")
  expect warnings(tab)
    == ["361 µL would overfill the wells", "Each holds 360 µL. Lower the final volume."]
  enter(tab, "Most that a well holds", "361")
  expect warnings(tab).is_empty()
  enter(tab, "Final volume in a well", "74")
  expect warnings(tab)[0] == "Too much goes into A1–F12, H1–H3"
}

test "a top-up that's too small to pipette is named" {
  tab = open_tab("/")
  tab.click("Prepare")
  enter(tab, "Final volume in a well", "75.5")
  expect warnings(tab)[0] == "0.5 µL of Buffer into A1–F12, H1–H3 is too small to pipette"
  enter(tab, "Least that you can pipette", "0.5")
  expect warnings(tab).is_empty()
}

test "a stock that's too weak or too scarce shows while painting" {
  tab = open_tab("/")
  edit_liquid(tab, "ATP", "Stock concentration", "1000")
  expect warnings(tab)[0] == "ATP is too strong in H1–H3"
  expect warnings(tab)[1].starts_with("25 µL of its stock gives at most 250 µM.")
  tab.click("Undo")

  // Six wells take 150 µL at 4%, which is 165 µL with the waste.
  edit_liquid(tab, "DMSO", "Stock on hand", "6.5")
  expect warnings(tab)
    == ["There isn't enough DMSO stock", "The plate takes 6.6 µL, and you have 6.5 µL."]
}

test "a setting that can't be used changes nothing, and a field follows Undo" {
  tab = open_tab("/")
  tab.click("Prepare")
  enter(tab, "Allowance for waste", "20")
  enter(tab, "Allowance for waste", "101")
  expect tab.is_visible("Enter a whole number from 0 to 100. It's still 20.")
  tab.click("Undo")
  expect tab.value("Allowance for waste") == "10" and tab.is_disabled("Undo")
}

test "a master mix that holds over twice what it needs is named, here and on the bench sheet" {
  tab = open_with(enzyme_plate("A1–A3"))
  expect warnings(tab).size == 2 and warnings(tab)[0] == "T1 holds 101 µL and needs 33.33 µL"
  tab.click("Print")
  expect tab.texts(css("dialog .notice strong")) == ["T1 holds 101 µL and needs 33.33 µL"]
  expect tab.texts(css("dialog .step-words"))[..2]
    == ["100 µL of Mix stock into T1, and mix", "1 µL of Enzyme stock into T1, and mix"]
}

test "either way out of an oversized master mix works" {
  tab = open_with(enzyme_plate("A1–A3"))
  expect warnings(tab)[1].contains("Raise a premixed reagent's volume in each well")
  edit_liquid(tab, "Enzyme", "Volume in each well", "1")
  expect warnings(tab).is_empty()
  expect warnings(open_with(enzyme_plate("A1–A12"))).is_empty()
}

test "a scant supply is named with what to fetch, here and on the bench sheet" {
  tab = open_with(atp_plate(43.99, Settings { diluent_on_hand: 360 }))
  expected: List<Text> = [
    "ATP stock may run short",
    "You have 43.99 µL. Fetch 44 µL to allow for waste, or the last well may not get its share.",
    "Buffer may run short",
    "You have 360 µL. Fetch 396 µL to allow for waste, or the last well may not get its share.",
  ]
  expect warnings(tab) == expected
  tab.click("Print")
  expect tab.texts(css("dialog .notice :is(strong, span)")) == expected
  expect tab.texts(css("dialog .needs :is(th, td)")).chunks(4).map(it => it.join(" | ")) == [
    "Liquid | Needed | To fetch | On hand",
    "ATP stock 100 µM | 40 µL | 44 µL | 43.99 µL",
    "Buffer | 360 µL | 396 µL | 360 µL",
  ]
  expect tab.count(css("dialog ol li")) == 2
}

test "too much solvent is named here and on the bench sheet, until the limit is raised" {
  tab = open_with(dyed_pair(0.51))
  expect warnings(tab) == [
    "Too much DMSO in A2",
    "The highest level is 1.01%, and your limit is 1%. Paint these wells weaker, use stronger stocks, or raise the limit.",
  ]
  tab.click("Print")
  expect tab.texts(css("dialog .notice strong")) == ["Too much DMSO in A2"]
  for label in ["Close", "Prepare"] { tab.click(label) }
  enter(tab, "Limit of solvent in a well", "1.01")
  expect warnings(tab).is_empty()
}

test "a well with no room for its solvent is named, with a way out that works" {
  tab = open_with(serum_plate(100))
  expect warnings(tab)[0] == "There's no room to even out the DMSO in B1"
  expect warnings(tab)[1].contains("lower its volume in each well")
  edit_liquid(tab, "Serum", "Volume in each well", "99")
  expect warnings(tab).is_empty()
}

const all_matched = "Every sample has a matching control"

fn steps_shown(tab: BrowserTab) -> List<Text> {
  tab.click("Pipette")
  tab.texts(css(".step-words"))
}

test "a control that's named for the solvent but has none is warned of, until it's given some" {
  set_time_limit(120s)
  name = each("DMSO", "dmso")
  expected: List<Text> = [
    "The DMSO levels leave out the negative control “{name}”",
    "It has the solvent's name, but its “Solvent in the stock” is 0%. Edit it to give its percentage, or rename it if it has no DMSO.",
  ]
  tab = open_with(named_pair(name: name))
  expect warnings(tab) == expected and not tab.has_text(css("body"), all_matched)
  expect steps_shown(tab).size == 9 and steps_shown(tab).has("1 µL of Neat DMSO into A2")
  expect warnings(tab) == expected
  tab.click("Print")
  expect tab.texts(css("dialog .notice :is(strong, span)")) == expected
  for label in ["Close", "Prepare"] { tab.click(label) }
  expect warnings(tab) == expected
  tab.click("Even out the solvent")
  expect warnings(tab) == expected

  for label in ["Even out the solvent", "Paint"] { tab.click(label) }
  edit_liquid(tab, name, "Solvent in the stock", "100")
  expect warnings(tab).is_empty() and tab.has_text(css("body"), all_matched)
  expect steps_shown(tab).size == 7 and steps_shown(tab).all(it => not it.contains("Neat DMSO"))
}

test "a diluent that's named for the solvent is warned of, until it's renamed" {
  set_time_limit(120s)
  var plate = named_pair()
  plate.erase_layer(1, :controls)
  plate.settings.diluent = "DMSO"
  tab = open_with(plate)
  expect warnings(tab) == [
    "The DMSO levels leave out the diluent “DMSO”",
    "It has the solvent's name, so the wells may get far more than is shown. Under Prepare, change the diluent to one that has no DMSO, or correct its name.",
  ]
  expect steps_shown(tab).size == 4

  for label in ["Paint", "Add it in A2"] { tab.click(label) }
  edit_liquid(tab, "DMSO", "Solvent in the stock", "100")
  expect warnings(tab).size == 2 and not tab.has_text(css("body"), all_matched)
  tab.click("Prepare")
  enter(tab, "Diluent", "PBS")
  tab.click("Paint")
  expect warnings(tab).is_empty() and tab.has_text(css("body"), all_matched)
}

test "the reasons for a refusal come first, and the warnings keep one order" {
  set_time_limit(120s)
  var plate = Experiment("Test")
  control = Liquid { ..vehicle, name: "DMSO", per_well: 0.5, solvent: 0 }
  add_painted(edit plate, Liquid { ..drug, per_well: 2, on_hand: 2 }, "A1", 200)
  add_painted(edit plate, control, "A2", 0.5)
  titles: List<Text> = [
    "The DMSO levels leave out the negative control “DMSO”",
    "Too much DMSO in A1",
    "0.5 µL of DMSO stock into A2 is too small to pipette",
    "Drug stock may run short",
  ]
  tab = open_with(plate)
  expect steps_shown(tab).size == 4 and tab.texts(css(".volume-check strong")) == titles

  edit_liquid(tab, "Drug", "Stock on hand", "1.99")
  expect steps_shown(tab).is_empty()
  expect tab.texts(css(".volume-check strong"))
    == [Text("There isn't enough Drug stock")] + titles[..2]
}
