import json
import test_tabs { BrowserTab, css, open_tab }
import ../testing/page { edit_liquid, instruction, levels_shown, open_with, tick }
import ../testing/plates { drug_plate, plate_with_twins, small_plate }

with test_tabs

test "a place that was saved without its stocks is kept, until one of those changes" {
  set_time_limit(120s)
  tab = open_with(small_plate())
  tick(tab, 0)
  ticked = json.encode(tab.texts(css(".step-words"))[..7])
  tab.store(:local, "ticked-steps", `{"steps":` + ticked + "}")
  tab.reload()
  tab.click("Pipette")
  expect instruction(tab).starts_with("Step 8 of 10") and tab.count(css(".alert")) == 0
  edit_liquid(tab, "Drug", "Stock concentration", "20000")
  expect instruction(tab).starts_with("Step 2 of 10")
  tab.click("Undo")
  expect instruction(tab).starts_with("Step 8 of 10") and tab.count(css(".alert")) == 0
}

// Takes out of the browser's storage what the page didn't save before it tracked the solvent.
fn forget_solvent(tab: BrowserTab, key: Str) {
  settings =
    `,"solvent":"DMSO","solvent_on_hand":1000.00,"solvent_limit":1.00,"evens_solvent":false`
      + `,"fills_edges":false`
  saved = (tab.stored(:local, key) else "").replace(settings, "").replace(`,"solvent":0.00`, "")
  expect saved.contains("Drug") and not saved.contains("solvent")
  tab.store(:local, key, saved)
}

test "an older plate keeps its place, until a stock's solvent changes" {
  set_time_limit(120s)
  tab = open_with(small_plate())
  tick(tab, 7)
  for key in ["experiment", "ticked-steps"] { forget_solvent(tab, key) }
  tab.reload()
  expect levels_shown(tab, "A1").is_empty()
  for label in ["Export", "Plate map, for a spreadsheet", "Pipette"] { tab.click(label) }
  expect tab.downloads()[0].body.utf8_lossy().lines()[..2]
    == ["Well,Condition,Drug (µM),Dye (×)", "A1,1,10,1"]
  expect instruction(tab).starts_with("Step 8 of 10") and tab.count(css(".alert")) == 0

  edit_liquid(tab, "Drug", "Solvent in the stock", "100")
  expect instruction(tab) == "Step 2 of 10 | 2 µL of Drug stock | into T1, and mix"
  expect tab.has_text(css(".alert"), "unticks 6 steps")
  tab.click("Undo")
  expect instruction(tab).starts_with("Step 8 of 10") and tab.count(css(".alert")) == 0
}

test "an older page's place in the opening example is kept, though that was never saved" {
  set_time_limit(120s)
  steps = `"steps":["206.4 µL of Buffer into T1","8.6 µL of Compound A stock into T1, and mix",`
    + `"88 µL of Buffer into T2","44 µL of T1 (Compound A 400 µM) into T2, and mix"]`
  vials = `,"vials":[{"id":1,"name":"Compound A","concentration":10000,"unit":"micromolar"}]`
  tab = open_tab("/")
  tab.store(:local, "ticked-steps", "\{" + steps + each(vials, "") + "}")
  tab.reload()
  expect levels_shown(tab, "A1").is_empty()
  tab.click("Pipette")
  expect instruction(tab).starts_with("Step 5 of 78") and tab.count(css(".alert")) == 0
}

test "a place in today's opening example doesn't bring back the older one" {
  set_time_limit(120s)
  tab = open_tab("/")
  tick(tab, 1)
  tab.reload()
  expect levels_shown(tab, "A1") == ["Total DMSO 1%"]
  tab.click("Pipette")
  expect instruction(tab).starts_with("Step 2 of") and tab.count(css(".alert")) == 0
}

test "an older plate opens with the edge switch off, and turning it on unticks nothing" {
  set_time_limit(120s)
  (tab, edge_switch) = (open_with(drug_plate()), "Fill the empty edge wells")
  tick(tab, 3)
  saved = json.encode(drug_plate()).replace(`,"fills_edges":false`, "")
  expect not saved.contains("fills_edges")
  tab.store(:local, "experiment", saved)
  tab.reload()
  tab.click("Pipette")
  expect instruction(tab).starts_with("Step 4 of 4")
  tab.click("Prepare")
  expect not tab.is_checked(edge_switch)

  for label in [edge_switch, "Pipette"] { tab.click(label) }
  expect instruction(tab).starts_with("Step 4 of 5") and tab.count(css(".alert")) == 0
  tab.click("Undo")
  expect instruction(tab).starts_with("Step 4 of 4")
  tab.click("Redo")
  expect instruction(tab).starts_with("Step 4 of 5")
  tab.reload()
  tab.click("Pipette")
  expect instruction(tab).starts_with("Step 4 of 5") and tab.count(css(".alert")) == 0
}

test "a plate that the browser keeps still opens, though two of its liquids share a name" {
  tab = open_with(plate_with_twins())
  tab.reload()
  expect tab.is_visible("Paint with Drug") and tab.is_visible("Paint with drug")
}
