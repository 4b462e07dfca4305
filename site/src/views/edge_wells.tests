// The edge wells, on each screen that shows them.
import test_tabs { css, open_tab }
import ../testing/page { contents, instruction, levels_shown, open_with, tick, well }
import ../testing/painting { with_edges }
import ../testing/plates { drug_plate }

with test_tabs

const edge_switch = "Fill the empty edge wells"

test "the edge wells fill last, and don't look like the experiment's" {
  set_time_limit(120s)
  tab = open_with(with_edges(drug_plate()))
  tick(tab, 4)
  expect instruction(tab)
    == "Step 5 of 5 | 200 µL of Buffer | into each of A1–A12, B1–H1, B12–H12, H2–H11"
  expect contents(tab, "A1") == "0 µL" and tab.count(css(".well.edge.target")) == 36
  tab.click("Done")
  expect ["A1", "B2"].map(it => contents(tab, it)) == ["200 µL", "100 µL"]
  expect tab.attribute(well("A1", ".band"), "style")?.contains("height: 100%") == true
  expect tab.count(css(".well.edge[aria-description]:not(.unused)")) == 36
  expect tab.count(css(".well:is(.edge, [aria-description])")) == 36
  expect tab.has_text(css(".hint"), "The hatched edge wells get just Buffer")

  for label in ["Prepare", edge_switch, "Pipette"] { tab.click(label) }
  expect contents(tab, "A1") == "0 µL" and tab.count(css(".well.unused")) == 36
  expect tab.count(css(".well.edge")) == 0 and not tab.has_text(css(".hint"), "hatched")
}

test "a control can still be added in the opening example's edge wells" {
  set_time_limit(120s)
  tab = open_tab("/")
  for label in ["Prepare", edge_switch, "Pipette"] { tab.click(label) }
  expect instruction(tab).starts_with("Step 1 of 82") and tab.count(css(".well.edge")) == 11
  tab.click("Paint")
  expect contents(tab, "H4") == "empty"
  tab.click("Add it in H4–H6")
  expect levels_shown(tab, "H4–H7") == List.filled(3, Text("Total DMSO 1%"))
  tab.click("Pipette")
  expect tab.count(css(".well.edge")) == 8
}
