import test_tabs { css }
import ../testing/page { open_with }
import ../testing/painting { with_edges }
import ../testing/plates { drug_plate, dyed_pair, small_plate }

test "the bench sheet has the layout, its flags, the recipes and every step" with test_tabs {
  tab = open_with(small_plate())
  tab.click("Hide samples")
  tab.click("Print")
  expect tab.texts(css(".legend li"))
    == ["A1–B1 Drug 10 µM, Dye 1× Lacks a control", "A2–B2 Drug 5 µM, Dye 1× Lacks a control"]
  expect [".sample", ".recipe", "ol li"].map(it => tab.count(css("dialog {it}"))) == [4, 3, 10]
}

test "the bench sheet gives each well's level of solvent" with test_tabs {
  tab = open_with(dyed_pair(0.49))
  tab.click("Print")
  expect tab.texts(css(".legend li"))
    == ["A1 Drug 50 µM, Dye 1× · Total DMSO 1%", "A2 Vehicle 0.49%, Dye 1× · Total DMSO 0.99%"]
}

test "the bench sheet ends with the edge wells, which aren't in its legend" with test_tabs {
  tab = open_with(with_edges(drug_plate()))
  tab.click("Print")
  expect tab.texts(css("dialog ol li"))[4..]
    == ["200 µL of Buffer into each of A1–A12, B1–H1, B12–H12, H2–H11"]
  expect tab.texts(css("dialog .needs td"))[4..] == ["Buffer", "12.84 mL", "13.86 mL", "50 mL"]
  expect tab.texts(css(".legend li")) == ["B2–G11 Drug 100 µM Lacks a control"]
  expect tab.is_visible(
    "Each painted well is made up to 100 µL with Buffer. The empty edge wells get 200 µL of it, and nothing else."
  )
}
