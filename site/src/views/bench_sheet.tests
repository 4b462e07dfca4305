import test_tabs { css }
import ../helpers { open_with, small_plate }
import ../rules/solvent { dyed_pair }

test "the bench sheet has the layout, its flags, the recipes and every step" with test_tabs {
  tab = open_with(small_plate())
  tab.click("Hide samples")
  tab.click("Print")
  expect tab.texts(css(".legend li"))
    == ["A1–B1 Drug 10 µM, Dye 1× Lacks a control", "A2–B2 Drug 5 µM, Dye 1× Lacks a control"]
  expect [".sample", ".recipe", "ol li"].map(it => tab.count(css("dialog {it}"))) == [4, 3, 10]
}

test "the bench sheet gives each well's level of solvent" with test_tabs {
  tab = open_with(dyed_pair(0.49))
  tab.click("Print")
  expect tab.texts(css(".legend li"))
    == ["A1 Drug 50 µM, Dye 1× · Total DMSO 1%", "A2 Vehicle 0.49%, Dye 1× · Total DMSO 0.99%"]
}
