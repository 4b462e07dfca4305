import test_tabs { css }
import ../helpers { open_with, small_plate }

test "the bench sheet has the layout, its flags, the recipes and every step" with test_tabs {
  tab = open_with(small_plate())
  tab.click("Hide samples")
  tab.click("Print")
  expect tab.texts(css(".legend li"))
    == ["A1–B1 Drug 10 µM, Dye 1× Lacks a control", "A2–B2 Drug 5 µM, Dye 1× Lacks a control"]
  expect [".sample", ".recipe", "ol li"].map(it => tab.count(css("dialog {it}"))) == [4, 3, 10]
}
