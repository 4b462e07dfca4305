import test_tabs { css, open_tab }
import ../testing/page { contents, levels_shown, open_with, well }
import ../testing/plates { short_series }

with test_tabs

test "wells that lack a control are flagged, until the one that's offered is added" {
  tab = open_tab("/")
  expect tab.texts(css(".notice strong")) == ["No negative control for H1–H3"]
  expect tab.count(css(".flag")) == 3 and tab.count(well("H2", ".flag")) == 1
  tab.click("Add it in H4–H6")
  expect contents(tab, "H5") == "DMSO 1%, Kinase 2 nM, ATP 500 µM"
  expect tab.is_visible("Every sample has a matching control.") and tab.count(css(".flag")) == 0

  tab.click("Require positives too")
  expect tab.texts(css(".notice strong")) == ["No positive control for H1–H3"]
  tab.click("Add it in H7–H9")
  expect contents(tab, "H9") == "Staurosporine 5 µM, Kinase 2 nM, ATP 500 µM"
}

test "erasing a control flags all that it served" {
  tab = open_tab("/")
  tab.click("Eraser")
  tab.click("Column 11")
  expect tab.is_visible("No negative control for A1–F10") and tab.count(css(".flag")) == 63
}

test "painting a sample over the controls flags their wells too" {
  tab = open_tab("/")
  tab.click("Column 11")
  expect contents(tab, "A11") == "Compound A 100 µM, DMSO 1%, Kinase 2 nM, ATP 10 µM"
  expect tab.is_visible("No negative control for A1–F11") and tab.count(well("A11", ".flag")) == 1
}

test "the table and the inspector mark just the condition that lacks a control" {
  tab = open_tab("/")
  tab.resize(1400, 2400)
  expect tab.texts(css(".conditions tr:has(.badge) td"))[1..] == ["H1–H3", "3"]
  expect tab.count(css(".inspector .badge")) == 0
  tab.hover(well("H2"))
  expect tab.count(css(".inspector .badge")) == 1
}

test "one flag names the samples whose solvent no control matches, until it's evened out" {
  set_time_limit(120s)
  tab = open_with(short_series())
  expect tab.texts(css(".notice strong")) == ["No control matches the DMSO in A2–A3"]
  expect ["A1", "A2", "A3", "A4"].map(it => tab.count(well(it, ".flag"))) == [0, 1, 1, 0]
  tab.click("Even out the solvent")
  expect tab.count(css(".notice, .flag")) == 0
  expect tab.is_visible("Every sample has a matching control.")
  expect levels_shown(tab, "A1–A4") == List.filled(4, Text("Total DMSO 1%"))

  tab.click("Undo")
  expect tab.texts(css(".notice strong")) == ["No control matches the DMSO in A2–A3"]
  tab.click("Print")
  expect tab.texts(css(".legend li:has(.badge)")) == [
    "A2 Drug ≈33.3 µM · Total DMSO ≈0.333% Solvent unmatched",
    "A3 Drug ≈11.1 µM · Total DMSO ≈0.111% Solvent unmatched",
  ]
}

test "a control that's added may leave its samples with the flag for their solvent" {
  var plate = short_series()
  plate.remove(2)
  tab = open_with(plate)
  expect tab.texts(css(".notice strong")) == ["No negative control for A1–A3"]
  tab.click("Add it in A4–A6")
  expect tab.texts(css(".notice strong")) == ["No control matches the DMSO in A1–A3"]
}
