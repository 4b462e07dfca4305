import test_tabs { css, open_tab }
import ../helpers { contents, well }

with test_tabs

test "wells that lack a control are flagged, until the one that's offered is added" {
  tab = open_tab("/")
  expect tab.texts(css(".notice strong")) == ["No negative control for H1–H3"]
  expect tab.count(css(".flag")) == 3 and tab.count(well("H2", ".flag")) == 1
  tab.click("Add it in H4–H6")
  expect contents(tab, "H5") == "DMSO 1%, Kinase 2 nM, ATP 500 µM"
  expect tab.is_visible("Every sample has a matching control.") and tab.count(css(".flag")) == 0

  tab.click("Require positives too")
  expect tab.texts(css(".notice strong")) == ["No positive control for H1–H3"]
  tab.click("Add it in H7–H9")
  expect contents(tab, "H9") == "Staurosporine 5 µM, Kinase 2 nM, ATP 500 µM"
}

test "erasing a control flags all that it served" {
  tab = open_tab("/")
  tab.click("Eraser")
  tab.click("Column 11")
  expect tab.is_visible("No negative control for A1–F10") and tab.count(css(".flag")) == 63
}

test "painting a sample over the controls flags their wells too" {
  tab = open_tab("/")
  tab.click("Column 11")
  expect contents(tab, "A11") == "Compound A 100 µM, DMSO 1%, Kinase 2 nM, ATP 10 µM"
  expect tab.is_visible("No negative control for A1–F11") and tab.count(well("A11", ".flag")) == 1
}

test "the table and the inspector mark just the condition that lacks a control" {
  tab = open_tab("/")
  tab.resize(1400, 2400)
  expect tab.texts(css(".conditions tr:has(.badge) td"))[1..] == ["H1–H3", "3"]
  expect tab.count(css(".inspector .badge")) == 0
  tab.hover(well("H2"))
  expect tab.count(css(".inspector .badge")) == 1
}
