import test_tabs { open_tab }

test "each liquid keeps its own concentration, which starts from what's on the plate"
    with test_tabs {
  tab = open_tab("/")
  expect tab.value("Concentration in the well") == "100"
  tab.type("Concentration in the well", "7.5")
  tab.click("Paint with Kinase")
  expect tab.value("Concentration in the well") == "2"
  tab.click("Paint with Compound A")
  expect tab.value("Concentration in the well") == "7.5"
}
