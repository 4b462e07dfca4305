import json
import test_tabs { BrowserTab, css, open_tab }
import ../rules/examples { Example }
import ../rules/ticks { Ticked }
import ../testing/page { contents, edit_liquid, enter, instruction, open_with, tick, well }
import ../testing/plates { small_plate }

with test_tabs

test "the pipetting order is the one worked out by hand" {
  tab = open_with(small_plate())
  tick(tab, 0)
  expect tab.texts(css(".step-words")) == [
    "18 µL of Buffer into T1",
    "2 µL of Drug stock into T1, and mix",
    "171.5 µL of Buffer into T2",
    "3.5 µL of T1 (Drug 1,000 µM) into T2, and mix",
    "55 µL of Buffer into T3",
    "55 µL of T2 (Drug 20 µM) into T3, and mix",
    "40 µL of Buffer into each of A1–B2",
    "50 µL of T3 (Drug 10 µM) into each of A2–B2",
    "50 µL of T2 (Drug 20 µM) into each of A1–B1",
    "10 µL of Dye stock into each of A1–B2",
  ]
}

test "her place is kept through a reload, and the keys stop at either end" {
  tab = open_with(small_plate())
  tick(tab, 7)
  tab.reload()
  tab.click("Pipette")
  expect instruction(tab) == "Step 8 of 10 | 50 µL of T3 (Drug 10 µM) | into each of A2–B2"
  for _ in 0..4 { tab.press("n") }
  expect instruction(tab) == "The plate is ready." and tab.is_disabled("Done")
  tab.click("Back")
  expect instruction(tab).starts_with("Step 10 of 10")
  for label in ["Start over", "Go to step 1"] { tab.click(label) }
  tab.press("p")
  expect instruction(tab).starts_with("Step 1 of 10")
}

test "a tick doesn't carry over to a step that has changed" {
  tab = open_with(small_plate())
  tick(tab, 7)
  tab.click("Prepare")
  enter(tab, "Allowance for waste", "20")
  tab.click("Pipette")
  expect instruction(tab).starts_with("Step 3 of 10")
    and tab.has_text(css(".alert"), "unticks 5 steps")
  tab.click("Undo")
  expect instruction(tab).starts_with("Step 8 of 10") and tab.count(css(".alert")) == 0
}

test "a step that's too small says so when its turn comes" {
  var plate = small_plate()
  plate.settings.pipette_minimum = 11
  tab = open_with(plate)
  tab.click("Pipette")
  tab.click("10 10 µL of Dye stock into each of A1–B2 Too small")
  tab.click("Go to step 10")
  expect tab.is_visible("Too small for your pipette") and tab.count(css("#steps .badge")) == 1
}

test "the wells fill and the tubes empty as the steps are done" {
  tab = open_with(small_plate())
  tick(tab, 8)
  expect ["A1", "A2", "A3"].map(it => contents(tab, it)) == ["40 µL", "90 µL", "0 µL"]
  expect tab.texts(well("B2")) == ["90"] and tab.count(well("B2", ".band")) == 2
  expect tab.count(css(".well.target")) == 2 and tab.count(css("#well-12.target")) == 1
  expect tab.attribute(css(".slot.source"), "aria-label") == "120 µL in T2 (Drug 20 µM)"

  // The buffer is 40 of the well's 100 µL, and the tube's height is the root of 120 / 500.
  expect tab.attribute(well("A1", ".band"), "style")?.contains("height: 40%") == true
  expect tab.attribute(css(".slot.source .fill"), "style")?.contains("height: 49%") == true
}

test "holding N down ticks just one step" {
  tab = open_with(small_plate())
  tick(tab, 0)
  tab.key_down("n")
  for _ in 0..5 { tab.key_repeat("n") }
  tab.key_up("n")
  expect instruction(tab).starts_with("Step 2 of 10")
}

test "no key that's held down moves her place by more than a step" {
  tab = open_with(small_plate())
  tick(tab, 4)
  for (button, held, step) in [
    ("Done", "p", 4),
    ("Done", "n", 5),
    ("Done", "enter", 6),
    ("Back", "enter", 5),
    ("Done", "space", 6),
    ("Back", "space", 5),
  ] {
    tab.focus(button)
    tab.key_down(held)
    for _ in 0..2 { tab.key_repeat(held) }
    tab.key_up(held)
    expect instruction(tab).starts_with("Step {step} of 10")
  }
}

test "the rack shows how much is in each tube, without a pointer" {
  tab = open_with(small_plate())
  tick(tab, 8)
  expect tab.texts(css(".slot small")) == ["T1", "16.5", "T2", "120", "T3", "10"]
}

test "a stock's new concentration unticks the steps from its first draw on, until that's undone" {
  set_time_limit(120s)
  tab = open_with(small_plate())
  tick(tab, 7)
  edit_liquid(tab, "Drug", "Stock concentration", "20000")
  expect instruction(tab) == "Step 2 of 10 | 2 µL of Drug stock | into T1, and mix"
  expect tab.has_text(css(".alert"), "unticks 6 steps")
  tab.click("Undo")
  expect instruction(tab).starts_with("Step 8 of 10") and tab.count(css(".alert")) == 0

  for label in ["Paint", "Edit Drug", "rose", "Save", "Pipette"] { tab.click(label) }
  edit_liquid(tab, "Drug", "Stock on hand", "2")
  expect instruction(tab).starts_with("Step 8 of 10") and tab.count(css(".alert")) == 0
}

test "a stock's new unit unticks its draw, in every tab and after a reload" {
  set_time_limit(120s)
  tab = open_with(small_plate())
  tick(tab, 2)
  other = open_tab("/")
  other.click("Pipette")
  edit_liquid(other, "Drug", "Unit", "mM")
  expect instruction(tab).starts_with("Step 2 of 10")
  tab.reload()
  tab.click("Pipette")
  expect tab.has_text(css(".alert"), "unticks 1 step.")

  // Once she has drawn from the new stock, it's going back to the old one that unticks the step.
  tab.click("Done")
  expect instruction(other).starts_with("Step 3 of 10")
  other.click("Undo")
  expect instruction(tab).starts_with("Step 2 of 10")
}

test "a new name unticks the steps from the first that it rewords, until that's undone" {
  set_time_limit(120s)
  tab = open_tab("/")
  tick(tab, 60)
  edit_liquid(tab, "Compound A", "Name", "Imatinib")
  expect instruction(tab).starts_with("Step 4 of 81")
    and tab.has_text(css(".alert"), "unticks 57 steps")
  tab.click("Undo")
  expect instruction(tab).starts_with("Step 61 of 81") and tab.count(css(".alert")) == 0

  tab.click("Prepare")
  enter(tab, "Diluent", "PBS")
  tab.click("Pipette")
  expect instruction(tab).starts_with("Step 1 of 81")
    and tab.has_text(css(".alert"), "unticks 60 steps")
  tab.click("Undo")
  expect instruction(tab).starts_with("Step 61 of 81") and tab.count(css(".alert")) == 0
}

fn click_step(tab: BrowserTab, number: Int) {
  tab.click(css(".step-words", text: tab.texts(css(".step-words"))[number - 1]))
}

test "a click in the list asks first just when it would move her more than a step" {
  set_time_limit(120s)
  tab = open_with(small_plate())
  tick(tab, 7)
  number = each(6..=10)
  click_step(tab, number)
  if number is 6 | 10 {
    expect tab.has_text(css("dialog"), "You're at step 8 of 10. This puts you at step {number},")
    tab.click("Cancel")
    expect instruction(tab).starts_with("Step 8 of 10")
    click_step(tab, number)
    tab.click("Go to step {number}")
  }

  expect tab.count(css("dialog")) == 0 and instruction(tab).starts_with("Step {number} of 10")
}

test "Start over always asks, and declining changes nothing, whatever keys she has pressed" {
  set_time_limit(120s)
  (count, place) = each(
    (1, "You're at step 2 of 10."),
    (7, "You're at step 8 of 10."),
    (10, "You've done the last step, step 10."),
  )
  tab = open_with(small_plate())
  tick(tab, count)
  saved = tab.stored(:local, "ticked-steps")
  tab.click("Start over")
  expect tab.has_text(css("dialog"), "{place} This puts you at step 1,")
  for pressed in ["n", "p", "p", "escape"] { tab.press(pressed) }
  expect tab.stored(:local, "ticked-steps") == saved
  for label in ["Start over", "Go to step 1"] { tab.click(label) }
  expect instruction(tab).starts_with("Step 1 of 10")
}

test "accepting ticks nothing if another tab has changed the plate since she was asked" {
  set_time_limit(120s)
  tab = open_with(small_plate())
  tick(tab, 7)
  other = open_tab("/")
  click_step(tab, 10)
  edit_liquid(other, "Drug", "Stock concentration", "20000")
  tab.click("Go to step 10")
  expect instruction(tab).starts_with("Step 2 of 10")
  expect tab.has_text(css("body"), "so you haven't been moved.")
}

// She has ticked 30 steps of the opening example, and then painted G4 by accident.
fn after_stray_edit() -> BrowserTab {
  tab = open_with(Example.dose_response.experiment())
  tab.resize(1400, 4000)
  tick(tab, 30)
  for target in ["Paint", well("G4"), "Pipette"] { tab.click(target) }
  expect instruction(tab).starts_with("Step 3 of 82")
    and tab.has_text(css(".alert"), "unticks 28 steps")
  tab
}

test "a click on the step that she's at leaves the ticks that Undo can bring back" {
  set_time_limit(120s)
  tab = after_stray_edit()
  click_step(tab, 3)
  expect tab.count(css("dialog")) == 0 and tab.has_text(css(".alert"), "unticks 28 steps")
  tab.click("Undo")
  expect instruction(tab).starts_with("Step 31 of 81") and tab.count(css(".alert")) == 0
}

test "really moving gives those ticks up" {
  set_time_limit(120s)
  tab = after_stray_edit()
  for label in ["Done", "Undo"] { tab.click(label) }
  expect instruction(tab).starts_with("Step 3 of 81")
}

// Her ticks agree with the plan for `done` steps, and go on for two that it doesn't have.
fn with_outdated_ticks(done: Int) -> BrowserTab {
  tab = open_with(small_plate())
  tick(tab, 0)
  ticked = tab.texts(css(".step-words"))[..done] + [Text("One that was"), Text("Another")]
  tab.store(:local, "ticked-steps", json.encode(Ticked(small_plate(), ticked)))
  expect tab.has_text(css(".alert"), "unticks 2 steps")
  tab
}

// If it moves her, she's put back.
fn expect_no_tick_lost(tab: BrowserTab, act: fn()) {
  (place, saved) = (instruction(tab), tab.stored(:local, "ticked-steps"))
  act()
  if tab.count(css("dialog")) > 0 { tab.press("escape") }
  expect (tab.stored(:local, "ticked-steps") == saved) == (instruction(tab) == place)
  tab.store(:local, "ticked-steps", saved)
}

test "no click or key costs her a tick unless it moves her, wherever she is" {
  set_time_limit(120s)
  tab = with_outdated_ticks(each(0, 4, 10))
  for number in 1..=10 { expect_no_tick_lost(tab, () => click_step(tab, number)) }
  for pressed in ["n", "p"] { expect_no_tick_lost(tab, () => tab.press(pressed)) }
  for label in ["Back", "Done", "Start over", "Pipette", "Print"] {
    if tab.is_enabled(label) { expect_no_tick_lost(tab, () => tab.click(label)) }
  }
}

test "Start over gives up the ticks that an edit took, even at the first step" {
  set_time_limit(120s)
  tab = with_outdated_ticks(each(0, 4))
  for label in ["Start over", "Go to step 1"] { tab.click(label) }
  expect instruction(tab).starts_with("Step 1 of 10") and tab.count(css(".alert")) == 0
  expect tab.is_disabled("Start over")
}
