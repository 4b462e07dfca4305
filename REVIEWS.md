# Reviews

## 2027-01-08, of e25bcd9

Two bugs, both in the page. I found no wrong recipe, volume, repeat or flag.

### What I tried

- 250,000 random plates with a bench's numbers, series, master mixes, evened solvent and edge wells,
  through the tests' own model of following the steps. None was wrong or stopped the planner.
- 500 more in Chromium, following the bench sheet's words with a separate script. Volumes and
  amounts needed were exact, and concentrations and solvent were within 0.4% of what was painted.
- Two tabs, full storage, Undo after replacing a plate, edits in the middle of the steps, held keys,
  and shortcuts while a dialog or a menu is open.
- Exporting and opening a plate, a file that's cut short or empty, odd names, the steepest series,
  and the opening example's sheet as a PDF. A stroke on a plate of 2,627 steps took under a second.

### Bugs

**1. A click on the step that she's already at throws away the ticks that Undo would bring back.**

- Input: in the opening example, tick 30 steps. Under Paint, click G4, as if by accident. Pipette
  now says "Step 3 of 82", and warns that 28 steps are unticked. Click the highlighted step 3 in the
  list, and then Undo.
- Right answer: "Step 31 of 81", which is what Undo gives without that click. README.md says that
  Undo brings ticks back, and the click neither ticked a step nor moved her.
- What it did: the click asked nothing, and removed the warning "Check what you've already
  pipetted". Undo gave "Step 3 of 81" with no warning, so the page has her pipette 28 steps again.

**2. "Stocks to fetch" cuts names short, so that different stocks read the same.**

- Input: add the samples Patient_serum_001 and Patient_serum_002 (1,000 µM, 50 µL a well), and paint
  them at 400 µM in A1 and 50 µM in A2. Open Prepare in a window 1,400 pixels wide.
- Right answer: a list that says which stock takes 44 µL and which 5.5 µL. The form allows names of
  40 characters, and these have 17.
- What it did: both rows read "Patient_serum_… stock, 1,000 µM", and pointing at one shows no more.
  Hydroxychloroquine is cut too. The bench sheet has these names in full.

### For the owner to decide

Each of these follows README.md or looks deliberate, but could hurt a user. I saw them all.

1. **Should a control that's named for the solvent count as solvent?** Paint Drug (10,000 µM, 100%
   solvent) at 100 µM, and a negative control "DMSO" (a 100% stock, with "Solvent in the stock" left
   at 0) at 1%. The flag's button evens out the solvent, and the control then gets 2% DMSO against
   the sample's 1%. The page says "Total DMSO 1%" and "Every sample has a matching control".
   Likewise, a diluent named DMSO makes a well of pure DMSO that reads 1%.
2. **Should a trace of solvent in a stock let its tube take any amount?** Beside that Drug, even out
   a positive control Antibody (1,000 µM, 1% solvent, 2 µL a well) at 1 µM. It's mixed in 50% DMSO
   with no warning, though its well has 98 µL of top-up that could take the solvent.
3. **Should "Add it" offer edge wells that she has already filled?** Take the edge ticket's case 1
   with a final volume of 200 µL, tick all 5 steps, and press "Add it in G12, H1–H2". Those wells
   show 0 µL, and the next step adds 200 µL, which makes 400 µL in wells that hold 360. There's only
   the usual warning that the plan has changed.
4. **Should one Done after a stray edit cost her place?** In bug 1, press Done where it clicks the
   list. Undo then gives step 3, and not step 31.
5. **Should New ask when an example has ticks?** At step 11 of the opening example, picking another
   example asks nothing, and after a reload her place is gone.
6. **Should a replaced plate outlast an edit in another tab?** Replace a plate, and rename the new
   one in a second tab. Undo is then disabled in the first, and the old plate is gone.
7. **Should a single liquid's oversized tube get a warning, as a master mix does?** Enzyme (100 µM,
   1 µL a well) at 0.9 µM in three wells puts 2.7 µL of stock into them, but takes 18 µL. With 10 µL
   on hand it's refused, and the reason gives no way out.

## 2027-01-08, a second review, of 5829863

Two more bugs, both about order. Neither changes a volume or a concentration. The code is as it was
for the review above, so its two bugs and seven questions are still open.

### What I tried

- 200,000 random plates at the limits, through the tests' own model of following the steps: up to 24
  liquids, 0.1 µL a well, top-ups of 0 or 0.01 µL, and stocks that are barely diluted or nearly all
  solvent. None was wrong or stopped the planner.
- In Chromium: bench sheets with up to 80 samples as PDFs, printing in dark mode, windows from 320
  to 1,400 pixels wide, touch, double clicks, sorting the conditions, and reordering the reagents.
- Oddly spelled numbers, plate files that were edited by hand or saved in another encoding, blocked
  storage, and a tab that was frozen, or left and brought back, while another changed the plate.
- 3,000 random clicks, strokes and keys across two tabs gave no error. With 116 liquids and 2,292
  steps, the slowest thing that I timed was opening the bench sheet, at about a second.

### Bugs

**1. Premixed reagents aren't pipetted in their listed order, though the list says that they are.**

- Input: open the qPCR example, and drag Primers above SYBR mix. Under the list, the page says
  "They're pipetted in this order."
- Right answer: Primers goes into the master mix first. This list is her only way to set an order,
  and the order within a mix can matter, as when an enzyme has to go in after its buffer.
- What it did: step 34 still puts SYBR mix into T17, and step 35 Primers.
- It also happens without a drag. In a fresh qPCR example, delete Kidney cDNA, and set Primers to
  4 µL a well. Add a premixed reagent Taq at 1 µL a well, and paint the whole plate with it. The
  list reads SYBR mix, Primers, Taq. Steps 27 to 30 put Water, Taq, SYBR mix and Primers into T14,
  so the enzyme goes into plain water, and dragging can't change that.

**2. Sorting the conditions by Contents scrambles a dilution series.**

- Input: in the qPCR example, click the heading Contents.
- Right answer: each liquid's conditions from weak to strong, as a test expects of 5, ≈6.67 and
  10 µM. So Standard should run 1, 10, 100 and on up to 1,000,000 copies/µL.
- What it did: Standard runs 1; 1,000; 1,000,000; 10; 10,000; 100; 100,000. Liver cDNA's weakest,
  40 ng/mL, comes after its strongest, 5 µg/mL. In the opening example, Compound A's ≈5.08 nM is
  between its ≈3.7 µM and its ≈11.1 µM.

### For the owner to decide

Each of these looks deliberate, but could hurt a user. I saw them all.

1. **Should a double click on Done tick two steps?** In the opening example, one takes her from
   step 1 to step 3, so T1 never gets its DMSO unless she notices. A key that's held down is kept
   from doing the same.
2. **Should a pinch on the plate paint it?** At a phone's width, spread two fingers from D5 and D7
   of the opening example, to read the small numbers. Nothing zooms, and the first finger replaces
   Compound B with Compound A at 100 µM along its way. Undo mends it, if she notices.
3. **Should a new name cost her place?** At step 61 of the opening example, renaming Compound A puts
   her at step 4, and renaming the diluent at step 1. She's told afterward that "The plan has
   changed", though no volume has. README.md's list of what unticks a step doesn't have names.
4. **Should the page take its own figures back?** Paint Compound A at 5,000 µM, and the advice is
   "at most 2,500 µM". Typing 2,500 is refused with "Enter a concentration from 0.0001 to a
   billion". The comma is refused on purpose, since it could be a decimal point, but neither the
   page nor README.md says so.
