# Reviews

## 2027-01-08, of e25bcd9

Two bugs, both in the page. I found no wrong recipe, volume, repeat or flag.

### What I tried

- 250,000 random plates with a bench's numbers, series, master mixes, evened solvent and edge wells,
  through the tests' own model of following the steps. None was wrong or stopped the planner.
- 500 more in Chromium, following the bench sheet's words with a separate script. Volumes and
  amounts needed were exact, and concentrations and solvent were within 0.4% of what was painted.
- Two tabs, full storage, Undo after replacing a plate, edits in the middle of the steps, held keys,
  and shortcuts while a dialog or a menu is open.
- Exporting and opening a plate, a file that's cut short or empty, odd names, the steepest series,
  and the opening example's sheet as a PDF. A stroke on a plate of 2,627 steps took under a second.

### Bugs

**1. A click on the step that she's already at throws away the ticks that Undo would bring back.**

- Input: in the opening example, tick 30 steps. Under Paint, click G4, as if by accident. Pipette
  now says "Step 3 of 82", and warns that 28 steps are unticked. Click the highlighted step 3 in the
  list, and then Undo.
- Right answer: "Step 31 of 81", which is what Undo gives without that click. README.md says that
  Undo brings ticks back, and the click neither ticked a step nor moved her.
- What it did: the click asked nothing, and removed the warning "Check what you've already
  pipetted". Undo gave "Step 3 of 81" with no warning, so the page has her pipette 28 steps again.

**2. "Stocks to fetch" cuts names short, so that different stocks read the same.**

- Input: add the samples Patient_serum_001 and Patient_serum_002 (1,000 µM, 50 µL a well), and paint
  them at 400 µM in A1 and 50 µM in A2. Open Prepare in a window 1,400 pixels wide.
- Right answer: a list that says which stock takes 44 µL and which 5.5 µL. The form allows names of
  40 characters, and these have 17.
- What it did: both rows read "Patient_serum_… stock, 1,000 µM", and pointing at one shows no more.
  Hydroxychloroquine is cut too. The bench sheet has these names in full.

### For the owner to decide

Each of these follows README.md or looks deliberate, but could hurt a user. I saw them all.

1. **Should a control that's named for the solvent count as solvent?** Paint Drug (10,000 µM, 100%
   solvent) at 100 µM, and a negative control "DMSO" (a 100% stock, with "Solvent in the stock" left
   at 0) at 1%. The flag's button evens out the solvent, and the control then gets 2% DMSO against
   the sample's 1%. The page says "Total DMSO 1%" and "Every sample has a matching control".
   Likewise, a diluent named DMSO makes a well of pure DMSO that reads 1%.
2. **Should a trace of solvent in a stock let its tube take any amount?** Beside that Drug, even out
   a positive control Antibody (1,000 µM, 1% solvent, 2 µL a well) at 1 µM. It's mixed in 50% DMSO
   with no warning, though its well has 98 µL of top-up that could take the solvent.
3. **Should "Add it" offer edge wells that she has already filled?** Take the edge ticket's case 1
   with a final volume of 200 µL, tick all 5 steps, and press "Add it in G12, H1–H2". Those wells
   show 0 µL, and the next step adds 200 µL, which makes 400 µL in wells that hold 360. There's only
   the usual warning that the plan has changed.
4. **Should one Done after a stray edit cost her place?** In bug 1, press Done where it clicks the
   list. Undo then gives step 3, and not step 31.
5. **Should New ask when an example has ticks?** At step 11 of the opening example, picking another
   example asks nothing, and after a reload her place is gone.
6. **Should a replaced plate outlast an edit in another tab?** Replace a plate, and rename the new
   one in a second tab. Undo is then disabled in the first, and the old plate is gone.
7. **Should a single liquid's oversized tube get a warning, as a master mix does?** Enzyme (100 µM,
   1 µL a well) at 0.9 µM in three wells puts 2.7 µL of stock into them, but takes 18 µL. With 10 µL
   on hand it's refused, and the reason gives no way out.
