# Sample Plate Layout

A page for planning an experiment on a 96-well plate. You paint what each well should hold at the
end. It checks the controls, and works backward to what to mix and the order to pipette it in.

1. **Paint.** Add samples, reagents and controls, and brush them on in separate layers. With the
   Series tool, drag along a row to make stepwise dilutions. Identical wells are grouped as repeats,
   and those that lack a control are flagged, usually with a button that adds it. So are those whose
   solvent, such as DMSO, no control matches.
2. **Prepare.** Set the final volume, your pipette's limit, an allowance for waste, and whether to
   even out the solvent and to fill the empty edge wells. You get a recipe for each tube, and a list
   of the stocks to fetch.
3. **Pipette.** Tick off the steps as the wells fill on the screen, or print a bench sheet.

The browser keeps one plate, and your place in its steps. If you replace the plate, Undo brings both
back until you reload, change it in another tab or make 200 more changes. Export saves a plate as a
file or as a CSV map, New has three examples, and Help lists the keys. There's no server.

    stet run --watch    # serves the page, and prints its address
    stet prove          # proves the claims
    stet test           # runs the tests, which need Node 22.15 and Chromium
    stet release        # writes the site to site/dist

Stet's pages are experimental. This one has been tried only in Chromium, and not with a printer or
a screen reader, or at a real bench.

## The rules, and how each is checked

The proofs are about the answers that the page works out. Three things are only tested, for every
rule below:

- That a plate which can be made gets its steps, and not a refusal or an error.
- That the screen and the bench sheet show those answers truly, with each step's volume and wells,
  and every flag and warning that was found.
- How the page takes the pointer, the keys, files and other tabs.

**Wells are repeats only when their contents and concentrations all match.**

- Proved: each painted well is in exactly one condition, which is a group of repeats. A condition
  has all the wells that match, and no others. Two concentrations match just when their values are
  equal. So 10 ÷ 2 matches 5, and 100 ÷ 3 doesn't match 33.3333.

**A sample that lacks a control is flagged.**

- Proved: a well is flagged for a kind of control just when it needs one and the plate has none, by
  the definition below. So every sample without a flag has a control well, with the same reagents
  and no sample.
- Proved: "Add it" offers an empty well for each flagged one, up to three, while there are empty
  wells. It offers a positive control only if the plate has one to copy.
- Proved: "Add it" puts the control and the flagged wells' reagents in those wells, and clears that
  flag. Other flags may remain, but no well loses its control. Nothing else changes, except that it
  may add a blank to the liquids if there's none.
- Only tested: which empty wells are offered, and which control is copied, at what strength. If
  that control doesn't fit beside the reagents, it's the volume check that says so.

**No sample goes unflagged unless one of its negative controls matches its level of solvent.**

- Proved: a sample is flagged for its solvent just when it has negative controls, and none is within
  0.01 percentage point of its level. That never happens with "Even out the solvent" on. A sample
  with no flag at all has a negative control that's this close.
- These are the planned levels, worked out exactly from each stock's "Solvent in the stock". A
  control or a diluent adds no solvent to them just by being named DMSO.
- Only tested: that such a name gets a warning, as "The solvent" below describes.

**Following the steps leaves every painted well with its planned level of solvent, or very near.**

- Checked on every plan: each well has to end within a hundredth of its level, so a level of 5% may
  come out from 4.95% to 5.05%. Otherwise the planner stops with an error. It's proved that no plan
  skips this check, but the check itself is only tested.
- Proved: a plate is refused if a well has no room for the solvent that would even it out, and a
  refusal for that names just those wells.
- Proved: if any well's level is over your limit, there's a warning. It names just the wells whose
  own liquids carry too much, though evening out brings the others to the same level.
- Only tested: that no solvent is added unless it's being evened out, and none to a tube whose
  liquids carry none. So is that evening out keeps a series going tube from tube, in few more steps.

**No step overfills a well or a tube, or draws more than its source holds.**

- Checked on every plan, by rehearsing its steps. If the rehearsal fails and the cause isn't a short
  supply or an overfull tube, that's a bug in the planner, which stops with an error.
- Proved: the rehearsal passes just the steps that keep this rule, and you're never given others.
  The steps start from empty wells and tubes, so this leaves out whatever you pipetted before an
  edit changed them. A plate that's refused gets no steps.
- Proved: these refusals are never mistaken: a final volume that's more than a well holds, liquids
  that add up to over the final volume, and a stock that's too weak. The last two name just the
  wells at fault. A plate with a stock that's too weak is always refused.
- Only tested: that a refusal for a short supply, or for a mix of over a liter, has the right amount
  behind it. That's the amount for this page's recipes, and thriftier ones might do with less.

**A supply with no refusal or warning is enough for every draw, and for the waste.**

- Proved: when there are steps, each amount needed is just what they draw. The amount to fetch adds
  the allowance on what goes straight into wells, rounded up. A supply "may run short" just when you
  have the first amount but not the second. Any other supply covers both.
- Only tested: that each tube holds its own allowance for waste.

**A volume too small for the pipette gets an intermediate dilution or a clear warning.**

- Proved: a step gets the "too small" warning just when it's below the pipette's limit.
- Only tested: that intermediates spare the recipes from such draws.

**No master mix holds over twice what it needs without a warning.**

- Proved: just those mixes get the warning, and it has the right amounts. A mix is always taken to
  need at least 20 µL. A tube of a single liquid never gets this warning.
- Only tested: that a mix is over a fifth larger than it needs only if a smaller one couldn't be
  pipetted, however its reagents were diluted. That includes mixes that get added solvent.

**The steps make the plate that was painted.**

- Proved: unless the plate is refused with a reason, each painted well ends at exactly its final
  volume, and the others stay dry, apart from edge wells that are to be filled. A well gets each of
  its liquids once, and nothing else but diluent and solvent. Each comes from a stock of exactly the
  right strength, or from a tube that's meant for that concentration.
- Proved: no top-up, of diluent or of solvent, is a step of 0 µL.
- Only tested: what's in the tubes, since recipes are worked out in floating point. Random plates'
  steps are followed forward. Each tube has to be mixed as its card says before it's used, match its
  label to within 1%, and keep the allowance for waste. Each well has to reach its concentrations to
  within 1%, and each liquid or master mix has to go from weak to strong. The order of the different
  liquids is tested on examples.

**A master mix gets its reagents in their listed order, and reordering them changes no volume.**

- Proved: each recipe has any added solvent first, and then its liquids as they're listed, whether
  they come from a stock or are diluted first.
- Only tested: that the steps and the card follow the recipe, after the diluent, and that the label
  has the same order.
- Only tested: that dragging a premixed reagent changes no volume anywhere. Random plates' steps are
  compared before and after.

**With "Fill the empty edge wells" on, the steps leave no edge well dry.**

- Proved: if the switch is on and there are steps, they leave liquid in every edge well, and none in
  an unpainted inner well. Each empty edge well ends at 200 µL, which the last step takes from the
  diluent, and that step gives other wells nothing. A plate with nothing painted has no steps.
- Proved: a plate is refused for overfilling its edge wells only if there are some to fill, and a
  well holds under 200 µL.
- Only tested: that the switch never changes what the steps put into a tube or a painted well.
  Random plates' steps are compared with it on and off. What's proved above of the painted wells'
  volumes and liquids holds either way.

**A draw from a stock stays ticked only while that stock has the concentration that it had then.**

- Proved: whatever is edited, such a step counts as done only if its stock has the concentration,
  the unit and the percentage of solvent that were saved with the ticks. If only colors or amounts
  on hand have changed, and the steps read the same, every tick counts.
- Only tested: that the page saves the stocks with each tick, and that undoing an edit brings back
  the ticks that it took, unless you've moved in the steps since.
- Only tested: that ticks from an older page, which saved no stocks, count as far as the steps still
  read the same. They're taken to be for the stocks that the plate has now.

**A click that doesn't move you in the steps never costs a tick, except an accepted "Start over".**

- Proved: going to a step puts you at that step, and gives up the ticks after it. Going to the one
  that you're at, or to one that isn't there, leaves every tick, including those that an edit took
  and that Undo would bring back.
- Only tested: that Done, Back, N, P and the list all move you in that way, and that "Start over"
  gives up every tick, even at the first step.

**Painting changes only what it's meant to.**

- Proved: painting or erasing a well leaves the others alone, and painting leaves the well's other
  layers and other reagents. Deleting a liquid takes just that one out of the wells. Reordering the
  reagents changes no well and no liquid.
- Proved: editing a liquid changes no other, and the wells keep their numbers. The exception is a
  control that becomes a blank. Its wells lose their strengths, and get 1 if it's changed back.
- Only tested: which wells a stroke covers, that a series steps down by exactly its fold, and that
  the form warns of an edit that changes what a well holds, such as a new unit.

**The CSV map has what was painted.**

- Only tested: random plates' maps are read back, cell by cell.

## Other rules, and limits

These are only tested, except where a proof is named above.

- A well has at most one sample and one control, and any number of reagents. Painted concentrations
  are those in the finished well, in the same unit as the stock.
- A sample's control is a well with a control in it, the same reagents at the same concentrations,
  and no sample. A negative one is always needed, and a blank counts as one. A switch asks for a
  positive one too. A well with no sample needs no control.
- Each liquid goes into its wells at one volume, from tubes that are diluted to suit, and one
  diluent tops the wells up.
- A series has a whole fold from 2 to 20, and is made in tubes, each from the one before.
- The tubes are mixed first. Then the wells get the diluent, any solvent, the samples, the controls,
  and the reagents in their listed order, each from weak to strong. Premixed reagents go in
  together, at the turn of the one that's listed first. Any empty edge wells are filled last.
- A tube needs what's drawn from it plus the allowance for waste, or 20 µL if that's more.
- Each stock, and the diluent, has an exact amount needed and an amount to fetch. That's what goes
  into tubes, plus what goes straight into wells with the allowance added, rounded up to 0.01 µL.
  Less than the amount needed is refused. Less than the amount to fetch gets the same steps, and a
  warning.
- Where a single liquid's dilution is too gentle for a tenfold intermediate, or is a step of a
  series, a larger batch is mixed instead. A volume is left too small, with a warning, only if it
  goes into a well or is the diluent of a tube that's barely diluted.
- No reagent in a master mix is under the pipette's limit, or under 1 µL. One that would be is
  diluted first, with some of the mix's diluent: by a round fold if one fits, so that mixes can
  share the tube, and otherwise by any fold from 1.06 up. The mix is enlarged only if that isn't
  enough, or to make its diluent measurable. One that then holds over twice what it needs gets its
  steps, and a warning.
- Recipes don't take the least possible stock. They keep to round volumes, and an intermediate is at
  least 20 µL, which is mostly stock if its fold is gentle. So a plate can be refused for want of
  2 µL where 1 µL would do.
- Changing a stock's concentration, unit or percentage of solvent unticks the first step that drew
  from it, and all that follow. Its color or amount on hand unticks nothing while the plate can
  still be made.
- "Start over" asks first, and so does a click in the list that would move you more than one step.
  Done, Back, N and P never ask. Each click on Done ticks a step, even in a double click.
- A new name for a liquid, the diluent or the solvent unticks the first step that it rewords, and
  all that follow. So does a new order within a master mix, including a mix that an older page had
  you make out of its listed order.
- New doesn't ask before replacing an unchanged example, even one with ticks.
- A pinch on the plate paints, and doesn't zoom.
- A number with a comma, such as "2,500", is refused, since the comma could be a decimal point.
- Where a well's concentration is given with its unit, "≈" marks a figure that isn't exact. The
  small numbers in the wells, the tubes' labels and the CSV map have no such mark.
- Sorted by Contents, the conditions go by the name of the first liquid shown, and then by its exact
  concentration, from weak to strong. The next liquid settles a tie in the same way, and a condition
  that has none comes first. A second click reverses the order.
- The name of a liquid, the diluent or the solvent is shown whole, wrapped if need be, in any window
  from 320 pixels wide. A field that it's typed in can't wrap, so a long diluent or solvent is
  written out below its field, and a liquid's form has its saved name in the heading.
- No two liquids may have names that differ only in case or spacing, and Open refuses a file in
  which they do. Such a plate still opens if the browser already keeps it.
- In the CSV map, a liquid that a well doesn't have is 0. A blank has no strength, so it's 1.
- Volumes are kept to 0.01 µL. The pipette has no upper limit, since a bench has several.

### The solvent

- A plate has just one solvent, so a second, such as ethanol beside DMSO, can't be tracked. It has a
  name (at first DMSO), an amount on hand (1,000 µL), a limit in a well (1%), and a switch, "Even
  out the solvent" (off). Each liquid but a blank says what percentage of its stock is solvent (0).
  Percentages run from 0 to 100, with up to two decimals. All this is saved, exported and undone
  with the plate.
- A well carries the sum, over its liquids, of painted concentration ÷ stock concentration × that
  percentage. With the switch off, that's its level, and the solvent changes no volume. With it on,
  every painted well's level, a blank's too, is the most that any well carries. Levels play no part
  in which wells are repeats.
- If any well carries solvent, the line under the plate and the bench sheet give each well's level,
  with "≈" as for concentrations, and the CSV map has it in a last column. A tube that holds solvent
  has its percentage on its label.
- One warning names the wells that carry more than the limit, the highest level and the limit. You
  still get your steps.
- If any well carries solvent, there's a warning for each painted liquid, other than a blank, that
  has the solvent's name and 0% solvent, and for a diluent with that name. Case and spaces are
  ignored, so PEG400 is PEG 400. The levels and the steps stay as they are, but meanwhile the page
  doesn't say that every sample has a matching control. Other names, such as Vehicle, go unnoticed.
- A sample that has negative controls needs one of them within 0.01 percentage point of its own
  level, inclusive. One flag names all the samples that fail this, with a button that turns the
  switch on. "Add it" takes no notice of levels, and may leave its samples with this flag.
- With the switch on, solvent replaces some of the diluent, and every painted concentration and
  volume stays. It goes into a well's top-up, or into tubes with a liquid that carries solvent,
  master mixes included. Other liquids' tubes get none, since it could harm cells. A series is still
  made tube from tube.
- A stock with only a trace of solvent may be mixed in much more. One that's 1% DMSO can end up in a
  tube that's 50%, with no warning.
- To keep the work small, a liquid's own tubes are first brought to one level, as high as all its
  wells allow, so that one tube of diluted solvent serves a whole series. The top-up takes what's
  still lacking. Only what it can't take goes into a master mix, or into a second tube of the same
  concentration. A well that lacks under a thousandth of its level is left as it is.
- Liquids are brought to their levels in the order that they're pipetted in, but for the premixed
  reagents, whose places in the list don't count. So dragging one reagent past another can move the
  solvent between their tubes only if neither is premixed.
- Solvent that's added to a master mix goes in by itself, or with the thin reagents that carry some.
  If that would make the mix over 6% larger than it must be, it dilutes the reagents that carry some
  in whatever way keeps the mix small, even one that's measurable as it is.
- A well's room is its top-up, plus each solvent-carrying liquid's volume in the well less the stock
  in that volume. If the solvent that a well lacks exceeds its room, the plate is refused. Those
  wells are named once the plate's volumes fit and its stocks are strong enough.
- The solvent that's added is a supply of its own, such as "Neat DMSO", listed when it's used. The
  rules for amounts needed and to fetch, for waste, and for volumes too small to pipette apply to
  it. So a tube that's over 95% solvent may get a warning for its diluent. A control that's named
  DMSO is a separate stock.
- Plates, files and places from before the solvent was tracked open with none in any stock, and the
  same steps and ticks. That includes a place in the opening example as it was then.

### The edge wells

- The edge is rows A and H and columns 1 and 12, where wells dry out in the incubator. With "Fill
  the empty edge wells" on, each edge well that isn't painted gets 200 µL of the diluent and nothing
  else, whatever the final volume.
- That's one step of its own, after all the others, and the amounts needed and to fetch include it.
  There's no such step if every edge well is painted, or if nothing is.
- No step may overfill a well. So if there are edge wells to fill and a well holds under 200 µL, the
  plate is refused, and you're told to turn the switch off. They're never given less instead.
- These wells are still unpainted. They aren't a condition or a control, they have no level of
  solvent, and the CSV map leaves them out. Under Pipette they're hatched.
- "Add it" may offer edge wells, even those that you've already filled. The steps then take them to
  be empty.
- The switch is saved, exported and undone with the plate. It's off in a new plate, in the examples,
  and in whatever an older page saved.

## The code

site/src/rules has the rules and their claims, with no vars or views. Start at plan.stet. Its
folder proofs/ has the lemmas and loop invariants. site/src/state has the vars, and site/src/views
draws them.

The page uses Stet's look, icons, data_table, sortable, undo, uploads, dialog, menus, tabs, toasts,
tooltips and shortcuts. It leaves these:

- data_table's grid, for the plate, whose wells are painted in strokes and not edited as text.
- panes, since the columns have to fold into one on a phone.
- zoomable, since a drag on the plate paints and can't also pan.
