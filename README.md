# Sample Plate Layout

This is a web page for planning an experiment on a 96-well plate. You paint what each well should
hold at the end. The page checks your controls, and works backward to what to fetch, what to mix and
the order to pipette it in. It runs in your browser, with no server.

## Starting it

You need Stet and Node 22.15 or later, and the tests need Chromium too. Run these in this folder:

    stet run --watch    # serves the page, and prints the address to open
    stet prove          # proves the claims
    stet test           # runs the tests
    stet release        # writes the site to site/dist

Stet's pages are experimental. This one has been tried only in Chromium, and not with a printer or
a screen reader, or at a real bench.

## A first plate

This example tests a drug at 100, 50 and 25 µM, with two wells of each. The page has three stages,
which are the tabs at its top.

1. The page opens under **Paint**, on an example. Pick New, and then Empty plate.
2. Press "Add a sample to begin". Name it Drug, set "Volume in each well" to 50, and press Save. Its
   stock is 1,000 µM, and each well will be made up to 100 µL with Buffer.
3. Pick the Series tool, type 100 after "from", and leave the fold after "÷" at 2. Drag from A1 to
   B3. Columns 1, 2 and 3 now have 100, 50 and 25 µM.
4. The page says "No negative control for A1–B3". Press "Add it in B4–B6", and those wells get a
   blank.
5. Open **Prepare**. It has recipes for three tubes, T1 to T3. You're to fetch 41 µL of Drug stock
   and 965 µL of Buffer, of which 905 µL is needed and the rest allows for waste.
6. Open **Pipette**, and press Done as you do each of these 11 steps:

        164 µL of Buffer into T1
        41 µL of Drug stock into T1, and mix
        86 µL of Buffer into T2
        86 µL of T1 (Drug 200 µM) into T2, and mix
        55 µL of Buffer into T3
        55 µL of T2 (Drug 100 µM) into T3, and mix
        50 µL of Buffer into each of A1–B3
        100 µL of Buffer into each of B4–B6
        50 µL of T3 (Drug 50 µM) into each of A3–B3
        50 µL of T2 (Drug 100 µM) into each of A2–B2
        50 µL of T1 (Drug 200 µM) into each of A1–B1

The tubes are twice as strong as the wells, since each makes up half of its well.

Under Prepare you can also set the final volume, your pipette's limit and the allowance for waste,
and choose whether to even out the solvent and to fill the empty edge wells. Print gives a bench
sheet with the layout, the recipes and the steps. Export saves the plate as a file to open again, or
as a CSV map for a spreadsheet. New has three examples, and Help lists the keys.

## The words used here

- A **liquid** is a sample, a reagent or a control, and each of those kinds has its own **layer** on
  the plate. A **blank** is a negative control that adds nothing to its well.
- A **stock** is a liquid as you have it, before it's diluted. Its **strength** is its
  concentration.
- The **diluent**, such as Buffer, is what everything is diluted with. A well's **top-up** is what
  brings it to the final volume, beside its liquids.
- **Repeats** are wells that hold just the same, and a **condition** is a group of them.
- A **series** is a run of wells in which each is weaker than the last by the same **fold**.
- An **intermediate** is a tube in which a stock is diluted first, because the volume to take
  straight from the stock would be too small for the pipette.
- A **master mix** is a tube of several reagents that go into a well together. You ask for one by
  marking those reagents as **premixed**.
- The **solvent**, such as DMSO, is what a stock may be dissolved in. A well's **level** is the
  percentage of it that's solvent. **Evening out** adds solvent until every painted well has the
  same level.
- A **supply** is a stock, the diluent or the neat solvent. The **allowance for waste** is the extra
  percentage that you mix or fetch, for what's lost in pipetting.
- The **edge wells** are rows A and H and columns 1 and 12, which dry out in the incubator.
- A **flag** marks a sample that lacks a suitable control. A **warning** tells you of a risk, and
  you get your steps with it. A plate that's **refused** can't be made, and gets a reason instead.
- A **tick** marks a step as done.

## What is proved, in brief

A rule that's proved holds for every plate, since the compiler has shown that it must. One that's
only tested has been tried on examples, and often on random plates too.

It's proved that:

- Wells are repeats just when they match, and a sample is flagged just when it lacks a control, or
  one with its level of solvent.
- The steps bring each painted well to exactly its final volume, and give it each of its liquids
  once.
- The amounts to fetch cover every draw, with the allowance for waste on what goes straight into
  wells.
- You're warned of a supply that may run short, a volume that's too small to pipette and a master
  mix that holds over twice what it needs.
- A draw from a stock isn't counted as done once that stock's concentration has changed.
- Painting a well changes no other.

Two things are checked on every plan, by following its steps before you see them. One is that no
step overfills anything or draws more than its source holds, and that check is proved right. The
other is that each well ends at its level of solvent, and that check is only tested.

These are only tested:

- Each tube holds the concentration on its label, and so each well gets the concentration that was
  painted. Recipes are worked out in floating point, and are tested to within 1%.
- Each tube holds its own allowance for waste.
- A plate that can be made gets its steps, and not a refusal or an error.
- The screen, the bench sheet and the CSV map show the answers truly, with each step's volume and
  wells, and every flag and warning that was found.
- The page takes the pointer, the keys, files and other tabs as it should.

## The main rules, and how each is checked

The proofs are about the answers that the page works out. The last three points above apply to every
rule here.

**Wells are repeats only when their contents and concentrations all match.**

- Proved: each painted well is in exactly one condition. A condition has all the wells that match,
  and no others. Two concentrations match just when their values are equal. So 10 ÷ 2 matches 5, and
  100 ÷ 3 doesn't match 33.3333.

**A sample that lacks a control is flagged.**

- Proved: a well is flagged for a kind of control just when it needs one and the plate has none, by
  the definition under "Controls" below. So every sample without a flag has a control well, with the
  same reagents and no sample.
- Proved: "Add it" offers an empty well for each flagged one, up to three, while there are empty
  wells. It offers a positive control only if the plate has one to copy.
- Proved: "Add it" puts the control and the flagged wells' reagents in those wells, and clears that
  flag. Other flags may remain, but no well loses its control. Nothing else changes, except that it
  may add a blank to the liquids if there's none.
- Only tested: which empty wells are offered, and which control is copied, at what strength. If
  that control doesn't fit beside the reagents, it's the volume check that says so.

**No sample goes unflagged unless one of its negative controls matches its level of solvent.**

- Proved: a sample is flagged for its solvent just when it has negative controls, and none is within
  0.01 percentage point of its level. That never happens with "Even out the solvent" on. A sample
  with no flag at all has a negative control that's this close.
- These are the planned levels, worked out exactly from each stock's "Solvent in the stock". A
  control or a diluent adds no solvent to them just by being named DMSO.
- Only tested: that such a name gets a warning, as "The solvent" below describes.

**Following the steps leaves every painted well with its planned level of solvent, or very near.**

- Checked on every plan: each well has to end within a hundredth of its level, so a level of 5% may
  come out from 4.95% to 5.05%. Otherwise the planner stops with an error. It's proved that no plan
  skips this check, but the check itself is only tested.
- Proved: a plate is refused if a well has no room for the solvent that would even it out, and a
  refusal for that names just those wells.
- Proved: if any well's level is over your limit, there's a warning. It names just the wells whose
  own liquids carry too much, though evening out brings the others to the same level.
- Only tested: that no solvent is added unless it's being evened out, and none to a tube whose
  liquids carry none, and that evening out keeps a series going tube from tube, in few more steps.

**No step overfills a well or a tube, or draws more than its source holds.**

- Checked on every plan, by rehearsing its steps. If the rehearsal fails and the cause isn't a short
  supply or an overfull tube, that's a bug in the planner, which stops with an error.
- Proved: the rehearsal passes just the steps that keep this rule, and you're never given others.
  The steps start from empty wells and tubes, so this leaves out whatever you pipetted before an
  edit changed them. A plate that's refused gets no steps.
- Proved: these refusals are never mistaken: a final volume that's more than a well holds, liquids
  that add up to over the final volume, and a stock that's too weak. The last two name just the
  wells at fault. A plate with a stock that's too weak is always refused.
- Only tested: that a refusal for a short supply, or for a mix of over a liter, has the right amount
  behind it. That's the amount for this page's recipes, and thriftier ones might do with less.

**A supply with no refusal or warning is enough for every draw, and for the waste.**

- Proved: when there are steps, each amount needed is just what they draw. The amount to fetch adds
  the allowance on what goes straight into wells, rounded up. A supply "may run short" just when you
  have the first amount but not the second. Any other supply covers both.
- Only tested: that each tube holds its own allowance for waste.

**A volume too small for the pipette gets an intermediate dilution or a clear warning.**

- Proved: a step gets the "too small" warning just when it's below the pipette's limit.
- Only tested: that intermediates spare the recipes from such draws.

**No master mix holds over twice what it needs without a warning.**

- Proved: just those mixes get the warning, and it has the right amounts. A mix is always taken to
  need at least 20 µL. A tube of a single liquid never gets this warning.
- Only tested: that a mix is over a fifth larger than it needs only if a smaller one couldn't be
  pipetted, however its reagents were diluted. That includes mixes that get added solvent.

**The steps make the plate that was painted.**

- Proved: unless the plate is refused with a reason, each painted well ends at exactly its final
  volume, and the others stay dry, apart from edge wells that are to be filled. A well gets each of
  its liquids once, and nothing else but diluent and solvent. Each comes from a stock of exactly the
  right strength, or from a tube that's meant for that concentration.
- Proved: no top-up, of diluent or of solvent, is a step of 0 µL.
- Only tested: what's in the tubes, since recipes are worked out in floating point. Random plates'
  steps are followed forward. Each tube has to be mixed as its card says before it's used, match its
  label to within 1%, and keep the allowance for waste. Each well has to reach its concentrations to
  within 1%, and each liquid or master mix has to go from weak to strong. The order of the different
  liquids is tested on examples.

**A master mix gets its reagents in their listed order, and reordering them changes no volume.**

- Proved: each recipe has any added solvent first, and then its liquids as they're listed, whether
  they come from a stock or are diluted first.
- Only tested: that the steps and the card follow the recipe, after the diluent, and that the label
  has the same order.
- Only tested: that dragging a premixed reagent changes no volume anywhere. Random plates' steps are
  compared before and after.

**With "Fill the empty edge wells" on, the steps leave no edge well dry.**

- Proved: if the switch is on and there are steps, they leave liquid in every edge well, and none in
  an unpainted inner well. Each empty edge well ends at 200 µL, which the last step takes from the
  diluent, and that step gives other wells nothing. A plate with nothing painted has no steps.
- Proved: a plate is refused for overfilling its edge wells only if there are some to fill, and a
  well holds under 200 µL.
- Only tested: that the switch never changes what the steps put into a tube or a painted well.
  Random plates' steps are compared with it on and off. What's proved above of the painted wells'
  volumes and liquids holds either way.

**A draw from a stock stays ticked only while that stock has the concentration that it had then.**

- Proved: whatever is edited, such a step counts as done only if its stock has the concentration,
  the unit and the percentage of solvent that were saved with the ticks. If only colors or amounts
  on hand have changed, and the steps read the same, every tick counts.
- Only tested: that the page saves the stocks with each tick, and that undoing an edit brings back
  the ticks that it took, unless you've moved in the steps since.
- Only tested: ticks from an older page, which saved no stocks, as "Older saves" below describes.

**A click that doesn't move you in the steps never costs a tick, except an accepted "Start over".**

- Proved: going to a step puts you at that step, and gives up the ticks after it. Going to the one
  that you're at, or to one that isn't there, leaves every tick, including those that an edit took
  and that Undo would bring back.
- Only tested: that Done, Back, N, P and the list all move you in that way, and that "Start over"
  gives up every tick, even at the first step.

**Painting changes only what it's meant to.**

- Proved: painting or erasing a well leaves the others alone, and painting leaves the well's other
  layers and other reagents. Deleting a liquid takes just that one out of the wells. Reordering the
  reagents changes no well and no liquid.
- Proved: editing a liquid changes no other, and the wells keep their numbers. The exception is a
  control that becomes a blank. Its wells lose their strengths, and get 1 if it's changed back.
- Only tested: which wells a stroke covers, that a series steps down by exactly its fold, and that
  the form warns of an edit that changes what a well holds, such as a new unit.

**The CSV map has what was painted.**

- Only tested: random plates' maps are read back, cell by cell.

## Other rules, and limits

These are only tested, except where a proof is named above.

### Painting

- A well has at most one sample and one control, and any number of reagents. Painted concentrations
  are those in the finished well, in the same unit as the stock.
- A series has a whole fold from 2 to 20.
- A pinch on the plate paints, and doesn't zoom.

### Controls

- A sample's control is a well with a control in it, the same reagents at the same concentrations,
  and no sample. A negative one is always needed, and a blank counts as one. A switch asks for a
  positive one too. A well with no sample needs no control.
- A sample that has negative controls needs one of them within 0.01 percentage point of its own
  level, inclusive. One flag names all the samples that fail this, with a button that turns on "Even
  out the solvent".
- "Add it" takes no notice of levels, so it may leave its samples with that flag. It may also offer
  edge wells, even those that you've already filled, and the steps then take them to be empty.

### Names

- No two liquids may have names that differ only in case or spacing, and Open refuses a file in
  which they do. A missing space does make another name, so PEG400 may be listed beside PEG 400.
- The name of a liquid, the diluent or the solvent is shown whole, wrapped if need be, in any window
  from 320 pixels wide. A field that it's typed in can't wrap, so a long diluent or solvent is
  written out below its field, and a liquid's form has its saved name in the heading.

### Numbers, and how they're shown

- Volumes are kept to 0.01 µL. The pipette has no upper limit, since a bench has several.
- A number such as "2,500" is refused, since its comma could be a decimal point, as it's taken to be
  in "2,5".
- Where a well's concentration is given with its unit, or its level is given, "≈" marks a figure
  that isn't exact. The small numbers in the wells, the tubes' labels and the CSV map have no such
  mark.
- Sorted by Contents, the conditions go by the name of the first liquid shown, and then by its exact
  concentration, from weak to strong. The next liquid settles a tie in the same way, and a condition
  that has none comes first. A second click reverses the order.
- In the CSV map, a liquid that a well doesn't have is 0. A blank has no strength, so it's 1.

### Recipes

- Each liquid goes into its wells at one volume, from tubes that are diluted to suit, and one
  diluent tops the wells up. A series is made in tubes, each from the one before, whether or not the
  solvent is evened out.
- A tube needs what's drawn from it plus the allowance for waste, or 20 µL if that's more.
- Where a single liquid's dilution is too gentle for a tenfold intermediate, or is a step of a
  series, a larger batch is mixed instead. A volume is left too small, with a warning, only if it
  goes into a well or is the diluent of a tube that's barely diluted, as one of over 95% solvent is.
- No reagent in a master mix is under the pipette's limit, or under 1 µL. One that would be is
  diluted first, with some of the mix's diluent. That's by a round fold if one fits, so that mixes
  can share the tube, and otherwise by any fold from 1.06 up. The mix is enlarged only if that isn't
  enough, or to make its diluent measurable. One that then holds over twice what it needs gets a
  warning.
- Recipes don't take the least possible stock. They keep to round volumes, and an intermediate is at
  least 20 µL, which is mostly stock if its fold is gentle. So a plate can be refused for want of
  2 µL where 1 µL would do.

### Supplies

- Each supply has an exact amount needed and an amount to fetch. That's what goes into tubes, plus
  what goes straight into wells with the allowance added, rounded up to 0.01 µL. Both include what
  the edge wells get.
- A plate is refused if you have less than the amount needed. With less than the amount to fetch,
  you get the same steps and a warning.
- The solvent that's added is a supply of its own, such as "Neat DMSO", which is listed when it's
  used. The rules for waste and for volumes too small to pipette apply to it too. A control that's
  named DMSO is a separate stock.

### The order of the steps

- The tubes are mixed first. Then the wells get the diluent, any solvent, the samples, the controls,
  and the reagents in their listed order, each from weak to strong. Premixed reagents go in
  together, at the turn of the one that's listed first.
- Any empty edge wells are filled last, in one step of their own. There's no such step if every edge
  well is painted, or if nothing is.

### The solvent

- A plate has just one solvent, so a second, such as ethanol beside DMSO, can't be tracked. It has a
  name (at first DMSO), an amount on hand (1,000 µL), a limit in a well (1%), and a switch, "Even
  out the solvent" (off). Each liquid but a blank says what percentage of its stock is solvent (0).
  Percentages run from 0 to 100, with up to two decimals.
- A well carries the sum, over its liquids, of painted concentration ÷ stock concentration × that
  percentage. With the switch off, that's its level, and the solvent changes no volume. With it on,
  every painted well's level, a blank's too, is the most that any well carries. Levels play no part
  in which wells are repeats.
- If any well carries solvent, the line under the plate and the bench sheet give each well's level,
  and the CSV map has it in a last column. A tube that holds solvent has its percentage on its
  label.
- One warning names the wells that carry more than the limit, the highest level and the limit.
- If any well carries solvent, there's a warning for each painted liquid, other than a blank, that
  has the solvent's name and 0% solvent, and for a diluent with that name. Case and all spaces are
  ignored here, so PEG400 is PEG 400, but other names, such as Vehicle, go unnoticed. Such a name
  changes no level and no step. While there's such a warning, the page doesn't say that every sample
  has a matching control.

### Evening out the solvent

- Solvent takes the place of some diluent, so it changes no painted concentration or volume. It goes
  into a well's top-up, or into tubes with a liquid that carries solvent, master mixes included.
  Other liquids' tubes get none, since it could harm cells.
- A stock with only a trace of solvent may be mixed in much more. One that's 1% DMSO can end up in a
  tube that's 50%, with no warning.
- To keep the work small, a liquid's own tubes are first brought to one percentage of solvent, as
  high as all its wells allow, so that one tube of diluted solvent serves a whole series. The top-up
  takes what's still lacking. Only what it can't take goes into a master mix, or into a second tube
  of the same concentration. A well that lacks under a thousandth of its level gets no more.
- The liquids take their solvent in the order that they're pipetted in, but for the premixed
  reagents, whose places in the list don't count. So dragging one reagent past another can move the
  solvent between their tubes only if neither is premixed.
- Solvent that's added to a master mix goes in by itself, or with the reagents that carry some and
  have to be diluted first. If that would make the mix over 6% larger than it must be, it dilutes
  the reagents that carry some in whatever way keeps the mix small, even one that's measurable as it
  is.
- A well's room is its top-up, plus each solvent-carrying liquid's volume in the well less the stock
  in that volume. If the solvent that a well lacks exceeds its room, the plate is refused. Those
  wells are named once the plate's volumes fit and its stocks are strong enough.

### The edge wells

- With "Fill the empty edge wells" on, each edge well that isn't painted gets 200 µL of the diluent
  and nothing else, whatever the final volume. The switch is off in a new plate and in the examples.
- If there are edge wells to fill and a well holds under 200 µL, the plate is refused, and you're
  told to turn the switch off. They're never given less instead.
- These wells count as unpainted. They aren't a condition or a control, they have no level of
  solvent, and the CSV map leaves them out. Under Pipette they're hatched.

### Your place in the steps

- An edit unticks the first step that it changes, and all that follow. A step changes if it's
  reworded, as by a new name for a liquid, the diluent or the solvent, or by a new order within a
  master mix. It also changes if it draws from a stock that has a new concentration, unit or
  percentage of solvent. A stock's color or amount on hand unticks nothing while the plate can be
  made.
- "Start over" asks first, and so does a click in the list that would move you more than one step.
  Done, Back, N and P never ask. Each click on Done ticks a step, even in a double click.

### Saving, and Undo

- The browser keeps one plate, and your place in its steps. The solvent's settings, each stock's
  percentage of it and the edge wells' switch are saved, exported and undone with the plate.
- If you replace the plate, Undo brings it back with your place, until you reload, change it in
  another tab or make 200 more changes.
- New doesn't ask before replacing an unchanged example, even one with ticks.

### Older saves

- Ticks that were saved without their stocks count as far as the steps read the same. They're taken
  to be for the stocks that the plate has now.
- Plates, files and places from before the solvent was tracked open with none in any stock, and with
  the steps and ticks that they had. That includes a place in the opening example as it was then.
- Whatever was saved before the edge wells could be filled opens with that switch off.
- A plate in which two liquids share a name opens if the browser already keeps it.
- If an older page had you make a master mix out of its listed order, the first step that now
  differs is unticked, with all that follow.

## The code

The code is in site/src. rules/ has the rules and their claims, with no vars or views, and its
folder proofs/ has the lemmas and loop invariants. state/ has the vars, and views/ draws them.

Start at rules/plan.stet. The claims of `plan_for` are what a plan promises, in terms that
promises.stet defines, and its body goes through these stages:

| Stage | Where it is, in rules/ |
|-|-|
| Refuse a plate that can't be made as it's painted. | obstacles.stet, solvent_room.stet |
| Work backward to what each well gets, and to the tubes. | preparation.stet |
| Turn that into steps. | plan_steps.stet |
| List what to fetch. | supplies.stet |
| Check the steps, without the planner's help. | steps.stet, solvent_check.stet |
| Find the master mixes that are too large. | oversized.stet |

preparation.stet calls on portions.stet for what each well gets, evening.stet for where the solvent
goes, and recipes.stet for the tubes. Three more files each have the whole of one subject:

- rules/order.stet has the order that's pipetted, and the one that settles the volumes.
- rules/names.stet says when two names count as the same.
- state/older_saves.stet lists what older pages saved, and how each of those opens.

In the code, a strength is always a concentration, a level is a well's percentage of solvent, and a
share is a fraction from 0 to 1. A tube's `solvent_dilution` counts tenfold steps from neat solvent,
so a larger one means less solvent.

A file's tests are beside it, in a .tests file. The helpers that they share are in testing/:
painting and plates build plates, random_plates draws them from a seed, answers and page read the
results back, and model follows a plan's steps as a technician would. That model, the spec functions
and the two checks of the steps may look like copies of the planner. Keep them apart from it, or one
slip would change both.

The page uses Stet's look, icons, data_table, sortable, undo, uploads, dialog, menus, tabs, toasts,
tooltips and shortcuts. It leaves these:

- data_table's grid, for the plate, whose wells are painted in strokes and not edited as text.
- panes, since the columns have to fold into one on a phone.
- zoomable, since a drag on the plate paints and can't also pan.
