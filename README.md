# Sample Plate Layout

A page for planning an experiment on a 96-well plate. You paint what each well should hold at the
end. It checks the controls, and works backward to what to mix and the order to pipette it in.

1. **Paint.** Add samples, reagents and controls, and brush them on in separate layers. With the
   Series tool, drag along a row to make stepwise dilutions. Identical wells are grouped as repeats,
   and those that lack a control are flagged, usually with a button that adds it.
2. **Prepare.** Set the final volume, your pipette's limit and an allowance for waste. You get a
   recipe for each tube, and a list of the stocks to fetch.
3. **Pipette.** Tick off the steps as the wells fill on the screen, or print a bench sheet.

The browser keeps one plate, and your place in its steps. Export saves a plate as a file or as a CSV
map, New has three examples, and Help lists the keys. There's no server.

    stet run --watch    # serves the page, and prints its address
    stet prove          # proves the claims
    stet test           # runs the tests, which need Node 22.15 and Chromium
    stet release        # writes the site to site/dist

Stet's pages are experimental. This one has been tried only in Chromium, and not with a printer or
a screen reader, or at a real bench.

## The rules, and how each is checked

**Wells are repeats only when their contents and concentrations all match.** It's proved that a
condition has all the wells that match it and no others, and that each painted well is in exactly
one. Concentrations are exact fractions, so 100 ÷ 3 doesn't match 33.3333. That a value matches
however it was reached, as 10 ÷ 2 does 5, is only tested.

**A sample that lacks a control is flagged.** It's proved that a kind of control is reported missing
for a well just when it's needed and the plate has none, by the definition below. It's also proved
that no sample passes without a control well that has its reagents and no sample. Which controls
count as negative or positive, and gathering the reports into flags, are only tested.

**No step overfills a well or a tube, or draws more than its source holds.** This is checked for
every plan, by rehearsing its steps. It's proved that the rehearsal passes exactly the safe lists of
steps, and that no other list leaves the planner. A plate that can't be made gets a reason, and no
steps. That a plate which can be made does get its steps is only tested.

**A volume too small for the pipette gets an intermediate dilution or a clear warning.** It's proved
that a plan's list of warnings has exactly its steps that are below the pipette's limit. That
intermediates spare the recipes from such draws is only tested.

**The steps make the plate that was painted.** This is only tested. Random plates' steps are
followed forward, and each well has to reach its final volume exactly and each concentration to
within 1%, with the allowance for waste left in every tube.

What the page draws, and how it takes the pointer, the keys, files and other tabs, is only tested.

## What the brief left open

- A well has at most one sample and one control, and any number of reagents. Painted concentrations
  are those in the finished well, in the same unit as the stock.
- A sample's control is a well with a control in it, the same reagents at the same concentrations,
  and no sample. A negative one is always needed, and a blank counts as one. A switch asks for a
  positive one too. A well with no sample needs no control.
- Each liquid goes into its wells at one volume, from tubes that are diluted to suit, and one
  diluent tops the wells up. The solvent that a stock carries with it, such as DMSO, isn't tracked.
- A series has a whole fold from 2 to 20, and is made in tubes, each from the one before.
- The tubes are mixed first. Then the wells get the diluent, the samples, the controls, and the
  reagents in their listed order, each from weak to strong. Premixed reagents go in together.
- The allowance for waste is added to every tube, and no tube has under 20 µL. It isn't added to a
  stock or the diluent, which are drawn straight from their own containers.
- Where a dilution is too gentle for a tenfold intermediate, or is a step of a series, a larger
  batch is mixed instead. The warning is for a volume that goes into a well, or for the diluent of
  a stock that's barely diluted.
- Volumes are kept to 0.01 µL. The pipette has no upper limit, since a bench has several.

## The code

site/src/rules has the rules and their claims, with no vars or views. Start at plan.stet.
site/src/state has the vars, and site/src/views draws them.

The page uses Stet's look, icons, data_table, sortable, undo, uploads, dialog, menus, tabs, toasts,
tooltips and shortcuts. It leaves these:

- data_table's grid, for the plate, whose wells are painted in strokes and not edited as text.
- panes, since the columns have to fold into one on a phone.
- zoomable, since a drag on the plate paints and can't also pan.
