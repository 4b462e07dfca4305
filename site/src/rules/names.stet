// The rules for names. There are two ways for names to count as the same. Both ignore case, and
// they differ on purpose over a missing space.
import unicode
import ./experiment { Experiment }
import ./liquid { Liquid }
import ./solvent { most_carried }
import ./steps { Vessel }

// Two liquids' names clash only if they'd read alike. The page shows any run of spaces as one, but
// a missing space can be seen, so PEG400 may be listed beside PEG 400.
fn key_with_spaces(name: Str) -> Text { unicode.name_key(unicode.words(name).join(" ")) }

// A supply that may be the solvent only gets a warning, so it's better to match too many than to
// miss one. Here PEG400 is PEG 400.
fn key_without_spaces(name: Str) -> Text { unicode.name_key(unicode.words(name).join("")) }

// Two liquids with one name would be mistaken for each other in a recipe.
pub fn name_problem(plate: Experiment, liquid: Liquid) -> Str? {
  name = key_with_spaces(liquid.name)
  if name.is_empty() { return "Give it a name." }
  is_taken = plate.liquids.any(it => it.id != liquid.id and key_with_spaces(it.name) == name)
  if is_taken { "Another liquid has that name." } else { none }
}

// A name that two liquids have, which only a plate that didn't come through the form can.
pub fn shared_name(plate: Experiment) -> Text? {
  var seen = Map<Text, Text>()
  for liquid in plate.liquids {
    name = key_with_spaces(liquid.name)
    if seen.get(name) is some(first) { return first }
    seen[name] = liquid.name
  }

  none
}

// The supplies that are named for the solvent, but add none to the levels. A name can't settle
// what's in a stock, so these are only warned of.
pub fn uncounted_supplies(plate: Experiment) -> List<Vessel> {
  solvent = key_without_spaces(plate.settings.solvent)
  var found = plate.liquids
    .filter(it => it.role != :blank and it.solvent == 0 and key_without_spaces(it.name) == solvent)
    .filter(it => plate.wells.any(well => well.concentration_of(it.id) is not none))
    .map(it => Vessel.stock(it.id))
  if key_without_spaces(plate.settings.diluent) == solvent { found.push(:diluent) }
  if found.is_empty() or most_carried(plate).is_zero() { [] } else { found }
}
