// The plate as a table, to join with a plate reader's results.
import csv
import ./experiment { Experiment }
import ./grid
import ./liquid { Liquid }
import ./repeats { conditions }
import ./solvent { shown_levels }

// There's a row for each painted well, and a column for each liquid. Repeats share a condition.
pub fn plate_map_csv(plate: Experiment) -> Text {
  found = conditions(plate.wells)
  levels = shown_levels(plate)
  var headings = plate.liquids.map(heading)
  if levels is not none { headings.push("Total {plate.settings.solvent} (%)") }

  var sheet = csv.Writer.for_people(',')
  sheet.write_row(["Well", "Condition"] + headings)
  for position, well in plate.wells {
    condition = found.find_where(it => it.positions.has(position)) else continue
    var strengths = plate.liquids.map(it => "{well.concentration_of(it.id)?.to_float() else 0.0}")
    if levels is some(shown) { strengths.push("{shown[position].to_float()}") }
    sheet.write_row([grid.name(position), "{condition + 1}"] + strengths)
  }

  // Without this mark, Excel misreads the µ.
  "\u{feff}{sheet.take_text()}"
}

fn heading(liquid: Liquid) -> Text {
  if liquid.role == :blank { liquid.name } else { "{liquid.name} ({liquid.unit.label})" }
}
