// The plate as a table, to join with a plate reader's results.
import csv
import ./experiment { Experiment }
import ./grid
import ./liquid { Liquid }
import ./repeats { conditions }

// There's a row for each painted well, and a column for each liquid. Repeats share a condition.
pub fn plate_map_csv(plate: Experiment) -> Text {
  found = conditions(plate.wells)
  var sheet = csv.Writer.for_people(',')
  sheet.write_row(["Well", "Condition"] + plate.liquids.map(heading))
  for position, well in plate.wells {
    condition = found.find_where(it => it.positions.has(position)) else continue
    strengths = plate.liquids.map(it => "{well.concentration_of(it.id)?.to_float() else 0.0}")
    sheet.write_row([grid.name(position), "{condition + 1}"] + strengths)
  }

  // Without this mark, Excel misreads the µ.
  "\u{feff}{sheet.take_text()}"
}

fn heading(liquid: Liquid) -> Text {
  if liquid.role == :blank { liquid.name } else { "{liquid.name} ({liquid.unit.label})" }
}
