import ../testing/painting { wells }
import ./grid { at, ranges }
import ./liquid { Liquid }

const drug = 1

fn drag(effect: Effect, through: [Str]) -> Stroke {
  var stroke = Stroke(effect, at(through[0]))
  for name in through { stroke.extend(at(name)) }
  stroke
}

fn labels_after(stroke: Stroke, names: Str) -> Text {
  var plate = Experiment("Test")
  expect plate.add(Liquid { name: "Drug", role: :sample }) == drug
  stroke.apply(edit plate)
  wells(names).map(it => plate.wells[it].concentration_of(drug)?.short_text() else "-").join(" ")
}

test "a brush follows the hand, and a block only its corners" {
  expect ranges(drag(:brush(drug, 1), ["A1", "A4", "C4"]).positions()) == "A1–A4, B4–C4"
  expect ranges(drag(:block(drug, 1), ["A1", "H12", "B2"]).positions()) == "A1–B2"
}

test "a series weakens away from where it began" {
  series = Effect.series(drug, 90, 3, :along_rows)
  expect labels_after(drag(series, ["A1", "A3"]), "A1–A4") == "90 30 10 -"
  expect labels_after(drag(series, ["A4", "A2"]), "A1–A4") == "- 10 30 90"
  expect labels_after(drag(series, ["C1", "A1"]), "A1–C1") == "10 30 90"
}

test "a wide series is repeated across its direction" {
  expect labels_after(drag(:series(drug, 8, 2, :along_rows), ["A1", "C2"]), "A1–C2")
    == "8 4 8 4 8 4"
  expect labels_after(drag(:series(drug, 8, 2, :along_columns), ["A1", "C2"]), "A1–C2")
    == "8 8 4 4 2 2"
}

test "the steepest series fits in a row" {
  expect labels_after(drag(:series(drug, 0.0001, 20, :along_rows), ["A1", "A12"]), "A12") == "5e-19"
}

test "each well of any series is exactly one fold weaker than the one before" (
  from: Position,
  to: Position,
  amount: Amount,
  fold: Fold,
  direction: Direction,
) {
  var plate = Experiment("Test")
  expect plate.add(Liquid { name: "Drug", role: :sample }) == drug
  var stroke = Stroke(:series(drug, amount, fold, direction), from)
  stroke.extend(to)
  stroke.apply(edit plate)

  // The block is listed row by row, from where the drag began.
  painted = block(from, to)
  width = painted.count(it => row_of(it) == row_of(from))
  goes_across = width == painted.size or (width > 1 and direction == :along_rows)
  expect plate.wells.count(it => not it.is_empty()) == painted.size
  for index, position in painted {
    here = plate.wells[position].concentration_of(drug) else panic("a well was skipped")
    if (if goes_across { index % width == 0 } else { index < width }) {
      expect here == Concentration(amount)
    } else {
      previous = plate.wells[painted[index - if goes_across { 1 } else { width }]]
      expect previous.concentration_of(drug)?.fold_to(here) == fold
    }
  }
}
