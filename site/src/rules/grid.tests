import ../testing/painting { wells }

expect [0, 11, 12, 95].map(it => name(it)) == ["A1", "A12", "B1", "H12"]
expect block(at("B3"), at("A2")).map(name) == ["B3", "B2", "A3", "A2"]
expect line(at("A1"), at("B4")).map(name) == ["A2", "B3", "B4"]

test "a range doesn't run round the end of a row" {
  expect ranges([at("A12"), at("B1")]) == "A12, B1"
  expect ranges(wells("H12, A1–C4")) == "A1–C4, H12"
}

test "ranges name each of their wells once, and no other" (
  chosen: Set<Position>,
  a: Position,
  b: Position,
) {
  var positions = block(a, b).filter(it => not chosen.has(it))
  for position in chosen { positions.push(position) }
  expect wells(ranges(positions)).sorted() == positions.sorted()
}

test "a line leaves no gaps" (from: Position, to: Position) {
  var last = from
  for position in line(from, to) {
    expect (row_of(position) - row_of(last)).abs() <= 1
    expect (column_of(position) - column_of(last)).abs() <= 1
    last = position
  }

  expect last == to
}
