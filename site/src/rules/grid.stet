// Where the wells are, and what they're called.

pub const rows = 8
pub const columns = 12
pub const well_count = rows * columns

// Wells are numbered along the rows, from A1 to H12.
pub type Position = Int where 0 <= it < well_count

pub fn row_of(position: Position) -> Int { position / columns }
pub fn column_of(position: Position) -> Int { position % columns }

// A place beyond the plate's edge gives the well at that edge.
pub fn nearest(row: Int, column: Int) -> Position {
  row.clamp(0, rows - 1) * columns + column.clamp(0, columns - 1)
}

pub fn row_name(row: Int) -> Text { "ABCDEFGH"[row..row + 1] }

pub fn name(position: Position) -> Text { "{row_name(row_of(position))}{column_of(position) + 1}" }

// The well that has this name, such as "B7".
pub fn at(well_name: Str) -> Position {
  for position in 0..well_count {
    if name(position) == well_name { return position }
  }

  panic("there's no well {well_name}")
}

// The rectangle that has these two corners, starting at `from`.
pub fn block(from: Position, to: Position) -> List<Position> {
  counting(row_of(from), row_of(to)).flat_map(row => {
    counting(column_of(from), column_of(to)).map(column => nearest(row, column))
  })
}

fn counting(from: Int, to: Int) -> List<Int> {
  List.filled_by((to - from).abs() + 1, i => if to < from { from - i } else { from + i })
}

// The wells on the straight way from one to another, leaving out the first.
pub fn line(from: Position, to: Position) -> List<Position> {
  (down, across) = (row_of(to) - row_of(from), column_of(to) - column_of(from))
  length = max(down.abs(), across.abs())
  List.filled_by(
    length,
    i => nearest(
      row_of(from) + rounded_ratio(down * (i + 1), length),
      column_of(from) + rounded_ratio(across * (i + 1), length),
    ),
  )
}

fn rounded_ratio(above: Int, below: Int) -> Int { (2 * above + below).floor_div(2 * below) }

// Names wells by the rectangles that they fill, as in "A1–C4, H12".
pub fn ranges(positions: [Position]) -> Text {
  var left = Set.of(positions), names = List<Text>()
  for corner in positions.sorted() {
    if not left.has(corner) { continue }
    far = far_corner(corner, left)
    for position in block(corner, far) { _ = left.swap_remove(position) }
    names.push(if far == corner { name(corner) } else { "{name(corner)}–{name(far)}" })
  }

  names.join(", ")
}

// Grows a rectangle to the right and then down, for as long as it's full.
fn far_corner(corner: Position, among: Set<Position>) -> Position {
  var far = corner
  while column_of(far) < columns - 1 and among.has(far + 1) { far += 1 }
  while row_of(far) < rows - 1 and block(corner, far + columns).all(it => among.has(it)) {
    far += columns
  }

  far
}
