// The plastic of the plate, with its letters and numbers.
import ../rules/grid

// `children` is one element, which lays the 96 wells out in rows.
pub view PlateFrame(
  children: view(),
  corner: view(),
  row_heading: view(Int) = view(row) { {grid.row_name(row)} },
  column_heading: view(Int) = view(column) { "{column + 1}" },
) {
  <div class="plate">
    <div class="heading">corner()</div>
    <div class="numbers">
      for column in 0..grid.columns { <div class="heading">column_heading(column)</div> }
    </div>
    <div class="letters">
      for row in 0..grid.rows { <div class="heading">row_heading(row)</div> }
    </div>
    children()
  </div>
}
