// The plate that's painted on.
import icons { Icon }
import ../rules/grid { Position }
import ../rules/shading { Shading }
import ../rules/wording { doses_text }
import ../state/findings
import ../state/painting
import ../state/palette
import ./plate_frame { PlateFrame }
import ./well_art { WellArt }

live shading = Shading(painting.preview.wells)

live labeled = if palette.liquid?.role is some(:sample | :blank) {
  none
} else {
  palette.liquid?.id
}

pub view Plate() {
  <PlateFrame>
    view corner() {
      <LineButton label="Whole plate" from={0} to={grid.well_count - 1}>
        <Icon name={icons.grip}/>
      </LineButton>
    }
    view row_heading(row) {
      <LineButton
        label="Row {grid.row_name(row)}"
        from={grid.nearest(row, 0)}
        to={grid.nearest(row, grid.columns)}
      >
        {grid.row_name(row)}
      </LineButton>
    }
    view column_heading(column) {
      <LineButton
        label="Column {column + 1}"
        from={grid.nearest(0, column)}
        to={grid.nearest(grid.rows, column)}
      >
        "{column + 1}"
      </LineButton>
    }
    <Wells/>
  </PlateFrame>
}

// These are left out of the Tab order, since the keys can fill a line with the Block tool.
view LineButton(label: Str, from: Position, to: Position, children: view()) {
  <button class="plain line" tabindex="-1" aria-label={label} on.click={painting.fill(from, to)}>
    children()
  </button>
}

view Wells() {
  <div
    class="wells"
    role="listbox"
    tabindex="0"
    aria-label="Wells"
    aria-activedescendant="well-{painting.cursor}"
    on.pointerdown={if event.button == 0 { painting.begin(:pointer(event.id), well_under(event)) }}
    on.pointermove={painting.move_to(:pointer(event.id), well_under(event))}
    on.pointerup={painting.finish(:pointer(event.id))}
    on.pointercancel={painting.abandon(:pointer(event.id))}
    on.blur={painting.abandon(:keyboard)}
    on.keydown={press_key(event)}
  >
    for position in 0..grid.well_count { <PlateWell position={position}/> }
  </div>
}

view PlateWell(position: Position) {
  live well = painting.preview.wells[position]
  live contents = if @well.is_empty() {
    "empty"
  } else {
    doses_text(painting.preview, @well.doses())
  }

  <div
    id="well-{position}"
    class="well"
    class.repeat={painting.touched.is_empty() and findings.repeats_of_cursor.has(position)}
    class.touched={painting.touched.has(position)}
    role="option"
    aria-selected={position == painting.cursor}
    aria-label="{grid.name(position)}: {@contents}"
  >
    <WellArt
      experiment={painting.preview}
      well={@well.only(palette.shown_layers)}
      shading={@shading}
      labeled={@labeled}
    />
    if findings.uncontrolled.has(position) or findings.unmatched.has(position) {
      <span class="flag">"!"</span>
    }
  </div>
}

fn well_under(event: PointerEvent) -> Position {
  row = (event.y / event.height * F64(grid.rows)).to_int_clamped(0, grid.rows - 1)
  column = (event.x / event.width * F64(grid.columns)).to_int_clamped(0, grid.columns - 1)
  grid.nearest(row, column)
}

fn press_key(event: KeyEvent) {
  match event.key {
    "ArrowUp" => nudge(-1, 0)
    "ArrowDown" => nudge(1, 0)
    "ArrowLeft" => nudge(0, -1)
    "ArrowRight" => nudge(0, 1)
    "Enter" | " " => if not event.repeat { painting.press() }
    else => return
  }

  event.prevent_default()
}

fn nudge(down: Int, across: Int) {
  (row, column) = (grid.row_of(painting.cursor), grid.column_of(painting.cursor))
  painting.move_to(:keyboard, grid.nearest(row + down, column + across))
}
