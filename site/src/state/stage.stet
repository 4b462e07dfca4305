// Which part of the job is on the screen.
import ./painting

pub table Stage | label: Str {
  paint         | "Paint"
  prepare       | "Prepare"
  pipette       | "Pipette"
}

pub var current = Stage.paint

pub fn go_to(stage: Stage) {
  // A plate that's off the screen would never hear its stroke end.
  painting.cancel()
  @current = stage
}
