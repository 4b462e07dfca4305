// Which part of the job is on the screen.

pub table Stage | label: Str {
  paint         | "Paint"
  prepare       | "Prepare"
  pipette       | "Pipette"
}

pub var current = Stage.paint

pub fn go_to(stage: Stage) { @current = stage }
