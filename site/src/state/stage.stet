// Which part of the job is on the screen.

pub table Stage | label: Str {
  paint         | "Paint"
  prepare       | "Prepare"
}

pub var current = Stage.paint

pub fn go_to(stage: Stage) { @current = stage }
