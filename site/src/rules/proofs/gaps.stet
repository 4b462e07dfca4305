// What the loops in gaps.stet keep true.
part of gaps

spec fn are_true_flags(plate: Experiment, lacking: Lacking) -> Bool {
  every wanted, positions in lacking {
    positions.size > 0 and every position in positions {
      lacks(plate, plate.wells[position], wanted.0)
        and wanted.1 == plate.wells[position].reagent_doses()
    }
  }
}

spec fn is_noted(
  plate: Experiment,
  lacking: Lacking,
  position: Position,
  kind: ControlKind,
) -> Bool {
  lacking.get((kind, plate.wells[position].reagent_doses())) is some(positions)
    and positions.has(position)
}

spec fn are_noted_before(plate: Experiment, lacking: Lacking, end: Int) -> Bool {
  every position: Position {
    every kind: ControlKind {
      if position < end and lacks(plate, plate.wells[position], kind) {
        is_noted(plate, lacking, position, kind)
      }
    }
  }
}

// How far on a well is, going round from H12 to A1.
spec fn wells_from(start: Position, position: Position) -> Int {
  if position >= start { position - start } else { position + well_count - start }
}

proof fn same_doses_are_same_reagents(a: Well, b: Well, reagents: [Dose]) {
  claim if has_just(a, reagents) and has_just(b, reagents) { a.reagents == b.reagents }

  if has_just(a, reagents) and has_just(b, reagents) {
    prove every liquid, concentration in a.reagents { reagents.has(Dose { liquid, concentration }) }
    prove every liquid, concentration in b.reagents { reagents.has(Dose { liquid, concentration }) }
  }
}

spec fn has_only_reagents(plate: Experiment, well: Well) -> Bool {
  every id, _ in well.reagents { plate.find(id)?.role == Role.reagent }
}
