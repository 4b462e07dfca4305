// What the loops in portions.stet keep true.
part of portions

spec fn noted_volume(wells_for: Map<Portion, List<Position>>, position: Position) -> Int {
  wells_for.entry_list().sum(
    (MapEntry { key: portion, value: positions }) => Serving { portion, positions }.volume_in(
      position
    )
  )
}
