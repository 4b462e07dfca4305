// What the loops in plan.stet keep true.
part of plan

spec fn topped_up(wells_for: Map<TopUp, List<Vessel>>, position: Position) -> Int {
  wells_for.entry_list()
    .sum(entry => entry.key.units * entry.value.count(it => it == :well(position)))
}
