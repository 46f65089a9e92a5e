part of pilgrimage

spec fn has_passed(before: Pilgrimage, after: Pilgrimage, gate: Gate, ticks: Int) -> Bool {
  after.keeper(gate) == before.keeper(gate)
    and keeps_time(before, after, gate, ticks)
    and walks_on(before, after, gate, ticks)
}

// One more tick goes on from where the others left off.
proof fn passes_on(
  start: Pilgrimage,
  before: Pilgrimage,
  after: Pilgrimage,
  gate: Gate,
  ticks: Int,
) {
  require ticks >= 0, after.waiting <= before.waiting <= start.waiting
  require has_ticked(start.by_hand, before.by_hand, ticks),
    has_ticked(start.by_loop, before.by_loop, ticks)
  require has_ticked(before.by_hand, after.by_hand, 1), has_ticked(before.by_loop, after.by_loop, 1)
  require has_passed(start, before, gate, ticks), has_passed(before, after, gate, 1)

  claim has_passed(start, after, gate, ticks + 1)

  prove before.pulse_at(gate).pace == start.pulse_at(gate).pace
  prove walks_on(start, after, gate, ticks + 1)
}
