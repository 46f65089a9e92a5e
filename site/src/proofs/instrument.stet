part of instrument

// Plays a second as the audio thread does, with an intent before each block, and returns how many
// stepped on at one gate. The other gates and the loop may do anything. This is only here to be
// proved.
pub fn count_one_second(
  edit instrument: Instrument,
  intents: [Intent],
  edit block: [F32],
  gate: Gate,
  pace: Pace,
) -> Int {
  require intents.size * block.size == 2 * sample_rate
  require intents.all(intent => intent.pace == pace and intent.gates.has(gate))
  require instrument.pilgrimage.by_hand.pace == pace
    or instrument.pilgrimage.by_hand.gates.is_empty()

  // In any one second at a steady pace, the number who step on is less than one away from the rate.
  claim if instrument.pilgrimage.waiting > 1 and finds_room(old instrument.pilgrimage, gate) {
    (result - 1) * one_a_second < gate.rate(pace) < (result + 1) * one_a_second
  }

  first = instrument.pilgrimage.bridge(gate).boarded
  spec var ticks = 0
  for i, intent in intents {
    invariant ticks >= 0
      and instrument.played == old instrument.played + i * block.size - ticks * 2 * tick_samples
    invariant has_held(old instrument.pilgrimage, instrument.pilgrimage, gate, pace, ticks)

    spec more = instrument.ticks_to_fill(block.size)
    instrument.play(intent)
    instrument.fill(edit block)
    spec ticks += more
  }

  prove ticks == ticks_per_second
  instrument.pilgrimage.bridge(gate).boarded - first
}

// A new pilgrimage is settled, and a solo keeps it so. Then no beat is ever missed.
pub proof fn settled_bridges_have_room(pilgrimage: Pilgrimage, gate: Gate) {
  claim if pilgrimage.waiting > 0 and is_settled(pilgrimage) { finds_room(pilgrimage, gate) }
}

// One gate has been open for this many ticks, at a steady pace.
spec fn has_held(
  before: Pilgrimage,
  after: Pilgrimage,
  gate: Gate,
  pace: Pace,
  ticks: Int,
) -> Bool {
  if ticks == 0 { return identical(after, before) }
  after.by_hand.pace == pace
    and after.by_hand.gates.has(gate)
    and (after.waiting <= 1
      or not finds_room(before, gate)
      or (finds_room(after, gate) and beaten(before, after, gate) == ticks * gate.rate(pace)))
}

// One more tick of the same intent goes on from where the others left off.
proof fn plays_on(
  start: Pilgrimage,
  before: Pilgrimage,
  after: Pilgrimage,
  intent: Intent,
  ticks: Int,
  is_solo: Bool,
) {
  require ticks >= 0, has_played(start, before, intent, ticks, is_solo)
  require has_played(before, after, intent, 1, is_solo)

  claim has_played(start, after, intent, ticks + 1, is_solo)
}

// An intent is passed on, which gives `directed`, and then a tick passes.
proof fn plays_one_tick(
  before: Pilgrimage,
  directed: Pilgrimage,
  after: Pilgrimage,
  intent: Intent,
  is_solo: Bool,
) {
  spec pace = directed.by_hand.pace

  require paces(before, intent).0 <= pace <= paces(before, intent).1
  require is_directed(before.by_hand, directed.by_hand, intent.gates, pace, before.is_clear())
  require after.waiting <= directed.waiting, directed.waiting == before.waiting
  require after.by_hand.gates == intent.gates, after.by_hand.pace == pace
  require after.is_for_the_last == intent.is_for_the_last
  require after.waiting == 0 or not calls_the_last(before, intent)
  require every gate: Gate { identical(directed.bridge(gate), before.bridge(gate)) }
  require every gate: Gate {
    has_walked(before.bridge(gate), after.bridge(gate), stroll, longest_step)
  }

  require every gate: Gate {
    if is_solo or intent.gates.has(gate) { follows_the_hands(directed, after, gate) }
  }

  claim has_played(before, after, intent, 1, is_solo)

  prove if is_solo and is_settled(before) { is_settled(after) }
}
