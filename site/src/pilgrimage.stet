// The whole million: who is waiting, who is on which bridge, and who has arrived.
import ./bridge { Bridge, Phase, Place, Player, has_walked, longest_step, spacing, stroll }
import ./pulse { Pulse }
import ./tuning { Gate, Pace, Rate, one_a_second, slowest_pace, ticks_per_second }

part proofs/pilgrimage

pub const everyone = 1_000_000

pub type Headcount = Int where 0 <= it <= everyone

pub type Pilgrimage {
  pub readonly waiting: Headcount,
  pub readonly arrived: Headcount,
  bridges: List<Bridge>,
  // The two players, who share the crowd and the bridges.
  pub readonly by_hand: Pulse = Pulse(),
  pub readonly by_loop: Pulse = Pulse(),
  // Whether the hands' gates were opened for the last pilgrim, and not left open after the crowd.
  pub readonly is_for_the_last: Bool = false,
}
  claim @bridges.size == Gate.all.size
  // Those waiting, crossing and arrived always total a million.
  claim @waiting + @bridges.sum(bridge => bridge.walkers.size) + @arrived == everyone
  claim every bridge in @bridges { 0 <= bridge.boarded <= everyone - @waiting }
  // The last pilgrim crosses alone: once nobody is waiting, all of the others have arrived.
  claim if @waiting == 0 { @arrived >= everyone - 1 }
  // However long the crowd's gates stay open, and whatever the loop does, the last pilgrim waits.
  claim every method {
    if old @waiting > 0 and (not old @is_for_the_last or old @by_hand.gates.is_empty()) {
      @waiting > 0
    }
  }

  // Nothing moves anyone back, or takes them off a bridge from more than a step short of its end.
  claim every method except [pass] {
    every gate: Gate {
      has_walked((old self).bridge(gate), @bridge(gate), 0, longest_step)
    }
  }

pub fn Pilgrimage.new(arrived: Headcount = 0) -> Pilgrimage {
  claim result.arrived == arrived and result.waiting == everyone - arrived
  claim is_settled(result)

  Pilgrimage { waiting: everyone - arrived, arrived, bridges: List.filled(Gate.all.size, Bridge()) }
}

pub fn Pilgrimage.bridge(self, gate: Gate) -> read Bridge { @bridges[Int(gate)] }

pub fn Pilgrimage.crossing(self) -> Int {
  claim @waiting + result + @arrived == everyone

  @bridges.sum(bridge => bridge.walkers.size)
}

pub fn Pilgrimage.is_open(self, gate: Gate) -> Bool {
  @by_hand.gates.has(gate) or @by_loop.gates.has(gate)
}

// The hands win a bridge that both players want. A shut one keeps the pace of whoever last used it.
pub fn Pilgrimage.keeper(self, gate: Gate) -> Player {
  if @by_hand.gates.has(gate) { return :hands }
  if @by_loop.gates.has(gate) { :looper } else { @bridge(gate).sender }
}

pub fn Pilgrimage.pulse_at(self, gate: Gate) -> read Pulse {
  claim if @by_hand.gates.has(gate) { identical(result, @by_hand) }
  claim if @by_loop.gates.has(gate) and not @by_hand.gates.has(gate) { identical(result, @by_loop) }

  if @keeper(gate) == :hands { @by_hand } else { @by_loop }
}

pub fn Pilgrimage.phase(self, gate: Gate) -> Phase { @pulse_at(gate).phase(gate) }

// The last pilgrim is never hurried, whatever the pace.
pub fn Pilgrimage.rate(self, gate: Gate) -> Rate {
  gate.rate(if @waiting == 0 { slowest_pace } else { @pulse_at(gate).pace })
}

// Sets what the hands are asking for.
pub fn Pilgrimage.direct(edit self, gates: [Gate], pace: Pace, is_for_the_last: Bool = false) {
  claim identical(self, Pilgrimage { ..old self, by_hand: @by_hand, is_for_the_last })
  claim is_directed(old @by_hand, @by_hand, gates, pace, (old self).is_clear())

  @by_hand.direct(gates, pace, @is_clear())
  @is_for_the_last = is_for_the_last
}

// The loop's beat takes no notice of who is on the bridges, so that the hands can't disturb it.
pub fn Pilgrimage.direct_loop(edit self, gates: [Gate], pace: Pace) {
  claim identical(self, Pilgrimage { ..old self, by_loop: @by_loop })
  claim is_directed(old @by_loop, @by_loop, gates, pace, true)

  @by_loop.direct(gates, pace, true)
}

// Nobody whom the hands sent has stepped on so lately that they're still in the way.
pub fn Pilgrimage.is_clear(self) -> Bool {
  claim result == every bridge in @bridges {
    bridge.sender == :looper or every place in bridge.walkers { place >= spacing }
  }

  @bridges.all(bridge => bridge.sender != :hands or bridge.has_room())
}

// One pilgrim's step onto the planks. `number` counts those who took this bridge before them, and
// `walked` is how far they had come by the end of the tick.
pub data Footfall { gate: Gate, number: Int, rate: Rate, walked: Place } where 0 < walked <= rate

// When the foot fell, from 0 at the start of the tick to just under 1 at its end.
pub fn Footfall.moment(self) -> F64 {
  claim 0.0 <= result < 1.0
  claim (result * F64(@rate) + F64(@walked) - F64(@rate)).abs() <= 1e-6

  prove 1e-7 <= F64(@walked) / F64(@rate) <= 1.0
  1.0 - F64(@walked) / F64(@rate)
}

// Lets one tick pass on every bridge.
pub fn Pilgrimage.tick(edit self) -> List<Footfall> {
  // Everyone who leaves the near bank makes one footfall, and nothing else makes one.
  claim result.size == old @waiting - @waiting
  claim every footfall in result {
    @by_hand.gates.has(footfall.gate) or @by_loop.gates.has(footfall.gate)
  }

  claim every gate: Gate {
    stepped = @bridge(gate).boarded - (old self).bridge(gate).boarded
    result.count(footfall => footfall.gate == gate) == stepped
  }

  // Each of them has a footfall of their own, which is on their own beat.
  claim every footfall in result {
    gate = footfall.gate
    (old self).bridge(gate).boarded <= footfall.number < @bridge(gate).boarded
  }

  claim every i, later in result {
    every earlier in result[..i] { earlier.gate != later.gate or earlier.number < later.number }
  }

  claim every footfall in result { is_on_the_beat(footfall, old self, 1) }

  claim @arrived >= old @arrived
  claim has_ticked(old @by_hand, @by_hand, 1) and has_ticked(old @by_loop, @by_loop, 1)
  claim every gate: Gate { @keeper(gate) == (old self).keeper(gate) }
  claim every gate: Gate { keeps_time(old self, self, gate, 1) }
  claim every gate: Gate { walks_on(old self, self, gate, 1) }
  claim every gate: Gate { admits_the_last(old self, self, gate) }

  var footfalls = List<Footfall>()
  for done, gate in Gate.all {
    invariant every i in done..@bridges.size { identical(@bridges[i], old @bridges[i]) }

    // Each bridge's footfalls so far are just those who have stepped onto it.
    invariant every other: Gate {
      stepped = @bridge(other).boarded - (old self).bridge(other).boarded
      footfalls.count(footfall => footfall.gate == other) == stepped
    }

    invariant every other: Gate { Int(other) >= done or takes_its_turn(old self, self, other) }
    invariant every other: Gate { Int(other) >= done or walks_on(old self, self, other, 1) }

    footfalls.append(@tick_bridge(gate))
  }

  @by_hand.tick()
  @by_loop.tick()
  footfalls
}

// Lets time pass with nobody listening.
pub fn Pilgrimage.pass(edit self, ticks: Size) {
  claim has_ticked(old @by_hand, @by_hand, ticks) and has_ticked(old @by_loop, @by_loop, ticks)
  claim @waiting <= old @waiting
  claim every gate: Gate { @keeper(gate) == (old self).keeper(gate) }
  claim every gate: Gate { keeps_time(old self, self, gate, ticks) }
  claim every gate: Gate { walks_on(old self, self, gate, ticks) }

  // So in any one second, the number who step on is less than one away from the rate.
  claim every gate: Gate {
    stepped = @bridge(gate).boarded - (old self).bridge(gate).boarded
    if ticks == ticks_per_second and @waiting > 1 and @is_open(gate) and is_ready(old self, gate) {
      (stepped - 1) * one_a_second < @rate(gate) < (stepped + 1) * one_a_second
    }
  }

  for done in 0..ticks {
    invariant has_ticked(old @by_hand, @by_hand, done) and has_ticked(old @by_loop, @by_loop, done)
    invariant @waiting <= old @waiting
    invariant every gate: Gate { has_passed(old self, self, gate, done) }

    spec before = self
    _ = @tick()
    prove every gate: Gate { has_passed(old self, self, gate, done + 1) } by {
      passes_on(old self, before, self, gate, done)
    }
  }
}

fn Pilgrimage.tick_bridge(edit self, gate: Gate) -> List<Footfall> {
  claim every footfall in result {
    footfall.gate == gate and is_on_the_beat(footfall, old self, 1)
  }

  claim takes_its_turn(old self, self, gate) and walks_on(old self, self, gate, 1)
  claim admits_the_last(old self, self, gate)
  claim never panics

  rate = @rate(gate)
  allowed = @allowed_through(gate)
  first = @bridge(gate).boarded
  (player, phase) = (@keeper(gate), @phase(gate))
  traffic = @bridges[Int(gate)].tick(player, phase, rate, allowed)
  @waiting -= traffic.newcomers.size
  @arrived += traffic.landed
  prove every place in traffic.newcomers { 0 < place <= rate }
  List.filled_by(traffic.newcomers.size, i => Footfall {
    gate,
    number: first + i,
    rate,
    walked: traffic.newcomers[i],
  })
}

// One pilgrim is held back until all of the others have arrived, and a hand opens a gate for him.
fn Pilgrimage.allowed_through(self, gate: Gate) -> Size {
  if not @is_open(gate) or @waiting == 0 { return 0 }
  is_called = @is_for_the_last and @by_hand.gates.has(gate)
  if @arrived == everyone - 1 and is_called { 1 } else { @waiting - 1 }
}

// A gate that breaks its own player's silence has its first beat at once, and one that joins others
// leaves the beat alone.
pub spec fn is_directed(
  before: Pulse,
  after: Pulse,
  gates: [Gate],
  pace: Pace,
  is_clear: Bool,
) -> Bool {
  is_at_once = before.gates.is_empty() and not gates.is_empty() and is_clear
  after.gates == gates and after.pace == pace and every gate: Gate {
    after.phase(gate) == if is_at_once { spacing } else { before.phase(gate) }
  }
}

// A player's beats go on at their own pace, whoever has the bridges.
pub spec fn has_ticked(before: Pulse, after: Pulse, ticks: Int) -> Bool {
  after.gates == before.gates and after.pace == before.pace and every gate: Gate {
    (after.phase(gate) - before.phase(gate) - ticks * gate.rate(before.pace)) % spacing == 0
  }
}

spec fn is_ready(pilgrimage: Pilgrimage, gate: Gate) -> Bool {
  pilgrimage.bridge(gate).is_ready(pilgrimage.phase(gate))
}

// Every bridge was last used by the hands, and is ready for their next beat.
pub spec fn is_settled(pilgrimage: Pilgrimage) -> Bool {
  pilgrimage.waiting == 0 or every gate: Gate {
    bridge = pilgrimage.bridge(gate)
    bridge.sender == :hands and bridge.is_ready(pilgrimage.by_hand.phase(gate))
  }
}

// Until only the last pilgrim is left, an open gate lets one on for each beat, and its beats come
// at exactly its keeper's rate. The part of a beat that's left over is carried in the phase. Only a
// bridge that wasn't ready may miss a beat, and then just the first. A shut gate lets nobody on.
spec fn keeps_time(before: Pilgrimage, after: Pilgrimage, gate: Gate, ticks: Int) -> Bool {
  keeps_time_to(before, after, gate, ticks, after.phase(gate))
}

// The same for one tick, before the players' beats have moved on.
spec fn takes_its_turn(before: Pilgrimage, after: Pilgrimage, gate: Gate) -> Bool {
  phase = (before.phase(gate) + gate.rate(before.pulse_at(gate).pace) - 1) % spacing + 1
  keeps_time_to(before, after, gate, 1, phase)
}

spec fn keeps_time_to(
  before: Pilgrimage,
  after: Pilgrimage,
  gate: Gate,
  ticks: Int,
  phase: Phase,
) -> Bool {
  (from, to) = (before.bridge(gate), after.bridge(gate))
  stepped = to.boarded - from.boarded
  due = before.phase(gate) + ticks * gate.rate(before.pulse_at(gate).pace) - phase
  has_had_room = is_ready(before, gate) or due > 0
  may_miss = due > 0 and not is_ready(before, gate)
  must_miss = may_miss and ticks == 1
  to.sender == (if stepped == 0 { from.sender } else { before.keeper(gate) })
    and (after.waiting == 0 or not has_had_room or to.is_ready(phase))
    and if before.by_hand.gates.has(gate) or before.by_loop.gates.has(gate) {
      after.waiting <= 1
        or (stepped * spacing == due and not must_miss)
        or ((stepped + 1) * spacing == due and may_miss)
    } else {
      stepped == 0
    }
}

// For one tick, this bridge goes just as it would if there were no loop.
pub spec fn follows_the_hands(before: Pilgrimage, after: Pilgrimage, gate: Gate) -> Bool {
  (from, to) = (before.bridge(gate), after.bridge(gate))
  (rate, phase) = (gate.rate(before.by_hand.pace), before.by_hand.phase(gate))
  stepped = to.boarded - from.boarded
  due = phase + rate - after.by_hand.phase(gate)
  missed = if due > 0 and not from.is_ready(phase) { 1 } else { 0 }
  is_ready_now = to.is_ready(after.by_hand.phase(gate))
  most = stroll + if before.waiting == 0 { gate.rate(slowest_pace) } else { rate }
  has_walked(from, to, stroll, most)
    and (to.sender == :hands or (stepped == 0 and from.sender != :hands))
    and (after.waiting == 0 or from.sender != :hands or not from.is_ready(phase) or is_ready_now)
    and if before.by_hand.gates.has(gate) {
      after.waiting <= 1
        or ((stepped + missed) * spacing == due
          and (is_ready_now or (due == 0 and not from.is_ready(phase))))
    } else {
      stepped == 0
    }
}

// Once the others are across, the last pilgrim takes the first beat at a gate that's open for him.
spec fn admits_the_last(before: Pilgrimage, after: Pilgrimage, gate: Gate) -> Bool {
  is_due = before.by_hand.phase(gate) + gate.rate(before.by_hand.pace) > spacing
  is_open = before.by_hand.gates.has(gate) and before.is_for_the_last
  not (is_due and is_open and before.arrived >= everyone - 1) or after.waiting == 0
}

// Nobody on this gate's bridge stops, overtakes or falls in. They all walk at a stroll plus the
// gate's rate, except that the last pilgrim takes the slowest rate.
spec fn walks_on(before: Pilgrimage, after: Pilgrimage, gate: Gate, ticks: Int) -> Bool {
  pace = before.pulse_at(gate).pace
  least = stroll + gate.rate(if after.waiting == 0 { slowest_pace } else { pace })
  most = stroll + gate.rate(if before.waiting == 0 { slowest_pace } else { pace })
  has_walked(before.bridge(gate), after.bridge(gate), ticks * least, ticks * most)
}

// Says that a footfall has its keeper's rate, and fell just as its pilgrim's beat came, in the last
// of this many ticks from `start`.
spec fn is_on_the_beat(footfall: Footfall, start: Pilgrimage, ticks: Int) -> Bool {
  gate = footfall.gate
  missed = if is_ready(start, gate) { 0 } else { 1 }
  beats = missed + footfall.number - start.bridge(gate).boarded + 1
  footfall.rate == gate.rate(start.pulse_at(gate).pace)
    and start.phase(gate) + ticks * footfall.rate - footfall.walked == beats * spacing
}

// At a steady pace, any two footfalls at a gate are exactly one beat apart for each pilgrim from
// the one to the other, however many ticks come between. This is only here to be proved.
pub fn footfalls_are_even(edit pilgrimage: Pilgrimage, between: Size) -> ProofOnly<Bool> {
  claim result

  first = pilgrimage.tick()
  pilgrimage.pass(between)
  last = pilgrimage.tick()
  proof_only(
    are_even(first, first, 0) and (pilgrimage.waiting <= 1 or are_even(first, last, between + 1))
  )
}

spec fn are_even(first: [Footfall], last: [Footfall], ticks_apart: Int) -> Bool {
  every a in first {
    every b in last {
      if a.gate == b.gate {
        a.rate == b.rate
          and ticks_apart * a.rate + a.walked - b.walked == (b.number - a.number) * spacing
      }
    }
  }
}
