// The whole million: who is waiting, who is on which bridge, and who has arrived.
import ./bridge { Bridge, Place, has_walked, longest_step, spacing, stroll }
import ./tuning { Gate, Pace, Rate, one_a_second, slowest_pace, ticks_per_second }

pub const everyone = 1_000_000

pub type Headcount = Int where 0 <= it <= everyone

pub type Pilgrimage {
  pub readonly waiting: Headcount,
  pub readonly arrived: Headcount,
  bridges: List<Bridge>,
  pub readonly open_gates: List<Gate> = [],
  pub readonly pace: Pace = slowest_pace,
  // Whether those gates were opened for the last pilgrim, and not left open after the crowd.
  pub readonly is_for_the_last: Bool = false,
}
  claim @bridges.size == Gate.all.size
  // Those waiting, crossing and arrived always total a million.
  claim @waiting + @bridges.sum(bridge => bridge.walkers.size) + @arrived == everyone
  claim every bridge in @bridges { 0 <= bridge.boarded <= everyone - @waiting }
  // The last pilgrim crosses alone: once nobody is waiting, all of the others have arrived.
  claim if @waiting == 0 { @arrived >= everyone - 1 }
  // However long the crowd's gates stay open, the last pilgrim waits.
  claim every method {
    if old @waiting > 0 and not old @is_for_the_last { @waiting > 0 }
  }

  // Nothing moves anyone back, or takes them off a bridge from more than a step short of its end.
  claim every method except [pass] {
    every gate: Gate {
      has_walked((old self).bridge(gate), @bridge(gate), 0, longest_step)
    }
  }

  claim every pub method {
    if is_in_step(old self) { is_in_step(self) }
  }

pub fn Pilgrimage.new(arrived: Headcount = 0) -> Pilgrimage {
  claim result.arrived == arrived and result.waiting == everyone - arrived
  claim is_in_step(result)

  Pilgrimage { waiting: everyone - arrived, arrived, bridges: List.filled(Gate.all.size, Bridge()) }
}

pub fn Pilgrimage.bridge(self, gate: Gate) -> read Bridge { @bridges[Int(gate)] }

pub fn Pilgrimage.crossing(self) -> Int {
  claim @waiting + result + @arrived == everyone

  @bridges.sum(bridge => bridge.walkers.size)
}

// The last pilgrim is never hurried, whatever the pace.
pub fn Pilgrimage.rate(self, gate: Gate) -> Rate {
  gate.rate(if @waiting == 0 { slowest_pace } else { @pace })
}

// A gate that opens after a silence lets its first pilgrim on at once. One that joins others waits
// for its place in their rhythm.
pub fn Pilgrimage.direct(edit self, open_gates: [Gate], pace: Pace, is_for_the_last: Bool = false) {
  claim @open_gates == open_gates and @pace == pace and @is_for_the_last == is_for_the_last
  claim @waiting == old @waiting and @arrived == old @arrived
  claim every gate: Gate { @bridge(gate).walkers == (old self).bridge(gate).walkers }
  claim every gate: Gate { @bridge(gate).boarded == (old self).bridge(gate).boarded }
  claim if old @open_gates.is_empty() and not open_gates.is_empty() and is_clear(old self) {
    every gate: Gate { @bridge(gate).phase == spacing }
  } else {
    identical(@bridges, old @bridges)
  }

  breaks_silence = @open_gates.is_empty() and not open_gates.is_empty()
  if breaks_silence and @bridges.all(bridge => bridge.has_room()) {
    for edit bridge in @bridges { bridge.restart_beat() }
  }

  @open_gates = open_gates
  @pace = pace
  @is_for_the_last = is_for_the_last
}

// One pilgrim's step onto the planks. `number` counts those who took this bridge before them, and
// `walked` is how far they had come by the end of the tick.
pub data Footfall { gate: Gate, number: Int, rate: Rate, walked: Place } where 0 < walked <= rate

// When the foot fell, from 0 at the start of the tick to just under 1 at its end.
pub fn Footfall.moment(self) -> F64 {
  claim 0.0 <= result < 1.0
  claim (result * F64(@rate) + F64(@walked) - F64(@rate)).abs() <= 1e-6

  prove 1e-7 <= F64(@walked) / F64(@rate) <= 1.0
  1.0 - F64(@walked) / F64(@rate)
}

// Lets one tick pass on every bridge.
pub fn Pilgrimage.tick(edit self) -> List<Footfall> {
  // Everyone who leaves the near bank makes one footfall, and nothing else makes one.
  claim result.size == old @waiting - @waiting
  claim every footfall in result { @open_gates.has(footfall.gate) }
  claim every gate: Gate {
    stepped = @bridge(gate).boarded - (old self).bridge(gate).boarded
    result.count(footfall => footfall.gate == gate) == stepped
  }

  // Each of them has a footfall of their own, which is on their own beat.
  claim every footfall in result {
    gate = footfall.gate
    (old self).bridge(gate).boarded <= footfall.number < @bridge(gate).boarded
  }

  claim every i, later in result {
    every earlier in result[..i] { earlier.gate != later.gate or earlier.number < later.number }
  }

  claim every footfall in result { is_on_the_beat(footfall, old self, 1) }

  claim @arrived >= old @arrived
  claim @open_gates == old @open_gates and @pace == old @pace
  claim every gate: Gate { keeps_time(old self, self, gate, 1) }
  claim every gate: Gate { walks_on(old self, self, gate, 1) }
  claim every gate: Gate { admits_the_last(old self, self, gate) }

  var footfalls = List<Footfall>()
  for done, gate in Gate.all {
    invariant every i in done..@bridges.size { identical(@bridges[i], old @bridges[i]) }
    invariant every footfall in footfalls { is_on_the_beat(footfall, old self, 1) }
    invariant every other: Gate { Int(other) >= done or keeps_time(old self, self, other, 1) }
    invariant every other: Gate { Int(other) >= done or walks_on(old self, self, other, 1) }
    invariant every other: Gate { Int(other) >= done or keeps_beat(old self, self, other) }
    invariant @arrived >= old @arrived and @is_for_the_last == old @is_for_the_last
    invariant every other: Gate { Int(other) >= done or admits_the_last(old self, self, other) }

    footfalls.append(@tick_bridge(gate))
  }

  proof stays_in_step(old self, self)
  footfalls
}

// Lets time pass with nobody listening.
pub fn Pilgrimage.pass(edit self, ticks: Size) {
  claim @open_gates == old @open_gates and @pace == old @pace and @waiting <= old @waiting
  claim every gate: Gate { keeps_time(old self, self, gate, ticks) }
  claim every gate: Gate { walks_on(old self, self, gate, ticks) }

  // So in any one second, the number who step on is less than one away from the rate.
  claim every gate in @open_gates {
    stepped = @bridge(gate).boarded - (old self).bridge(gate).boarded
    if ticks == ticks_per_second and @waiting > 1 {
      (stepped - 1) * one_a_second < gate.rate(@pace) < (stepped + 1) * one_a_second
    }
  }

  for _ in 0..ticks { _ = @tick() }
}

fn Pilgrimage.tick_bridge(edit self, gate: Gate) -> List<Footfall> {
  claim every footfall in result {
    footfall.gate == gate and is_on_the_beat(footfall, old self, 1)
  }

  claim keeps_time(old self, self, gate, 1) and walks_on(old self, self, gate, 1)
  claim keeps_beat(old self, self, gate) and admits_the_last(old self, self, gate)
  claim never panics

  rate = @rate(gate)
  allowed = @allowed_through(gate)
  first = @bridge(gate).boarded
  traffic = @bridges[Int(gate)].tick(rate, allowed)
  @waiting -= traffic.newcomers.size
  @arrived += traffic.landed
  prove every place in traffic.newcomers { 0 < place <= rate }
  List.filled_by(traffic.newcomers.size, i => Footfall {
    gate,
    number: first + i,
    rate,
    walked: traffic.newcomers[i],
  })
}

// One pilgrim is held back until all of the others have arrived, and a gate is opened for him.
fn Pilgrimage.allowed_through(self, gate: Gate) -> Size {
  if not @open_gates.has(gate) or @waiting == 0 { return 0 }
  if @arrived == everyone - 1 and @is_for_the_last { 1 } else { @waiting - 1 }
}

// Until only the last pilgrim is left, an open gate lets one on for each beat, and its beats come
// at exactly its rate. The part of a beat that's left over is carried in the phase. A shut gate
// lets nobody on.
spec fn keeps_time(before: Pilgrimage, after: Pilgrimage, gate: Gate, ticks: Int) -> Bool {
  stepped = after.bridge(gate).boarded - before.bridge(gate).boarded
  carried = after.bridge(gate).phase - before.bridge(gate).phase
  if before.open_gates.has(gate) {
    after.waiting <= 1 or stepped * spacing + carried == ticks * gate.rate(before.pace)
  } else {
    stepped == 0
  }
}

// Nobody has stepped on so lately that they're still in the way.
pub spec fn is_clear(pilgrimage: Pilgrimage) -> Bool {
  every bridge in pilgrimage.bridges {
    every place in bridge.walkers { place >= spacing }
  }
}

// Once the others are across, the last pilgrim takes the first beat at a gate that's open for him.
spec fn admits_the_last(before: Pilgrimage, after: Pilgrimage, gate: Gate) -> Bool {
  is_due = before.bridge(gate).phase + gate.rate(before.pace) > spacing
  is_open = before.open_gates.has(gate) and before.is_for_the_last
  not (is_due and is_open and before.arrived >= everyone - 1) or after.waiting == 0
}

// While anyone is waiting, all of the gates' beats are divisions of one bar, so two against three
// meet on every other beat of the slower, however the gates and the pace have been played.
pub spec fn is_in_step(pilgrimage: Pilgrimage) -> Bool {
  pilgrimage.waiting == 0 or every gate: Gate {
    (pilgrimage.bridge(gate).phase - gate.beats * phase_of_bar(pilgrimage)) % spacing == 0
  }
}

// No gate has one beat to the bar, but these four add up to one: 27 - 24 + 30 - 32.
spec fn phase_of_bar(it: Pilgrimage) -> Int {
  it.bridge(:s).phase - it.bridge(:a).phase + it.bridge(:d).phase - it.bridge(:f).phase
}

// A gate's beats go on through a tick, even if it's shut.
spec fn keeps_beat(before: Pilgrimage, after: Pilgrimage, gate: Gate) -> Bool {
  carried = after.bridge(gate).phase - before.bridge(gate).phase
  after.waiting == 0 or (carried - gate.rate(before.pace)) % spacing == 0
}

proof fn stays_in_step(before: Pilgrimage, after: Pilgrimage) {
  require after.waiting <= before.waiting, every gate: Gate { keeps_beat(before, after, gate) }

  claim if is_in_step(before) { is_in_step(after) }

  if after.waiting > 0 and is_in_step(before) {
    prove keeps_beat(before, after, :a) and keeps_beat(before, after, :s)
    prove keeps_beat(before, after, :d) and keeps_beat(before, after, :f)
    prove (phase_of_bar(after) - phase_of_bar(before) - before.pace) % spacing == 0
    prove every gate: Gate {
      (after.bridge(gate).phase - gate.beats * phase_of_bar(after)) % spacing == 0
    }
  }
}

// Nobody on this gate's bridge stops, overtakes or falls in. They all walk at a stroll plus the
// gate's rate, except that the last pilgrim takes the slowest rate.
spec fn walks_on(before: Pilgrimage, after: Pilgrimage, gate: Gate, ticks: Int) -> Bool {
  least = stroll + gate.rate(if after.waiting == 0 { slowest_pace } else { before.pace })
  most = stroll + gate.rate(if before.waiting == 0 { slowest_pace } else { before.pace })
  has_walked(before.bridge(gate), after.bridge(gate), ticks * least, ticks * most)
}

// Says that a footfall has its gate's rate, and fell just as its pilgrim's beat came, in the last
// of this many ticks from `start`.
spec fn is_on_the_beat(footfall: Footfall, start: Pilgrimage, ticks: Int) -> Bool {
  bridge = start.bridge(footfall.gate)
  beats = footfall.number - bridge.boarded + 1
  footfall.rate == footfall.gate.rate(start.pace)
    and bridge.phase + ticks * footfall.rate - footfall.walked == beats * spacing
}

// At a steady pace, any two footfalls at a gate are exactly one beat apart for each pilgrim from
// the one to the other, however many ticks come between. This is only here to be proved.
pub fn footfalls_are_even(edit pilgrimage: Pilgrimage, between: Size) -> ProofOnly<Bool> {
  claim result

  first = pilgrimage.tick()
  pilgrimage.pass(between)
  last = pilgrimage.tick()
  proof_only(
    are_even(first, first, 0) and (pilgrimage.waiting <= 1 or are_even(first, last, between + 1))
  )
}

spec fn are_even(first: [Footfall], last: [Footfall], ticks_apart: Int) -> Bool {
  every a in first {
    every b in last {
      if a.gate == b.gate {
        a.rate == b.rate
          and ticks_apart * a.rate + a.walked - b.walked == (b.number - a.number) * spacing
      }
    }
  }
}
