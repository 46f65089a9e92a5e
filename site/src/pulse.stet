// One player's open gates, pace and beat.
import ./bridge { Phase, spacing }
import ./tuning { Gate, Pace, slowest_pace }

pub type Pulse {
  pub readonly gates: List<Gate> = [],
  pub readonly pace: Pace = slowest_pace,
  // Every gate's beats are divisions of one bar, and this is how far that has got.
  bar: Phase = spacing,
}

pub fn Pulse.new() -> Pulse { Pulse {} }

// How near a gate is to its next beat. Its beats go on even while it's shut.
pub fn Pulse.phase(self, gate: Gate) -> Phase { (gate.beats * @bar - 1) % spacing + 1 }

// A gate that breaks a silence has its first beat at once, if the way is clear. One that joins
// others waits for its place in their rhythm.
pub fn Pulse.direct(edit self, gates: [Gate], pace: Pace, is_clear: Bool) {
  claim @gates == gates and @pace == pace
  spec restarts = old @gates.is_empty() and not gates.is_empty() and is_clear
  claim every gate: Gate {
    @phase(gate) == if restarts { spacing } else { (old self).phase(gate) }
  }

  if @gates.is_empty() and not gates.is_empty() and is_clear { @bar = spacing }
  @gates = gates
  @pace = pace
}

pub fn Pulse.tick(edit self) {
  claim @gates == old @gates and @pace == old @pace
  claim every gate: Gate {
    @phase(gate) == ((old self).phase(gate) + gate.rate(@pace) - 1) % spacing + 1
  }

  @bar = (@bar + @pace - 1) % spacing + 1
}

// A player's gates are always in step, so two against three meet on every other beat of the slower,
// however the gates and the pace have been played.
pub proof fn is_always_in_step(pulse: Pulse) {
  // No gate has one beat to the bar, but these four add up to one: 27 - 24 + 30 - 32.
  spec bar = pulse.phase(:s) - pulse.phase(:a) + pulse.phase(:d) - pulse.phase(:f)
  claim every gate: Gate { (pulse.phase(gate) - gate.beats * bar) % spacing == 0 }
}
