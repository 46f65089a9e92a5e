// Which gates the player has open.
import ./instrument { Intent }
import ./pacing
import ./recital
import ./tuning { Gate }

pub type Holder = key(Gate) | pointer(id: Int) | click

var held = Map<Holder, Gate>()

// While this is on, a press opens a gate until the next press, so that one finger can play a chord.
pub var is_propping = false
var propped = Set<Gate>()

// A gate stays open until the instrument has noticed it, so that even the quickest tap counts.
var unheard = Set<Gate>()

// This is true once the crowd's gates have been shut, so that any that's open was opened since.
var is_for_the_last = false

pub live open_gates = if recital.is_playing {
  recital.gates
} else {
  Gate.all.filter(gate => is_held(gate) or @propped.has(gate))
}

pub live intent = Intent {
  gates: Gate.all.filter(gate => @open_gates.has(gate) or @unheard.has(gate)),
  pace: pacing.pace,
  is_for_the_last: @is_for_the_last,
}

fn is_held(gate: Gate) -> Bool { @held.any((_, other) => other == gate) }

pub fn press(holder: Holder, gate: Gate) {
  recital.stop()
  if @propped.has(gate) {
    @propped.swap_remove(gate)
    @held.retain((_, other) => other != gate)
    return
  }

  @held[holder] = gate
  if @is_propping { @propped.add(gate) }
  @unheard.add(gate)
}

pub fn release(holder: Holder) { @held.swap_remove(holder) }

pub fn release_all() { @held = Map() }

pub fn mark_heard(gates: [Gate]) {
  for gate in gates { @unheard.swap_remove(gate) }
}

pub fn toggle_propping() {
  @is_propping = not @is_propping
  @propped = if @is_propping { Set.of(@held.values()) } else { Set() }
}

pub fn shut_gates() {
  recital.stop()
  @held = Map()
  @propped = Set()
  @unheard = Set()
}

pub fn shut_gates_behind_the_crowd() {
  shut_gates()
  @is_for_the_last = true
}

pub fn reset() {
  rest()
  @is_for_the_last = false
}

// Shuts the gates, takes the props out, and goes back to a free walking pace.
pub fn rest() {
  shut_gates()
  @is_propping = false
  pacing.reset()
}
