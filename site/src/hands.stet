// What the player is doing: which gates they have open, and where they've set the dial.
import ./dial
import ./instrument { Touch }
import ./score { Cue }
import ./tuning { Gate }

// Two pilgrims a second.
const walking = 12.0

pub type Holder = key(Gate) | pointer(id: Int) | click

var held = Map<Holder, Gate>()

// While this is on, a press opens a gate until the next press, so that one finger can play a chord.
pub var is_propping = false
var propped = Set<Gate>()

// A gate stays open until the instrument has noticed it, so that even the quickest tap counts.
var unheard = Set<Gate>()

// While a recital is playing, it chooses the gates and sets the dial.
pub var is_guided = false
var guided: List<Gate> = []

// This is true once the crowd's gates have been shut, so that any that's open was opened since.
var is_for_the_last = false

pub var setting = walking

// A pace that was chosen on the gauge or by a key is held, and doesn't follow the pointer.
pub var is_pace_held = false

// The pointers that were pressed on the gauge, and are still down.
pub var on_the_gauge = Set<Holder>()

// The fingers that are on the picture or dragging its gauge, in the order that they got there.
var on_the_picture: List<Holder> = []

// A later finger has taken the pace from each of these, until it's lifted.
pub var overtaken = Set<Holder>()

pub live open_gates = if @is_guided {
  @guided
} else {
  Gate.all.filter(gate => is_held(gate) or @propped.has(gate))
}

pub live touch = Touch {
  gates: Gate.all.filter(gate => @open_gates.has(gate) or @unheard.has(gate)),
  pace: dial.pace(@setting),
  is_for_the_last: @is_for_the_last,
}

fn is_held(gate: Gate) -> Bool { @held.any((_, other) => other == gate) }

pub fn press(holder: Holder, gate: Gate) {
  @is_guided = false
  if @propped.has(gate) {
    @propped.swap_remove(gate)
    @held.retain((_, other) => other != gate)
    return
  }

  @held[holder] = gate
  if @is_propping { @propped.add(gate) }
  @unheard.add(gate)
}

pub fn grip_gauge(holder: Holder) { @on_the_gauge.add(holder) }

pub fn move_on_the_picture(finger: Holder) {
  if not @on_the_picture.has(finger) { @on_the_picture.push(finger) }

  // A finger that's dragged up from a key can't change a held pace, so the gauge keeps that.
  is_heeded = @on_the_gauge.has(finger) or not @is_pace_held
  var passed = @overtaken
  for earlier in @on_the_picture {
    if earlier == finger { break }
    if is_heeded or not @on_the_gauge.has(earlier) { passed.add(earlier) }
  }

  @overtaken = passed
}

pub fn leave_the_picture(holder: Holder) { @on_the_picture.retain(other => other != holder) }

pub fn release(holder: Holder) {
  @held.swap_remove(holder)
  @on_the_gauge.swap_remove(holder)
  @overtaken.swap_remove(holder)
  leave_the_picture(holder)
}

pub fn mark_heard(gates: [Gate]) {
  for gate in gates { @unheard.swap_remove(gate) }
}

pub fn toggle_propping() {
  @is_propping = not @is_propping
  @propped = if @is_propping { Set.of(@held.values()) } else { Set() }
}

pub fn shut_gates() {
  @is_guided = false
  @held = Map()
  @propped = Set()
  @unheard = Set()
}

pub fn shut_gates_behind_the_crowd() {
  shut_gates()
  @is_for_the_last = true
}

pub fn reset() {
  rest()
  @is_for_the_last = false
}

fn rest() {
  shut_gates()
  @is_propping = false
  @setting = walking
  free_pace()
}

pub fn begin_guiding() {
  rest()
  @is_guided = true
  @guided = []
}

pub fn guide(cue: Cue) {
  @guided = cue.gates
  @setting = cue.setting
}

pub fn slide_to(height: F64) {
  if not @is_guided and not @is_pace_held { @setting = dial.setting_at(height) }
}

pub fn hold_at(height: F64) { hold_pace(dial.setting_at(height)) }

pub fn step(semitones: Int) { hold_pace(dial.stepped(@setting, semitones)) }

fn hold_pace(chosen: F64) {
  if @is_guided { return }
  @setting = chosen
  @is_pace_held = true
}

pub fn free_pace() { @is_pace_held = false }

// A key or a button that's let go in another window is never reported.
task let_go_on_leaving {
  loop {
    await Window.wait_for(["blur"])
    @held = Map()
    @on_the_gauge = Set()
    @on_the_picture = []
    @overtaken = Set()
  }
}
