// The player's pace, and who may set it.
import ./dial
import ./recital

// Two pilgrims a second.
const walking = 12.0

pub var setting = walking
pub live pace = dial.pace(@setting)

// A pace that was chosen on the gauge or by a key is held, and doesn't follow the pointer.
pub var is_held = false

// A pointer that was pressed on the gauge keeps hold of it wherever it strays. A finger is
// `overtaken` from when a later one takes the pace until it's lifted.
pub type Grip = picture | gauge | overtaken

pub data PointerState { is_finger: Bool, grip: Grip }

// The fingers on the picture and every pointer on its gauge, by id, in the order that they got
// there.
pub var pointers = Map<Int, PointerState>()

fn grip_of(id: Int) -> Grip { @pointers.get(id)?.grip else :picture }

// `height` is 0 at the foot of the gauge, and 1 at its top.
pub data Spot { height: F64, is_on_the_picture: Bool }

// A drag of the gauge sets the pace and holds it. Any other pointer sets a pace that's free, and
// only on the picture, so that fingers can play a tune on the keys. Of the fingers, the last to get
// there wins. `locate` has to measure the page, so it isn't called for one that has lost.
pub fn move(id: Int, is_finger: Bool, locate: fn() -> Spot?) {
  grip = grip_of(id)
  if grip == :overtaken { return }
  spot = locate() else return
  if grip == :picture and not spot.is_on_the_picture { return forget(id) }

  is_heeded = grip == :gauge or not @is_held
  if is_heeded { choose(dial.setting_at(spot.height), holds: grip == :gauge) }

  // The mouse neither takes the pace from a finger nor loses it to one.
  if not is_finger { return }
  @pointers[id] = PointerState { is_finger, grip }
  overtake(edit @pointers, id, is_heeded)
}

// Takes the pace from the fingers that got there before this one. One that's dragged up from a key
// isn't heeded while the pace is held, so it leaves a finger on the gauge alone.
fn overtake(edit arrivals: Map<Int, PointerState>, id: Int, is_heeded: Bool) {
  for other, edit earlier in arrivals {
    if other == id { return }
    if earlier.is_finger and (is_heeded or earlier.grip != :gauge) { earlier.grip = :overtaken }
  }
}

pub fn grip_gauge(id: Int, is_finger: Bool) {
  if grip_of(id) != :overtaken { @pointers[id] = PointerState { is_finger, grip: :gauge } }
}

pub fn forget(id: Int) { @pointers.retain((other, _) => other != id) }

pub fn forget_every_pointer() { @pointers = Map() }

pub fn step(semitones: Int) { choose(dial.stepped(@setting, semitones), holds: true) }

// The player has no say during the recital.
fn choose(chosen: F64, holds: Bool) {
  if recital.is_playing { return }
  @setting = chosen
  @is_held = holds
}

pub fn follow_recital(cued: F64) { @setting = cued }

pub fn free() { @is_held = false }

pub fn reset() {
  @setting = walking
  free()
}
