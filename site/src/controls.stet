// What each key and each pointer does.
import page
import widgets/dialog
import ./hands { Holder }
import ./looper { Command }
import ./pacing { Spot }
import ./performance
import ./recital
import ./scenery/stage { Stage }
import ./space_bar
import ./tuning { Gate }

pub fn begin() {
  performance.wake()
  Window.focus("instrument")
}

fn press(holder: Holder, gate: Gate) {
  performance.wake()
  hands.press(holder, gate)
}

// Keys are known by where they are, so that the gates are in a row on any keyboard.
fn gate_of(event: KeyEvent) -> Gate? {
  Gate.from_name((try event.code.strip_prefix("Key")).lower_ascii())
}

pub fn key_down(event: KeyEvent) {
  if event.ctrl or event.alt or event.meta { return }

  if gate_of(event) is some(gate) {
    if not event.repeat { press(:key(gate), gate) }

    // Otherwise Space would press a button that Tab had moved to, and not prop this gate.
    Window.focus("instrument")
  } else if event.code is "KeyR" | "KeyP" {
    if not event.repeat {
      work_the_loop(if event.code == "KeyR" { :record } else { :play })
    }
  } else {
    match event.key {
      "ArrowUp" => pacing.step(1)
      "ArrowDown" => pacing.step(-1)
      "PageUp" => pacing.step(12)
      "PageDown" => pacing.step(-12)
      "Escape" => performance.hush()
      else => return space_bar.key_down(event)
    }
  }

  event.prevent_default()
}

pub fn key_up(event: KeyEvent) {
  if gate_of(event) is some(gate) { hands.release(:key(gate)) }
  space_bar.key_up(event)

  // A Mac doesn't report the keys that were let go while Command was down.
  if event.key == "Meta" {
    for gate in Gate.all { hands.release(:key(gate)) }
  }
}

// What the keys on the screen, the bridges and the loop's buttons do. These act as they go down, so
// that they can be played in time.
pub type Deed = open_gate(Gate) | command_loop(Command)

fn carry_out(deed: Deed, holder: Holder) {
  match deed {
    :open_gate(gate) => press(holder, gate)
    :command_loop(command) => work_the_loop(command)
  }
}

pub fn pointer_down(event: PointerEvent, deed: Deed) {
  if event.button == 0 { carry_out(deed, :pointer(event.id)) }
}

// A pointer has acted by the time that it clicks. Enter or a screen reader clicks without holding,
// and that counts as the quickest tap.
pub fn click(event: PointerEvent, deed: Deed) {
  // If the sound has been suspended, a finger can only resume it as it lifts.
  performance.wake()
  if event.click_count == 0 {
    carry_out(deed, :click)
    hands.release(:click)
  }
}

pub fn slide(event: PointerEvent) {
  spec grip = (old pacing.pointers).get(event.id)?.grip
  spec is_as_it_was =
    pacing.is_held == old pacing.is_held and identical(pacing.setting, old pacing.setting)
  claim if old pacing.is_held and grip != :gauge { is_as_it_was }
  claim if grip == :overtaken { is_as_it_was }

  pacing.move(event.id, event.touch, () => spot_of(event))
}

fn spot_of(event: PointerEvent) -> Spot? {
  (screen, gauge) = (try page.rect(".screen"), try page.rect("#gauge"))
  Spot {
    height: 1.0 - (event.client_y - gauge.y) / gauge.height,
    is_on_the_picture: performance.has_begun and event.client_y < screen.y + screen.height,
  }
}

// The gauge lies on the picture, which would take this press for one on a bridge.
pub fn press_gauge(event: PointerEvent) {
  event.stop_propagation()
  if event.button == 0 { pacing.grip_gauge(event.id, event.touch) }
  slide(event)
}

// A press on the picture frees the pace. It holds the nearest bridge's gate, unless it has come to
// bend a note that's already sounding.
pub fn press_picture(event: PointerEvent) {
  if event.button == 0 { pacing.free() }
  if not performance.has_begun { return }
  slide(event)
  if hands.open_gates.is_empty() or recital.is_playing {
    stage = Stage { width: event.width, height: event.height }
    pointer_down(event, :open_gate(stage.nearest_gate(event.x, event.y)))
  }
}

pub fn pointer_up(event: PointerEvent) {
  hands.release(:pointer(event.id))
  pacing.forget(event.id)
}

// A key or a button that's let go in another window is never reported.
task let_go_on_leaving {
  loop {
    await Window.wait_for(["blur"])
    hands.release_all()
    pacing.forget_every_pointer()
  }
}

// The looper may be a moment ahead of the page, so it's left to decide what a press means.
fn work_the_loop(command: Command) {
  if not performance.can_record { return }
  performance.wake()
  if recital.is_playing and (command == :record or performance.can_loop) { hands.shut_gates() }
  performance.send(command)
}

pub fn toggle_recital() {
  performance.wake()
  performance.send(:stop)
  if recital.is_playing { return hands.shut_gates() }
  hands.rest()
  recital.start()
}

pub action ask_to_begin_again() {
  skip if running

  performance.hush()
  detail = "Everyone goes back to the near bank, and the river turns gray."
  if await dialog.confirm(
    "Begin again?",
    detail: detail,
    accept: "Call them back",
    decline: "Keep going",
  ) {
    performance.begin_again()
  }
}
