// A browser makes no click of a tap that shares the screen with another finger, so this does.
import browser

// Whether two fingers have been down at once, since the screen was last clear.
var is_shared = false

// The fingers that clicked as they landed, and so mustn't as they lift.
var spent = Set<Int>()

pub fn listen() {
  document.on_touchstart(event => land(event))
  document.on_touchend(event => lift(event))
}

fn land(event: TouchEvent) {
  @is_shared = event.touches.size > 1
  (button, finger) = finger_on_a_button(event) else return
  @spent.swap_remove(finger.identifier)

  // A player may lift all of their fingers together, so Prop open can't wait for this one to lift.
  if @is_shared and button.matches(".prop") {
    @spent.add(finger.identifier)
    click(button)
  }
}

fn lift(event: TouchEvent) {
  if not @is_shared { return }
  (button, finger) = finger_on_a_button(event) else return

  // A browser that did make a click would give it to whatever had taken this button's place.
  if event.cancelable { event.prevent_default() }

  under = document.element_from_point(finger.client_x, finger.client_y)
  if button.contains(under) and not @spent.has(finger.identifier) { click(button) }
}

// An event goes to the element where its finger landed, but lists any that changed elsewhere too.
fn finger_on_a_button(event: TouchEvent) -> (HTMLButtonElement, Touch)? {
  target = try event.target?.as<Element>()

  // The keys and the loop's buttons act as any pointer goes down, so they need no click.
  button = try target.closest("button:enabled:not(.key, .record, .play)")?.as<HTMLButtonElement>()
  (button, try event.changed_touches.first_where(finger => finger.target == event.target))
}

fn click(button: HTMLButtonElement) {
  button.focus(focus_visible: false)
  index = document.query_selector_all("button").find(button) else panic("it's on the page")
  Window.click_match("button", index)
}
