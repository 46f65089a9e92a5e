// A browser makes no click of a tap that shares the screen with another finger, so this does.
import browser

// When a button acts. It gives this in its `data-timing`, and without that it's `on_click`.
pub type Timing =
  // It acts by itself as any pointer goes down, so it needs no click.
  | on_press
  // Beside another finger, it's clicked as it's touched.
  | early_click
  // It's clicked as the finger lifts, unless that has slid off.
  | on_click

fn timing_of(button: HTMLButtonElement) -> Timing {
  name = button.get_attribute("data-timing") else return :on_click
  Timing.from_name(name) else panic("a button's timing is a Timing")
}

// Whether two fingers have been down at once, since the screen was last clear.
var is_shared = false

// The fingers that clicked as they landed, and so mustn't as they lift.
var spent = Set<Int>()

pub fn listen() {
  document.on_touchstart(event => land(event))
  document.on_touchend(event => lift(event))
}

fn land(event: TouchEvent) {
  @is_shared = event.touches.size > 1
  (button, finger) = finger_on_a_button(event) else return
  @spent.swap_remove(finger.identifier)
  if @is_shared and timing_of(button) == :early_click {
    @spent.add(finger.identifier)
    click(button)
  }
}

fn lift(event: TouchEvent) {
  if not @is_shared { return }
  (button, finger) = finger_on_a_button(event) else return

  // A browser that did make a click would give it to whatever had taken this button's place.
  if event.cancelable { event.prevent_default() }

  under = document.element_from_point(finger.client_x, finger.client_y)
  if button.contains(under) and not @spent.has(finger.identifier) { click(button) }
}

// An event goes to the element where its finger landed, but lists any that changed elsewhere too.
fn finger_on_a_button(event: TouchEvent) -> (HTMLButtonElement, Touch)? {
  target = try event.target?.as<Element>()
  button = try target.closest("button:enabled")?.as<HTMLButtonElement>()
  if timing_of(button) == :on_press { return none }
  (button, try event.changed_touches.first_where(finger => finger.target == event.target))
}

// The element's own `click` has to be awaited, and a listener can't wait. `click_match` doesn't,
// but it takes a selector and an index, and the dialog's answers aren't ours to give ids.
fn click(button: HTMLButtonElement) {
  button.focus(focus_visible: false)
  index = document.query_selector_all("button").find(button) else panic("it's on the page")
  Window.click_match("button", index)
}
