// Space props, unless the player has moved to a button with Tab or is answering a question. Then
// it's left to the browser, which presses that button.
import browser
import page
import ./hands

// A click leaves the focus on its button too, and Enter and Tab go on from there.
var is_focus_by_keyboard = true

// What had the focus when the window was last left.
var left_on: Element? = none

// Whether the press of Space that's down has been spent on the props.
var has_propped = false

// This hears a press first, since some handlers keep theirs from the rest of the page.
pub fn watch_the_focus() {
  document.on_pointerdown(_ => @is_focus_by_keyboard = false, capture: true)
  window.on_blur(_ => {
    @left_on = document.active_element
    @has_propped = false
  })
}

fn is_for_a_button() -> Bool {
  page.exists("dialog button:focus")
    or (@is_focus_by_keyboard and page.exists("button:focus:not([data-space-props])"))
}

pub fn key_down(event: KeyEvent) {
  match event.key {
    "Tab" => @is_focus_by_keyboard = true
    " " if event.repeat => event.prevent_default()
    " " if not is_for_a_button() => {
      hands.toggle_propping()
      @has_propped = true
      event.prevent_default()
    }
    else => {}
  }
}

pub fn key_up(event: KeyEvent) {
  match event.key {
    // A Tab from the address bar is heard only as it comes up. So is one that switched windows, but
    // that leaves the focus where it was.
    "Tab" if document.active_element != @left_on and not page.exists("dialog[open]") => {
      @is_focus_by_keyboard = true
    }
    // Space clicks as it comes up, and the focus may have moved since it went down.
    " " => {
      if @has_propped or not is_for_a_button() { event.prevent_default() }
      @has_propped = false
    }
    else => {}
  }
}
