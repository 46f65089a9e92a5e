import test_tabs { BoundingBox, BrowserTab, css, wait }
import ./helpers {
  NoSpeakers, Pointer, begun_on_a_phone, is_asking, is_on, lit_keys, open_on_a_phone, phone_gauge_x,
  rates, record_the_walk, tally,
}
import ./speakers { Speakers }

with test_tabs, Speakers = NoSpeakers {}

fn tap_with_a_third_finger(tab: BrowserTab, button: Str) {
  tab.finger_down(button, 15.0, 15.0, finger: 3)
  tab.finger_up(finger: 3)
}

test "a third finger props the chord that two are holding, whichever of them lifts first" {
  set_time_limit(2m)
  (time, lifted) = (each(30ms, 1s), each([3, 1, 2], [1, 2, 3]))
  tab = begun_on_a_phone()
  tab.finger_down("Gate A", 20.0, 20.0, finger: 1)
  tab.finger_down("Gate G", 20.0, 20.0, finger: 2)
  tab.finger_down("Prop open", 15.0, 15.0, finger: 3)
  wait(time)
  for finger in lifted { tab.finger_up(finger: finger) }
  wait(1200ms - time)
  expect is_on(tab, "Prop open") and lit_keys(tab) == "AG" and tally(tab)[0] == "999,993"
  wait(2s)
  expect tally(tab)[0] == "999,983"

  tab.tap("Prop open")
  wait(1s)
  expect not is_on(tab, "Prop open") and lit_keys(tab) == ""
}

test "Pace held, Begin again, Keep going and Listen each take a tap while a finger is on a key" {
  set_time_limit(2m)
  tab = begun_on_a_phone()
  Pointer.finger.click(tab, phone_gauge_x, 8)
  tab.finger_down("Gate A", 20.0, 20.0)
  tap_with_a_third_finger(tab, "Pace held")
  wait(1s)
  expect not tab.is_visible("Pace held") and tab.count(css(".bar [aria-pressed=true]")) == 0
  expect lit_keys(tab) == "A" and rates(tab)[0] == "256"

  tap_with_a_third_finger(tab, "Begin again")
  wait(2s)
  expect is_asking(tab)
  tap_with_a_third_finger(tab, "Keep going")
  expect not is_asking(tab) and tally(tab)[0] == "999,744"
  tap_with_a_third_finger(tab, "Listen")
  wait(300ms)
  expect is_on(tab, "Listen") and lit_keys(tab) == "A" and rates(tab)[0] == "2"
}

// Where the buttons are, and where another finger rests.
table Scene | within: Str | other_finger: Str {
  opening   | "main"      | ".tally"
  playing   | "main"      | ".key:first-child"
  asking    | "dialog"    | "dialog"
}

// `beside_a_finger` is a tap that lands after the other finger, and `before_a_finger` lands first.
type Way = click | lone_tap | beside_a_finger | before_a_finger

fn Scene.set(self, tab: BrowserTab) {
  tab.store(:tab, "departed", "500")
  tab.reload()
  if self != :opening { tab.click("Go on") }
  if self == :playing { record_the_walk(tab) }

  tab.press("up")
  if self == :asking { tab.click("Begin again") }
}

// What the page shows after a button is pressed, while A is held if it can be.
fn Scene.screen_after(self, tab: BrowserTab, button: BoundingBox, way: Way) -> Text {
  @set(tab)
  around = css(@within)
  corner = tab.bounding_box(around)
  (x, y) = (button.x - corner.x + 20.0, button.y - corner.y + 15.0)
  if way == :before_a_finger { tab.finger_down(around, x, y, finger: 2) }
  if way is :beside_a_finger | :before_a_finger {
    tab.finger_down(css(@other_finger), 20.0, 20.0)
  } else if self == :playing {
    tab.key_down("a")
  }

  if way == :click {
    tab.point_at(around, x, y)
    tab.pointer_down()
    tab.pointer_up()
  } else {
    if way != :before_a_finger { tab.finger_down(around, x, y, finger: 2) }
    tab.finger_move(around, x + 1.0, y, finger: 2)
    tab.finger_up(finger: 2)
  }

  wait(1s)
  screen = tab.screen()
  if way is :beside_a_finger | :before_a_finger {
    tab.finger_up()
  } else if self == :playing {
    tab.key_up("a")
  }

  screen
}

test "every button does for a tap just what it does for a click, whatever other finger is down" {
  set_time_limit(8m)
  scene = each(Scene.opening, Scene.playing, Scene.asking)
  tab = open_on_a_phone(500)
  tab.set_frame_rate(1)
  scene.set(tab)
  untouched = tab.screen()
  for button in tab.bounding_boxes(css("{scene.within} button:enabled:not(.key)")) {
    clicked = scene.screen_after(tab, button, :click)
    expect clicked != untouched
    for way in Way.all[1..] { expect scene.screen_after(tab, button, way) == clicked }
  }
}

test "with the props in, one tap of a key opens its gate, and the next shuts it" {
  set_time_limit(2m)
  tab = begun_on_a_phone()
  tab.tap("Prop open")
  if each(true, false) { tab.finger_down(css(".tally"), 20.0, 20.0) }
  for lit in ["G", ""] {
    tap_with_a_third_finger(tab, "Gate G")
    expect lit_keys(tab) == lit
  }
}

test "a finger presses no button that it has slid off, or that the question has covered" {
  tab = begun_on_a_phone(arrived: 500)
  tab.finger_down("Gate A", 20.0, 20.0)
  tab.finger_down("Listen", 15.0, 15.0, finger: 2)
  tab.finger_move("Prop open", 15.0, 15.0, finger: 2)
  tab.finger_up(finger: 2)
  tab.finger_down("Listen", 15.0, 15.0, finger: 2)
  tap_with_a_third_finger(tab, "Begin again")
  tab.finger_up(finger: 2)
  expect is_asking(tab) and tab.count(css(".bar [aria-pressed=true]")) == 0
}

test "a tap doesn't both ask and answer Begin again, even if the answer comes up under the finger" {
  set_time_limit(2m)
  tab = begun_on_a_phone(arrived: 500)
  tab.resize(320, 270, pixel_ratio: 0.25)
  question = tab.bounding_box("Begin again")
  tab.click("Begin again")
  answer = tab.bounding_box("Call them back")
  tab.click("Keep going")
  expect answer.overlaps(question)

  if each(true, false) { tab.finger_down("Gate A", 10.0, 10.0, finger: 3) }
  (x, y) = (max(question.x, answer.x) + 2.0, max(question.y, answer.y) + 2.0)
  tab.finger_down(css("main"), x, y, finger: 2)
  tab.finger_up(finger: 2)
  wait(1s)
  expect is_asking(tab)
  tab.tap("Keep going")
  expect tally(tab)[2] == "500"
}

test "a finger that's on a key throughout Begin again opens no gate as it lifts" {
  set_time_limit(2m)
  tab = begun_on_a_phone(arrived: 500)
  tab.finger_down("Gate A", 20.0, 20.0)
  for button in ["Begin again", "Call them back"] { tap_with_a_third_finger(tab, button) }
  tab.finger_up()
  wait(300ms)
  expect tally(tab) == ["1,000,000", "0", "0"] and tab.is_visible("Begin")
}

test "a finger on a key before Begin starts the page" {
  tab = open_on_a_phone(0)
  expect tab.is_disabled("Gate A")
  tab.finger_down(css(".keys"), 20.0, 20.0)
  expect tab.is_enabled("Gate A") and lit_keys(tab) == "A"
}
