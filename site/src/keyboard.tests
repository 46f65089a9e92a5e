import test_tabs { BoundingBox, BrowserTab, css, wait }
import ./helpers {
  NoSpeakers, height_of_octave, is_asking, is_on, lit_keys, open_on_a_phone, rates, record_the_walk,
  tally,
}
import ./speakers { Speakers }

with test_tabs, Speakers = NoSpeakers {}

fn tap_with_a_third_finger(tab: BrowserTab, button: Str) {
  tab.finger_down(button, 15.0, 15.0, finger: 3)
  tab.finger_up(finger: 3)
}

test "a third finger props the chord that two are holding, whichever of them lifts first" {
  set_time_limit(2m)
  (time, lifted) = (each(30ms, 1s), each([3, 1, 2], [1, 2, 3]))
  tab = open_on_a_phone(0)
  tab.tap("Begin")
  tab.finger_down("Gate A", 20.0, 20.0, finger: 1)
  tab.finger_down("Gate G", 20.0, 20.0, finger: 2)
  tab.finger_down("Prop open", 15.0, 15.0, finger: 3)
  wait(time)
  for finger in lifted { tab.finger_up(finger: finger) }
  wait(1200ms - time)
  expect is_on(tab, "Prop open") and lit_keys(tab) == "AG" and tally(tab)[0] == "999,993"
  wait(2s)
  expect tally(tab)[0] == "999,983"

  tab.tap("Prop open")
  wait(1s)
  expect not is_on(tab, "Prop open") and lit_keys(tab) == ""
}

test "Pace held, Begin again, Keep going and Listen each take a tap while a finger is on a key" {
  set_time_limit(2m)
  tab = open_on_a_phone(0)
  tab.tap("Begin")
  tab.finger_down(css(".screen"), 380.0, height_of_octave(tab, 8))
  tab.finger_up()
  tab.finger_down("Gate A", 20.0, 20.0)
  tap_with_a_third_finger(tab, "Pace held")
  wait(1s)
  expect not tab.is_visible("Pace held") and tab.count(css(".bar [aria-pressed=true]")) == 0
  expect lit_keys(tab) == "A" and rates(tab)[0] == "256"

  tap_with_a_third_finger(tab, "Begin again")
  wait(2s)
  expect is_asking(tab)
  tap_with_a_third_finger(tab, "Keep going")
  expect not is_asking(tab) and tally(tab)[0] == "999,744"
  tap_with_a_third_finger(tab, "Listen")
  wait(300ms)
  expect is_on(tab, "Listen") and lit_keys(tab) == "A" and rates(tab)[0] == "2"
}

type Scene = opening | playing | asking

// `beside_a_finger` is a tap that lands after the other finger, and `before_a_finger` lands first.
type Way = click | lone_tap | beside_a_finger | before_a_finger

fn Scene.open(self) -> BrowserTab {
  tab = open_on_a_phone(500)
  if self != :opening {
    tab.click("Go on")
    record_the_walk(tab)
  }

  tab.press("up")
  if self == :asking { tab.click("Begin again") }
  tab
}

// What the page shows after a button is pressed, while A is held if it can be.
fn Scene.screen_after(self, button: BoundingBox, way: Way) -> Text {
  tab = @open()
  everywhere = css("main")
  rest = tab.bounding_boxes(css(if self == :opening { ".tally" } else { ".key" }))[0]
  (x, y) = (button.x + button.width / 2.0, button.y + button.height / 2.0)
  if way == :before_a_finger { tab.finger_down(everywhere, x, y, finger: 2) }
  if way is :beside_a_finger | :before_a_finger {
    tab.finger_down(everywhere, rest.x + 20.0, rest.y + 20.0)
  } else if self == :playing {
    tab.key_down("a")
  }

  if way == :click {
    tab.point_at(everywhere, x, y)
    tab.pointer_down()
    tab.pointer_up()
  } else {
    if way != :before_a_finger { tab.finger_down(everywhere, x, y, finger: 2) }
    tab.finger_move(everywhere, x + 1.0, y, finger: 2)
    tab.finger_up(finger: 2)
  }

  wait(200ms)
  screen = tab.screen()
  tab.close()
  screen
}

test "every button does for a tap just what it does for a click, whatever other finger is down" {
  set_time_limit(8m)
  scene = each(Scene.opening, Scene.playing, Scene.asking)
  untouched = scene.open()
  buttons = if scene == :asking { "dialog button" } else { "button:enabled:not(.key)" }
  for button in untouched.bounding_boxes(css(buttons)) {
    clicked = scene.screen_after(button, :click)
    expect clicked != untouched.screen()
    for way in Way.all[1..] { expect scene.screen_after(button, way) == clicked }
  }
}

test "with the props in, one tap of a key opens its gate, and the next shuts it" {
  tab = open_on_a_phone(0)
  tab.tap("Begin")
  tab.tap("Prop open")
  if each(true, false) { tab.finger_down(css(".tally"), 20.0, 20.0) }
  for lit in ["G", ""] {
    tap_with_a_third_finger(tab, "Gate G")
    expect lit_keys(tab) == lit
  }
}

test "a finger presses no button that it has slid off, or that the question has covered" {
  tab = open_on_a_phone(500)
  tab.tap("Go on")
  tab.finger_down("Gate A", 20.0, 20.0)
  tab.finger_down("Listen", 15.0, 15.0, finger: 2)
  tab.finger_move("Prop open", 15.0, 15.0, finger: 2)
  tab.finger_up(finger: 2)
  tab.finger_down("Listen", 15.0, 15.0, finger: 2)
  tap_with_a_third_finger(tab, "Begin again")
  tab.finger_up(finger: 2)
  expect is_asking(tab) and tab.count(css(".bar [aria-pressed=true]")) == 0
}

test "a tap doesn't both ask and answer Begin again, even if the answer comes up under the finger" {
  set_time_limit(2m)
  tab = open_on_a_phone(500)
  tab.resize(320, 270, pixel_ratio: 0.25)
  tab.tap("Go on")
  question = tab.bounding_box("Begin again")
  tab.click("Begin again")
  answer = tab.bounding_box("Call them back")
  tab.click("Keep going")
  expect answer.overlaps(question)

  if each(true, false) { tab.finger_down("Gate A", 10.0, 10.0) }
  (x, y) = (max(question.x, answer.x) + 2.0, max(question.y, answer.y) + 2.0)
  tab.finger_down(css("main"), x, y, finger: 2)
  tab.finger_up(finger: 2)
  wait(1s)
  expect is_asking(tab)
  tab.tap("Keep going")
  expect tally(tab)[2] == "500"
}
