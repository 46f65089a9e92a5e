import test_tabs { BoundingBox, css, wait }
import ./helpers {
  NoSpeakers, Pointer, begun, height_of_octave, is_asking, lit_keys, open_on_a_phone,
  open_with_arrived, rates, readout, subtitle, tally,
}
import ./speakers { Speakers }

with test_tabs, Speakers = NoSpeakers {}

test "sliding up turns two against three into a fifth, and sliding down turns it back" {
  tab = open_with_arrived(0)
  tab.key_down("a")
  tab.key_down("g")
  expect subtitle(tab)
    == ["2 against 3: footsteps", "Slide upward, and it becomes a perfect fifth."]

  Pointer.mouse.move_to(tab, 100.0, 8)
  expect subtitle(tab)[0] == "2 against 3: a perfect fifth"
  expect rates(tab)[0] == "256" and rates(tab)[4] == "384"
  needle = tab.bounding_box(css(".needle"))
  expect (needle.y + needle.height / 2.0 - height_of_octave(tab, 8)).abs() < 2.0

  Pointer.mouse.move_to(tab, 100.0, 3)
  expect subtitle(tab)[0] == "2 against 3: a patter"
  expect tab.attribute(css("#gauge"), "aria-valuetext") == "8 a second at the first gate"
}

test "a key can be dragged up into the picture, and is let go there" {
  set_time_limit(2m)
  tab = open_with_arrived(0)
  tab.press("a")
  tab.hover("Gate K")
  tab.pointer_down()
  Pointer.mouse.move_to(tab, 100.0, 4)
  expect lit_keys(tab) == "K" and subtitle(tab)[0] == "32 a second: a hum"
  tab.pointer_up()
  expect lit_keys(tab) == ""
}

test "pressing on the far end of a bridge opens that bridge's gate" {
  tab = open_with_arrived(0)
  tab.press("a")
  tab.point_at(css(".screen"), 410.0, 340.0)
  tab.pointer_down()
  expect lit_keys(tab) == "S"
  tab.point_at(css(".screen"), 2.0, 2.0)
  expect rates(tab)[0] == "512"
  tab.pointer_up()
  expect lit_keys(tab) == ""
}

test "two fingers hold a chord while a third slides, until the touch is interrupted" {
  tab = open_on_a_phone(0)
  tab.press("a")
  tab.finger_down("Gate A", 20.0, 20.0, finger: 1)
  tab.finger_down("Gate D", 20.0, 20.0, finger: 2)
  tab.finger_down(css(".screen"), 300.0, 500.0, finger: 3)
  tab.finger_move(css(".screen"), 300.0, height_of_octave(tab, 7), finger: 3)
  tab.finger_move("Gate A", 20.0, 40.0, finger: 1)
  expect lit_keys(tab) == "AD" and rates(tab)[0] == "128"
  tab.finger_up(finger: 2)
  expect lit_keys(tab) == "A"
  tab.cancel_touch()
  expect lit_keys(tab) == ""
}

test "Begin takes a click from a mouse that's still moving" {
  tab = open_with_arrived(0)
  tab.point_at("Begin", 20.0, 20.0)
  tab.pointer_down()
  tab.point_at("Begin", 26.0, 20.0)
  tab.pointer_up()
  expect tab.is_enabled("Gate A")
}

// What the page shows after a click, during which the mouse drifts this far.
fn screen_after_click(button: BoundingBox, drift: F64) -> Text {
  tab = open_with_arrived(500)
  (x, y) = (button.x + 5.0, button.y + button.height / 2.0)
  tab.point_at(css("main"), x, y)
  tab.pointer_down()
  tab.point_at(css("main"), x + drift, y)
  tab.pointer_up()
  screen = tab.screen()
  tab.close()
  screen
}

test "every button takes a click that begins and ends on it, however far the mouse drifts" {
  set_time_limit(2m)
  untouched = open_with_arrived(500)
  for button in untouched.bounding_boxes(css("button:enabled")) {
    clicked = screen_after_click(button, 0.0)
    expect clicked != untouched.screen()
    expect screen_after_click(button, button.width - 10.0) == clicked
  }
}

test "the right mouse button opens no gate, records nothing, and neither holds nor frees the pace" {
  set_time_limit(2m)
  tab = begun()
  for target in ["Gate A", css(".screen"), css("#gauge"), "Record"] {
    tab.right_click(target)
    wait(200ms)
    expect lit_keys(tab) == "" and not tab.is_visible("Pace held")
    expect readout(tab) == ["No phrase yet"] and tally(tab) == ["1,000,000", "0", "0"]
  }

  Pointer.mouse.move_to(tab, 430.0, 1)
  tab.press("pageup")
  tab.right_click(css("#gauge"))
  tab.right_click(css(".screen"))
  expect tab.is_visible("Pace held") and rates(tab)[0] == "4"
}

test "a pointer that moves over the Begin again question still sets a free pace" {
  tab = begun(arrived: 500)
  tab.click("Begin again")
  expect rates(tab)[0] == "2"
  tab.hover("Keep going")
  expect is_asking(tab) and rates(tab)[0] != "2"
}
