import test_tabs { BoundingBox, css, wait }
import ./helpers {
  NoSpeakers, height_of_octave, is_asking, is_on, lit_keys, open_with_arrived, rates, readout,
  subtitle, tally,
}
import ./speakers { Speakers }

with test_tabs, Speakers = NoSpeakers {}

test "sliding up turns two against three into a fifth, and sliding down turns it back" {
  tab = open_with_arrived(0)
  tab.key_down("a")
  tab.key_down("g")
  expect subtitle(tab)
    == ["2 against 3: footsteps", "Slide upward, and it becomes a perfect fifth."]

  tab.point_at(css(".screen"), 100.0, height_of_octave(tab, 8))
  expect subtitle(tab)[0] == "2 against 3: a perfect fifth"
  expect rates(tab)[0] == "256" and rates(tab)[4] == "384"
  needle = tab.bounding_box(css(".needle"))
  expect (needle.y + needle.height / 2.0 - height_of_octave(tab, 8)).abs() < 2.0

  tab.point_at(css(".screen"), 100.0, height_of_octave(tab, 3))
  expect subtitle(tab)[0] == "2 against 3: a patter"
  expect tab.attribute(css("#gauge"), "aria-valuetext") == "8 a second at the first gate"
}

test "a key can be dragged up into the picture, and is let go there" {
  set_time_limit(2m)
  tab = open_with_arrived(0)
  tab.press("a")
  tab.hover("Gate K")
  tab.pointer_down()
  tab.point_at(css(".screen"), 100.0, height_of_octave(tab, 4))
  expect lit_keys(tab) == "K" and subtitle(tab)[0] == "32 a second: a hum"
  tab.pointer_up()
  expect lit_keys(tab) == ""
}

test "pressing on the far end of a bridge opens that bridge's gate" {
  tab = open_with_arrived(0)
  tab.press("a")
  tab.point_at(css(".screen"), 410.0, 340.0)
  tab.pointer_down()
  expect lit_keys(tab) == "S"
  tab.point_at(css(".screen"), 2.0, 2.0)
  expect rates(tab)[0] == "512"
  tab.pointer_up()
  expect lit_keys(tab) == ""
}

test "two fingers hold a chord while a third slides, until the touch is interrupted" {
  tab = open_with_arrived(0)
  tab.resize(390, 800)
  tab.press("a")
  tab.finger_down("Gate A", 20.0, 20.0, finger: 1)
  tab.finger_down("Gate D", 20.0, 20.0, finger: 2)
  tab.finger_down(css(".screen"), 300.0, 500.0, finger: 3)
  tab.finger_move(css(".screen"), 300.0, height_of_octave(tab, 7), finger: 3)
  tab.finger_move("Gate A", 20.0, 40.0, finger: 1)
  expect lit_keys(tab) == "AD" and rates(tab)[0] == "128"
  tab.finger_up(finger: 2)
  expect lit_keys(tab) == "A"
  tab.cancel_touch()
  expect lit_keys(tab) == ""
}

test "Begin takes a click from a mouse that's still moving" {
  tab = open_with_arrived(0)
  tab.point_at("Begin", 20.0, 20.0)
  tab.pointer_down()
  tab.point_at("Begin", 26.0, 20.0)
  tab.pointer_up()
  expect tab.is_enabled("Gate A")
}

// What the page shows after a click, during which the mouse drifts this far.
fn screen_after_click(button: BoundingBox, drift: F64) -> Text {
  tab = open_with_arrived(500)
  (x, y) = (button.x + 5.0, button.y + button.height / 2.0)
  tab.point_at(css("main"), x, y)
  tab.pointer_down()
  tab.point_at(css("main"), x + drift, y)
  tab.pointer_up()
  screen = tab.screen()
  tab.close()
  screen
}

test "every button takes a click that begins and ends on it, however far the mouse drifts" {
  set_time_limit(2m)
  untouched = open_with_arrived(500)
  for button in untouched.bounding_boxes(css("button:enabled")) {
    clicked = screen_after_click(button, 0.0)
    expect clicked != untouched.screen()
    expect screen_after_click(button, button.width - 10.0) == clicked
  }
}

test "Space props after Record is clicked, and the phrase goes on looping" {
  tab = open_with_arrived(0)
  tab.click("Begin")
  tab.click("Record")
  tab.key_down("a")
  wait(900ms)
  tab.key_up("a")
  wait(1s)
  tab.click("Record")
  tab.press("space")
  tab.press("d")
  wait(1s)
  expect is_on(tab, "Prop open") and lit_keys(tab) == "D"
  expect readout(tab) == ["Looping", "1.9 seconds", "2 pilgrims"]
}

test "Space props after Listen or Keep going is clicked, and presses Listen after Tab" {
  set_time_limit(2m)
  tab = open_with_arrived(0)
  tab.click("Begin")
  tab.click("Listen")
  wait(300ms)
  tab.press("escape")
  tab.press("space")
  wait(2s)
  expect is_on(tab, "Prop open") and tally(tab)[0] == "999,999"

  tab.click("Begin again")
  expect is_asking(tab)
  tab.click("Keep going")
  tab.press("space")
  expect not is_on(tab, "Prop open") and not is_asking(tab)

  tab.press("shift+tab")
  expect tab.is_focused("Listen")
  tab.press("space")
  expect is_on(tab, "Listen") and not is_on(tab, "Prop open")
}
