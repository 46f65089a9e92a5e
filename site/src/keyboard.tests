import test_tabs { BrowserTab, css, wait }
import ./helpers {
  NoSpeakers, height_of_octave, is_asking, is_on, lit_keys, open_on_a_phone, rates, tally,
}
import ./speakers { Speakers }

with test_tabs, Speakers = NoSpeakers {}

fn tap_with_a_third_finger(tab: BrowserTab, button: Str) {
  tab.finger_down(button, 15.0, 15.0, finger: 3)
  tab.finger_up(finger: 3)
}

test "a third finger props the chord that two are holding, whichever of them lifts first" {
  set_time_limit(2m)
  (time, lifted) = (each(30ms, 1s), each([3, 1, 2], [1, 2, 3]))
  tab = open_on_a_phone(0)
  tab.tap("Begin")
  tab.finger_down("Gate A", 20.0, 20.0, finger: 1)
  tab.finger_down("Gate G", 20.0, 20.0, finger: 2)
  tab.finger_down("Prop open", 15.0, 15.0, finger: 3)
  wait(time)
  for finger in lifted { tab.finger_up(finger: finger) }
  wait(1200ms - time)
  expect is_on(tab, "Prop open") and lit_keys(tab) == "AG" and tally(tab)[0] == "999,993"
  wait(2s)
  expect tally(tab)[0] == "999,983"

  tab.tap("Prop open")
  wait(1s)
  expect not is_on(tab, "Prop open") and lit_keys(tab) == ""
}

test "Pace held, Begin again, Keep going and Listen each take a tap while a finger is on a key" {
  set_time_limit(2m)
  tab = open_on_a_phone(0)
  tab.tap("Begin")
  tab.finger_down(css(".screen"), 380.0, height_of_octave(tab, 8))
  tab.finger_up()
  tab.finger_down("Gate A", 20.0, 20.0)
  tap_with_a_third_finger(tab, "Pace held")
  wait(1s)
  expect not tab.is_visible("Pace held") and tab.count(css(".bar [aria-pressed=true]")) == 0
  expect lit_keys(tab) == "A" and rates(tab)[0] == "256"

  tap_with_a_third_finger(tab, "Begin again")
  wait(2s)
  expect is_asking(tab)
  tap_with_a_third_finger(tab, "Keep going")
  expect not is_asking(tab) and tally(tab)[0] == "999,744"
  tap_with_a_third_finger(tab, "Listen")
  wait(300ms)
  expect is_on(tab, "Listen") and lit_keys(tab) == "A" and rates(tab)[0] == "2"
}
