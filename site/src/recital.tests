import test_tabs { css, wait }
import ./helpers {
  NoSpeakers, Pointer, begun, is_on, lit_keys, open_with_arrived, rates, subtitle, tally,
}
import ./speakers { Speakers }

with test_tabs, Speakers = NoSpeakers {}

test "the recital rises into a fifth whatever the pointer does, and ends by itself" {
  set_time_limit(2m)
  tab = open_with_arrived(0)
  tab.set_frame_rate(1)
  tab.click("Listen first")
  wait(4s)
  tab.point_at(css(".screen"), 100.0, 100.0)
  expect subtitle(tab) == ["2 against 3: footsteps", "Open any gate to take over."]
  wait(18s)
  expect subtitle(tab)[0] == "2 against 3: a perfect fifth"
  wait(40s)
  expect lit_keys(tab) == "" and rates(tab)[0] == "2"
  expect tab.attribute("Listen", "aria-pressed") == "false"
}

test "a key takes over from the recital, and anything that shuts the gates ends it" {
  tab = open_with_arrived(0)
  tab.set_frame_rate(2)
  tab.click("Listen")
  wait(1s)
  expect lit_keys(tab) == "A"
  match each(0..4) {
    0 => tab.press("k")
    1 => tab.press("escape")
    2 => tab.click("Listen")
    else => tab.hide()
  }

  tab.show()
  wait(2s)
  expect lit_keys(tab) == ""
}

test "the recital leaves the last pilgrim to the player" {
  tab = open_with_arrived(999_998)
  tab.set_frame_rate(1)
  tab.click("Listen")
  wait(20s)
  expect tally(tab) == ["1", "0", "999,999"] and tab.is_disabled("Listen")
  tab.reload()
  expect tab.is_disabled("Listen first")
}

test "a press on a bridge takes over at the recital's pace, until the mouse moves" {
  set_time_limit(2m)
  tab = begun()
  tab.click("Listen")
  wait(3s)
  expect lit_keys(tab) == "AG"
  Pointer.mouse.press(tab, 430.0, 2)
  expect not is_on(tab, "Listen") and lit_keys(tab) == "D" and rates(tab)[0] == "2"
  Pointer.mouse.move_to(tab, 431.0, 2)
  expect rates(tab)[0] == "4"
  tab.pointer_up()
  expect lit_keys(tab) == ""
}
