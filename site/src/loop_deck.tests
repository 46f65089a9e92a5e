import test_tabs { BrowserTab, css, wait }
import ./helpers {
  NoSpeakers, lit_keys, open_with_arrived, readout, record_the_chord, record_the_walk, tally,
}
import ./speakers { Speakers }

with test_tabs, Speakers = NoSpeakers {}

fn begun(arrived: Int = 0) -> BrowserTab {
  tab = open_with_arrived(arrived)
  tab.click(if arrived == 0 { "Begin" } else { "Go on" })
  tab
}

fn waiting(tab: BrowserTab) -> Int {
  tally(tab)[0].replace(",", "").to_int() else panic("the tally is a number")
}

// How many step on in this time.
fn spent_in(tab: BrowserTab, time: Duration) -> Int {
  before = waiting(tab)
  wait(time)
  before - waiting(tab)
}

fn is_on(tab: BrowserTab, button: Str) -> Bool { tab.attribute(button, "aria-pressed") == "true" }

fn expect_the_walk_from_the_top(tab: BrowserTab) {
  expect readout(tab) == ["Looping", "2.0 seconds", "5 pilgrims"]
  expect [200ms, 200ms, 200ms, 200ms, 1100ms].map(time => spent_in(tab, time)) == [2, 1, 1, 1, 0]
}

test "Record waits for a gate, and the phrase loops as soon as it's finished" {
  set_time_limit(2m)
  tab = begun()
  expect readout(tab) == ["No phrase yet"]
  tab.key_down("r")
  tab.key_repeat("r")
  tab.key_up("r")
  wait(3s)
  expect readout(tab) == ["Waiting for a gate"] and is_on(tab, "Record")
  expect tally(tab) == ["1,000,000", "0", "0"]

  for key in ["a", "g"] { tab.key_down(key) }
  wait(900ms)
  for key in ["a", "g"] { tab.key_up(key) }
  expect readout(tab) == ["Recording", "0.9 seconds", "5 pilgrims"]
  wait(1100ms)
  tab.press("r")
  expect readout(tab) == ["Looping", "2.0 seconds", "5 pilgrims"]
  expect is_on(tab, "Play loop") and not is_on(tab, "Record")

  wait(9500ms)
  expect tally(tab)[0] == "999,970"
  expect tab.attribute(css("progress"), "max") == "750" and tab.value(css("progress")) == "562"
}

test "each button works by a mouse, a finger and Enter, and before Begin neither does" {
  set_time_limit(2m)
  tab = open_with_arrived(0)
  for key in ["r", "p"] { tab.press(key) }
  expect tab.is_disabled("Record") and tab.is_disabled("Play loop") and tab.is_visible("Begin")
  tab.click("Begin")
  tab.key_down("a")
  way = each(0..3)
  for (button, state) in [
    ("Record", "Recording"), ("Record", "Looping"), ("Play loop", "Stopped"),
  ] {
    match way {
      0 => tab.click(button)
      1 => tab.tap(button)
      else => tab.press_in(button, "enter")
    }

    wait(600ms)
    expect readout(tab)[0] == state
  }
}

test "a finger can press Record while another is holding a key" {
  tab = begun()
  tab.finger_down("Gate A", 20.0, 20.0, finger: 1)
  for state in ["Recording", "Looping"] {
    tab.finger_down("Record", 10.0, 10.0, finger: 2)
    tab.finger_up(finger: 2)
    wait(600ms)
    expect readout(tab)[0] == state and lit_keys(tab) == "A"
  }
}

test "Escape, hiding, Listen and Begin again each stop the loop or a recording, and keep the phrase" {
  set_time_limit(4m)
  tab = begun()
  record_the_walk(tab)
  wait(200ms)
  if each(true, false) {
    tab.press("r")
    tab.key_down("s")
    wait(1s)
    tab.key_up("s")
  }

  match each(0..4) {
    0 => tab.press("escape")
    1 => tab.hide()
    2 => {
      tab.click("Listen")
      expect readout(tab)[0] == "Stopped"
      tab.click("Listen")
    }
    else => {
      tab.click("Begin again")
      tab.click("Keep going")
    }
  }

  expect spent_in(tab, 2s) == 0
  tab.show()
  expect spent_in(tab, 200ms) == 0 and readout(tab) == ["Stopped", "2.0 seconds", "5 pilgrims"]
  tab.press("p")
  expect_the_walk_from_the_top(tab)
}

test "the walk outlasts a dropped recording and a confirmed Begin again, but not a reload" {
  set_time_limit(2m)
  tab = begun()
  record_the_walk(tab)
  wait(200ms)
  tab.press("r")
  tab.press("p")
  expect readout(tab) == ["Waiting for a gate"] and tab.is_disabled("Play loop")
  tab.press("r")
  expect spent_in(tab, 1s) == 0
  tab.press("p")
  expect_the_walk_from_the_top(tab)

  tab.click("Begin again")
  tab.click("Call them back")
  expect tab.is_disabled("Record") and tab.is_disabled("Play loop")
  tab.click("Begin")
  expect spent_in(tab, 1s) == 0
  tab.press("p")
  expect_the_walk_from_the_top(tab)

  tab.reload()
  expect readout(tab) == ["No phrase yet"]
}

test "a recording finishes by itself at 30 seconds, and replaces the old phrase for good" {
  set_time_limit(2m)
  tab = begun()
  record_the_walk(tab)
  tab.set_frame_rate(1)
  tab.press("r")
  tab.key_down("s")
  wait(31s)
  expect readout(tab) == ["Looping", "30.0 seconds", "68 pilgrims"]
  tab.click("Begin again")
  tab.click("Call them back")
  expect readout(tab) == ["Stopped", "30.0 seconds", "68 pilgrims"]
}

test "Record or Play loop ends Listen, but P does nothing without a phrase" {
  set_time_limit(2m)
  tab = begun()
  tab.click("Listen")
  wait(300ms)
  tab.press("p")
  expect is_on(tab, "Listen") and tab.is_disabled("Play loop")
  tab.press("r")
  wait(300ms)
  expect not is_on(tab, "Listen") and readout(tab) == ["Waiting for a gate"]

  tab.press("escape")
  record_the_walk(tab)
  tab.click("Listen")
  wait(300ms)
  tab.press("p")
  expect not is_on(tab, "Listen") and lit_keys(tab) == ""
  expect_the_walk_from_the_top(tab)
}

test "the chord spends 4,800 in ten seconds, and more when I take a bridge" {
  set_time_limit(2m)
  tab = begun()
  tab.set_frame_rate(1)
  record_the_chord(tab)
  expect readout(tab) == ["Looping", "2.0 seconds", "960 pilgrims"]
  wait(2s)
  expect spent_in(tab, 10s) == 4800
  tab.press("pageup")
  tab.key_down("a")
  wait(1s)
  expect spent_in(tab, 2s) == 2 * (256 + 160 + 192)
  tab.key_up("a")
  wait(1s)
  expect spent_in(tab, 2s) == 960
}

test "the loop leaves the last pilgrim to a tap, which the buttons can't make" {
  set_time_limit(2m)
  tab = begun(arrived: 997_000)
  tab.set_frame_rate(1)
  record_the_chord(tab)

  // This leaves the focus on a button that's about to be disabled.
  for _ in 0..2 { tab.click("Play loop") }
  wait(1m)
  expect tally(tab) == ["1", "0", "999,999"] and readout(tab)[0] == "Stopped"
  expect tab.is_disabled("Record") and tab.is_disabled("Play loop")
  for key in ["p", "r"] {
    tab.press(key)
    expect spent_in(tab, 1s) == 0 and readout(tab)[0] == "Stopped"
  }

  tab.press("f")
  wait(1s)
  expect tally(tab) == ["0", "1", "999,999"]
}
