import test_tabs { BrowserTab, css, wait }
import ./helpers {
  NoSpeakers, Pointer, begun, is_on, lit_keys, open_with_arrived, raise_octaves, rates, readout,
  record_the_chord, record_the_walk, subtitle, tally, waiting,
}
import ./speakers { Speakers }

with test_tabs, Speakers = NoSpeakers {}

// How many step on in this time.
fn spent_in(tab: BrowserTab, time: Duration) -> Int {
  before = waiting(tab)
  wait(time)
  before - waiting(tab)
}

fn expect_the_walk_from_the_top(tab: BrowserTab) {
  expect readout(tab) == ["Looping", "2.0 seconds", "5 pilgrims"]
  expect [200ms, 200ms, 200ms, 200ms, 1100ms].map(time => spent_in(tab, time)) == [2, 1, 1, 1, 0]
}

test "Record waits for a gate, and the phrase loops as soon as it's finished" {
  set_time_limit(2m)
  tab = begun()
  expect readout(tab) == ["No phrase yet"]
  tab.key_down("r")
  tab.key_repeat("r")
  tab.key_up("r")
  wait(3s)
  expect readout(tab) == ["Waiting for a gate"] and is_on(tab, "Record")
  expect tally(tab) == ["1,000,000", "0", "0"]

  for key in ["a", "g"] { tab.key_down(key) }
  wait(900ms)
  for key in ["a", "g"] { tab.key_up(key) }
  expect readout(tab) == ["Recording", "0.9 seconds", "5 pilgrims"]
  wait(1100ms)
  tab.press("r")
  expect readout(tab) == ["Looping", "2.0 seconds", "5 pilgrims"]
  expect is_on(tab, "Play loop") and not is_on(tab, "Record")

  wait(9500ms)
  expect tally(tab)[0] == "999,970"
  expect tab.attribute(css("progress"), "max") == "750" and tab.value(css("progress")) == "562"
}

test "each button works by a mouse, a finger and Enter, and before Begin neither does" {
  set_time_limit(2m)
  tab = open_with_arrived(0)
  for key in ["r", "p"] { tab.press(key) }
  expect tab.is_disabled("Record") and tab.is_disabled("Play loop") and tab.is_visible("Begin")
  tab.click("Begin")
  tab.key_down("a")
  way = each(0..3)
  for (button, state) in [
    ("Record", "Recording"), ("Record", "Looping"), ("Play loop", "Stopped"),
  ] {
    match way {
      0 => tab.click(button)
      1 => tab.tap(button)
      else => tab.press_in(button, "enter")
    }

    wait(600ms)
    expect readout(tab)[0] == state
  }
}

test "a finger can press Record while another is holding a key" {
  tab = begun()
  tab.finger_down("Gate A", 20.0, 20.0, finger: 1)
  for state in ["Recording", "Looping"] {
    tab.finger_down("Record", 10.0, 10.0, finger: 2)
    tab.finger_up(finger: 2)
    wait(600ms)
    expect readout(tab)[0] == state and lit_keys(tab) == "A"
  }
}

test "Escape, hiding, Listen and Begin again each stop the loop or a recording, and keep the phrase" {
  set_time_limit(4m)
  tab = begun()
  record_the_walk(tab)
  wait(200ms)
  if each(true, false) {
    tab.press("r")
    tab.key_down("s")
    wait(1s)
    tab.key_up("s")
  }

  match each(0..4) {
    0 => tab.press("escape")
    1 => tab.hide()
    2 => {
      tab.click("Listen")
      expect readout(tab)[0] == "Stopped"
      tab.click("Listen")
    }
    else => {
      tab.click("Begin again")
      tab.click("Keep going")
    }
  }

  expect spent_in(tab, 2s) == 0
  tab.show()
  expect spent_in(tab, 200ms) == 0 and readout(tab) == ["Stopped", "2.0 seconds", "5 pilgrims"]
  tab.press("p")
  expect_the_walk_from_the_top(tab)
}

test "the walk outlasts a dropped recording and a confirmed Begin again, but not a reload" {
  set_time_limit(2m)
  tab = begun()
  record_the_walk(tab)
  wait(200ms)
  tab.press("r")
  tab.press("p")
  expect readout(tab) == ["Waiting for a gate"] and tab.is_disabled("Play loop")
  tab.press("r")
  expect spent_in(tab, 1s) == 0
  tab.press("p")
  expect_the_walk_from_the_top(tab)

  tab.click("Begin again")
  tab.click("Call them back")
  expect tab.is_disabled("Record") and tab.is_disabled("Play loop")
  tab.click("Begin")
  expect spent_in(tab, 1s) == 0
  tab.press("p")
  expect_the_walk_from_the_top(tab)

  tab.reload()
  expect readout(tab) == ["No phrase yet"]
}

test "a recording finishes by itself at 30 seconds, and replaces the old phrase for good" {
  set_time_limit(2m)
  tab = begun()
  record_the_walk(tab)
  tab.set_frame_rate(1)
  tab.press("r")
  tab.key_down("s")
  wait(31s)
  expect readout(tab) == ["Looping", "30.0 seconds", "68 pilgrims"]
  tab.click("Begin again")
  tab.click("Call them back")
  expect readout(tab) == ["Stopped", "30.0 seconds", "68 pilgrims"]
}

test "Record or Play loop ends Listen, but P does nothing without a phrase" {
  set_time_limit(2m)
  tab = begun()
  tab.click("Listen")
  wait(300ms)
  tab.press("p")
  expect is_on(tab, "Listen") and tab.is_disabled("Play loop")
  tab.press("r")
  wait(300ms)
  expect not is_on(tab, "Listen") and readout(tab) == ["Waiting for a gate"]

  tab.press("escape")
  record_the_walk(tab)
  tab.click("Listen")
  wait(300ms)
  tab.press("p")
  expect not is_on(tab, "Listen") and lit_keys(tab) == ""
  expect_the_walk_from_the_top(tab)
}

test "the chord spends 4,800 in ten seconds, and more when I take a bridge" {
  set_time_limit(2m)
  tab = begun()
  tab.set_frame_rate(1)
  record_the_chord(tab)
  expect readout(tab) == ["Looping", "2.0 seconds", "960 pilgrims"]
  wait(2s)
  expect spent_in(tab, 10s) == 4800
  tab.press("pageup")
  tab.key_down("a")
  wait(1s)
  expect spent_in(tab, 2s) == 2 * (256 + 160 + 192)
  tab.key_up("a")
  wait(1s)
  expect spent_in(tab, 2s) == 960
}

test "the loop leaves the last pilgrim to a tap, which the buttons can't make" {
  set_time_limit(2m)
  tab = begun(arrived: 997_000)
  tab.set_frame_rate(1)
  record_the_chord(tab)

  // This leaves the focus on a button that's about to be disabled.
  for _ in 0..2 { tab.click("Play loop") }
  wait(1m)
  expect tally(tab) == ["1", "0", "999,999"] and readout(tab)[0] == "Stopped"
  expect tab.is_disabled("Record") and tab.is_disabled("Play loop")
  for key in ["p", "r"] {
    tab.press(key)
    expect spent_in(tab, 1s) == 0 and readout(tab)[0] == "Stopped"
  }

  tab.press("f")
  wait(1s)
  expect tally(tab) == ["0", "1", "999,999"]
}

// The letters of the keys that are lit for the loop.
fn looped_keys(tab: BrowserTab) -> Text { tab.texts(css(".key.is-looped .letter")).join("") }

fn gauge(tab: BrowserTab) -> Text? { tab.attribute(css("#gauge"), "aria-valuetext") }

test "the loop's keys are lit apart from mine and read its rate, and the gauge stays mine" {
  set_time_limit(2m)
  tab = begun()
  record_the_walk(tab)
  raise_octaves(tab, 7)
  wait(200ms)
  expect looped_keys(tab) == "AG" and lit_keys(tab) == ""
  expect subtitle(tab)
    == ["2 against 3: footsteps", "That's the loop. Open a gate to play over it."]

  tab.key_down("d")
  expect rates(tab) == ["2", "288", "320", "341.3", "3", "426.7", "480", "512"]
  expect looped_keys(tab) == "AG" and lit_keys(tab) == "D"
  expect gauge(tab) == "256 a second at the first gate"
  expect subtitle(tab)[0] == "320 a second: a clear pitch"
  expect spent_in(tab, 2s) == 640 + 5

  tab.key_up("d")
  tab.key_down("a")
  expect looped_keys(tab) == "G" and lit_keys(tab) == "A" and rates(tab)[0] == "256"
  tab.key_up("a")
  wait(1s)
  expect looped_keys(tab) == "" and rates(tab)[4] == "384" and subtitle(tab).is_empty()

  for _ in 0..8 { tab.press("pagedown") }
  tab.press("f")
  expect spent_in(tab, 100ms) == 1
}

test "a recorded slide comes round, while the needle stays where I've put it" {
  set_time_limit(2m)
  tab = begun()
  Pointer.mouse.move_to(tab, 100.0, 2)
  tab.press("r")
  tab.key_down("k")
  for octave in 2..=6 {
    Pointer.mouse.move_to(tab, 100.0, octave)
    wait(600ms)
  }

  tab.key_up("k")
  wait(1s)
  tab.press("r")
  raise_octaves(tab, 2)
  for _ in 0..2 {
    for rate in ["8", "16", "32", "64", "128"] {
      wait(300ms)
      expect looped_keys(tab) == "K" and rates(tab)[7] == rate
      expect gauge(tab) == "256 a second at the first gate"
      wait(300ms)
    }

    wait(100ms)
    expect spent_in(tab, 900ms) == 0 and looped_keys(tab) == ""
  }
}

test "pressing on a bridge opens its gate while only the loop has any open" {
  tab = begun()
  record_the_walk(tab)
  wait(200ms)
  tab.point_at(css(".screen"), 410.0, 340.0)
  tab.pointer_down()
  expect lit_keys(tab) == "S" and looped_keys(tab) == "AG"
}

test "a long readout fits a phone either way up, and never moves the gauge" {
  set_time_limit(4m)
  sizes = [(360, 640), (640, 360), (740, 360), (800, 360), (1130, 700)]
  tab = begun()
  tab.set_frame_rate(1)
  raise_octaves(tab, 8)
  for key in ["a", "s", "d", "f", "g", "h", "j", "k"] { tab.key_down(key) }
  gauges = sizes.map(((width, height)) => {
    tab.resize(width, height, pixel_ratio: 0.25)
    tab.bounding_box(css("#gauge"))
  })

  tab.press("r")
  wait(18s)
  expect readout(tab) == ["Recording", "18.0 seconds", "108,288 pilgrims"]
  for i, (width, height) in sizes {
    tab.resize(width, height, pixel_ratio: 0.25)
    expect tab.bounding_box(css("#gauge")) == gauges[i] and gauges[i].height > 150.0
    expect not tab.overflows_horizontally(css("html, .bar, .readout, .bar button"))
    for box in tab.bounding_boxes(css(".bar button, .readout span, progress")) {
      expect box.x + box.width <= F64(width) and box.y + box.height <= F64(height)
    }
  }
}
