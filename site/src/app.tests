import test_tabs { css, wait }
import ./helpers {
  NoSpeakers, Pointer, begun, lit_keys, open_with_arrived, raise_octaves, rates, subtitle, tally,
}

with test_tabs, Speakers = NoSpeakers {}

test "README.md's example runs as it's shown" {
  set_time_limit(2m)
  tab = begun()
  Pointer.mouse.move_to(tab, 600.0, 1)
  for key in ["a", "g"] { tab.key_down(key) }
  for (octave, a, g, caption) in [
    (1, "2", "3", "footsteps"), (5, "32", "48", "a hum"), (8, "256", "384", "a perfect fifth"),
    (1, "2", "3", "footsteps"),
  ] {
    Pointer.mouse.move_to(tab, 600.0, octave)
    expect tab.texts(css(".octave"))[octave] == a
    expect tab.texts(css(".key[aria-pressed=true] .rate")) == [a, g]
    expect subtitle(tab)[0] == "2 against 3: {caption}"
  }
}

test "a gate is open for as long as its key is held" {
  tab = open_with_arrived(0)
  expect tally(tab) == ["1,000,000", "0", "0"]
  tab.key_down("a")
  wait(1200ms)
  tab.key_repeat("a")
  wait(1s)
  expect lit_keys(tab) == "A"
  expect tally(tab) == ["999,995", "5", "0"]

  tab.key_up("a")
  tab.set_frame_rate(2)
  wait(16s)
  expect lit_keys(tab) == ""
  expect tally(tab) == ["999,995", "0", "5"]
}

test "the quickest tap lets one pilgrim through" {
  tab = open_with_arrived(0)
  tab.press("d")
  wait(100ms)
  tab.click("Gate F")
  wait(100ms)
  tab.press_in("Gate K", "enter")
  wait(1s)
  expect tally(tab) == ["999,997", "3", "0"]
}

test "each key shows its rate, and high notes spend pilgrims at that rate" {
  set_time_limit(2m)
  tab = open_with_arrived(0)
  expect rates(tab) == ["2", "2.25", "2.50", "2.67", "3", "3.33", "3.75", "4"]
  raise_octaves(tab, 7)
  expect rates(tab) == ["256", "288", "320", "341.3", "384", "426.7", "480", "512"]
  tab.key_down("g")
  wait(1s)
  tab.key_up("g")
  wait(1500ms)
  expect tally(tab) == ["999,616", "0", "384"]

  tab.press("up")
  expect rates(tab)[0] == "271.2"
  tab.press("down")
  tab.press("pagedown")
  expect rates(tab)[0] == "128"
}

test "Space props open what's held, and then each press opens or shuts a gate" {
  tab = open_with_arrived(0)
  tab.key_down("a")
  tab.press("space")
  tab.key_repeat("a")
  tab.key_up("a")
  tab.click("Gate D")
  tab.press("g")
  expect lit_keys(tab) == "ADG"
  tab.press("d")
  expect lit_keys(tab) == "AG"
  tab.click("Prop open")
  expect lit_keys(tab) == ""
}

test "Space props open a gate that the mouse is holding" {
  tab = begun()
  tab.hover("Gate A")
  tab.pointer_down()
  tab.press("space")
  tab.pointer_up()
  expect lit_keys(tab) == "A"
}

test "a gate that's held by a key and the pointer stays open until both let go" {
  tab = open_with_arrived(0)
  tab.key_down("a")
  tab.hover("Gate A")
  tab.pointer_down()
  tab.key_up("a")
  expect lit_keys(tab) == "A"
  tab.pointer_up()
  expect lit_keys(tab) == ""
}

test "a key that's still held keeps its gate open when the props come out, or after Enter" {
  tab = open_with_arrived(0)
  tab.key_down("a")
  if each(true, false) {
    tab.press("space")
    tab.press("space")
  } else {
    tab.press_in("Gate A", "enter")
  }

  expect lit_keys(tab) == "A"
  tab.key_up("a")
  expect lit_keys(tab) == ""
}

test "Escape or hiding the tab shuts the gates, and nobody more is spent" {
  tab = open_with_arrived(0)
  tab.click("Prop open")
  tab.press("a")
  wait(100ms)
  if each(true, false) { tab.press("escape") } else { tab.hide() }
  wait(2s)
  tab.show()
  wait(100ms)
  expect lit_keys(tab) == ""
  expect tally(tab) == ["999,999", "1", "0"]
}

test "the browser's own shortcuts open no gate" {
  tab = open_with_arrived(0)
  tab.press("ctrl+a")
  wait(100ms)
  expect tally(tab) == ["1,000,000", "0", "0"]
}

test "a browser with no sound says so" {
  tab = open_with_arrived(0)
  tab.press("a")
  expect tab.is_visible("This browser can't make sound here, so they cross in silence.")
}

test "a reload loses nobody" {
  tab = open_with_arrived(40)
  tab.key_down("a")
  wait(1200ms)
  tab.key_up("a")
  tab.reload()
  expect tally(tab) == ["999,957", "0", "43"]
}

test "a saved count that's impossible is ignored" {
  expect tally(open_with_arrived(each(-1, 1_000_001))) == ["1,000,000", "0", "0"]
}

test "beginning again asks first, and then calls everyone back" {
  tab = open_with_arrived(500)
  raise_octaves(tab, 1)
  tab.press("space")
  tab.press("a")
  wait(100ms)
  tab.click("Begin again")
  wait(1s)
  tab.click("Keep going")
  expect tally(tab) == ["999,499", "1", "500"]

  tab.click("Begin again")
  tab.click("Call them back")
  wait(100ms)
  expect tally(tab) == ["1,000,000", "0", "0"]
  expect rates(tab)[0] == "2" and tab.is_disabled("Begin again")
  tab.press("a")
  wait(1s)
  expect tally(tab) == ["999,999", "1", "0"]
}

test "the page fits a phone either way up" {
  (width, height) = each((360, 640), (844, 390), (667, 320))
  tab = open_with_arrived(0)
  tab.resize(width, height)
  expect not tab.overflows_horizontally(css("html"))
  expect not tab.bounding_box(css(".title-card")).overlaps(tab.bounding_box(css(".invitation")))
  button = tab.bounding_box("Begin again")
  expect button.y + button.height <= F64(height)
}

test "in a window of any size, every button is in view, and none covers a card" {
  set_time_limit(4m)
  tab = open_with_arrived(each(0, 999_999))
  for width in [320, 400, 490, 720, 1000, 1400] {
    for height in 200..=520 by 20 {
      tab.resize(width, height, pixel_ratio: 0.25)
      for box in tab.bounding_boxes(css("button")) {
        expect 0.0 <= box.x and box.x + box.width <= F64(width)
        expect 0.0 <= box.y and box.y + box.height <= F64(height)
      }

      // In the very shortest, the card may be left out.
      if height >= 300 or tab.is_visible(css(".title-card")) {
        expect not tab.bounding_box(css(".title-card"))
          .overlaps(tab.bounding_box(css(".invitation")))
      }
    }
  }
}

test "a tab that was hidden overnight finds that its walkers have arrived" {
  tab = open_with_arrived(0)
  tab.key_down("a")
  wait(700ms)
  tab.hide()
  wait(12h)
  tab.show()
  wait(200ms)
  expect tally(tab) == ["999,998", "0", "2"]
}

test "nothing that's clicked or pressed makes the page panic" {
  set_time_limit(2m)
  tab = open_with_arrived(each(0, 999_997))
  tab.set_frame_rate(1)
  tab.run_random_steps(40)
}
