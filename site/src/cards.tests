import test_tabs { BrowserTab, css, wait }
import ./helpers { NoSpeakers, lit_keys, open_with_arrived, raise_octaves, subtitle, tally }
import ./speakers { Speakers }

with test_tabs, Speakers = NoSpeakers {}

fn card_titles(tab: BrowserTab) -> List<Text> { tab.texts(css(".title-card :is(h1, h2)")) }

test "the opening card gives way to a hint, and spends nobody" {
  tab = open_with_arrived(0)
  expect card_titles(tab) == ["A Million Footsteps"] and tab.is_disabled("Gate A")
  tab.press_in("Begin", "space")
  wait(200ms)
  expect card_titles(tab).is_empty() and tab.is_enabled("Gate A")
  expect subtitle(tab)[0] == "Hold a key to open its gate."
  expect tally(tab) == ["1,000,000", "0", "0"]
}

test "a card gives the count once that many have arrived, and then goes" {
  set_time_limit(2m)
  tab = open_with_arrived(999)
  raise_octaves(tab, 8)
  tab.press("a")
  wait(500ms)
  expect card_titles(tab).is_empty()
  wait(1s)
  expect card_titles(tab) == ["A thousand have crossed."]
  tab.set_frame_rate(1)
  wait(7s)
  expect card_titles(tab).is_empty()
}

test "the last pilgrim waits for the others and for one more press, and crosses alone" {
  set_time_limit(2m)
  tab = open_with_arrived(999_900)
  raise_octaves(tab, 7)
  tab.press("space")
  tab.press("a")
  tab.press("g")
  wait(500ms)
  expect tally(tab) == ["1", "99", "999,900"] and card_titles(tab) == ["One is left."]
  expect lit_keys(tab) == ""

  // A press that comes too early is forgotten, once it no longer props its gate open.
  tab.press("space")
  tab.press("s")
  wait(3s)
  expect tally(tab) == ["1", "0", "999,999"] and card_titles(tab) == ["999,999 have crossed."]

  tab.press("d")
  tab.set_frame_rate(1)
  wait(14s)
  expect tally(tab) == ["0", "1", "999,999"] and card_titles(tab) == ["The last one crosses alone."]
  wait(3s)
  expect tally(tab) == ["0", "0", "1,000,000"] and card_titles(tab) == ["A million have crossed."]
}

test "the last pilgrim waits for a press, even if the crowd crosses between two frames" {
  tab = open_with_arrived(999_900)
  tab.set_frame_rate(1)
  raise_octaves(tab, 8)
  tab.key_down("k")
  wait(3s)
  expect tally(tab) == ["1", "0", "999,999"] and lit_keys(tab) == ""
}

test "beginning again leaves the finale behind" {
  tab = open_with_arrived(999_999)
  tab.click("Begin again")
  tab.click("Call them back")
  wait(100ms)
  expect tally(tab) == ["1,000,000", "0", "0"] and card_titles(tab) == ["A Million Footsteps"]
}

test "once the buttons have gone, a short window shows the whole card" {
  tab = open_with_arrived(999_999)
  tab.resize(667, 320, pixel_ratio: 0.25)
  tab.click("Go on")
  expect tab.is_visible("Open a gate, once more.")
}
