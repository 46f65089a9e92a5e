import random
import test_tabs { BrowserTab, css, wait }
import ./helpers { NoSpeakers, height_of_octave, open_with_arrived, rates, subtitle, tally }
import ./speakers { Speakers }

with test_tabs, Speakers = NoSpeakers {}

fn point_at_octave(tab: BrowserTab, octave: Int, x: F64 = 600.0) {
  tab.point_at(css(".screen"), x, height_of_octave(tab, octave))
}

fn click_gauge(tab: BrowserTab, octave: Int) {
  point_at_octave(tab, octave, x: 1260.0)
  tab.pointer_down()
  tab.pointer_up()
}

test "a mouse can set the pace on the gauge, and go down to play the keys at it" {
  set_time_limit(2m)
  tab = open_with_arrived(0)
  tab.click("Begin")
  click_gauge(tab, 8)
  for octave in [7, 3, 0] { point_at_octave(tab, octave) }
  tab.hover("Gate G")
  tab.pointer_down()
  wait(1s)
  expect subtitle(tab)[0] == "384 a second: a clear pitch"
  tab.pointer_up()
  wait(200ms)
  expect tally(tab)[0] == "999,616"

  tab.press("escape")
  point_at_octave(tab, 4)
  expect rates(tab)[0] == "256"
}

type Move = hover | drag_a_key | toggle_a_gate | escape | gauge | arrow_key | page_key

test "a pace that's been chosen changes only when another is, wherever the mouse goes" {
  set_time_limit(4m)
  tab = open_with_arrived(0)
  tab.click("Begin")

  // The pace is `semitones` above one a second.
  var semitones = 12, is_held = false, is_key_down = false, rng = random.new(11)
  for _ in 0..120 {
    (octave, sign) = (rng.below(10), 2 * rng.below(2) - 1)
    match Move.all[rng.below(Move.all.size)] {
      :hover => {
        point_at_octave(tab, octave, x: if sign > 0 { 1260.0 } else { 1200.0 * rng.float() })
        if not is_held { semitones = 12 * octave }
      }
      :drag_a_key => {
        tab.hover("Gate K")
        tab.pointer_down()
        point_at_octave(tab, octave)
        tab.pointer_up()
        if not is_held { semitones = 12 * octave }
      }
      :toggle_a_gate => {
        if is_key_down { tab.key_up("a") } else { tab.key_down("a") }
        is_key_down = not is_key_down
      }
      :escape => tab.press("escape")
      :gauge => {
        click_gauge(tab, octave)
        (semitones, is_held) = (12 * octave, true)
      }
      :arrow_key => {
        tab.press(if sign > 0 { "up" } else { "down" })
        (semitones, is_held) = ((semitones + sign).clamp(0, 108), true)
      }
      :page_key => {
        tab.press(if sign > 0 { "pageup" } else { "pagedown" })
        (semitones, is_held) = ((semitones + 12 * sign).clamp(0, 108), true)
      }
    }

    expect tab.attribute(css("#gauge"), "aria-valuenow") == "{semitones}"
  }
}
