import random
import test_tabs { css, wait }
import ./helpers {
  NoSpeakers, Pointer, begun, gauge_x, lit_keys, open_with_arrived, rates, subtitle, tally,
}
import ./speakers { Speakers }

with test_tabs, Speakers = NoSpeakers {}

test "a mouse can set the pace on the gauge, and go down to play the keys at it" {
  set_time_limit(2m)
  tab = begun()
  Pointer.mouse.click(tab, gauge_x, 8)
  for octave in [7, 3, 0] { Pointer.mouse.move_to(tab, 600.0, octave) }
  tab.hover("Gate G")
  tab.pointer_down()
  wait(1s)
  expect subtitle(tab)[0] == "384 a second: a clear pitch"
  tab.pointer_up()
  wait(200ms)
  expect tally(tab)[0] == "999,616"

  tab.press("escape")
  Pointer.mouse.move_to(tab, 600.0, 4)
  expect rates(tab)[0] == "256"
}

test "a chord follows the mouse until a key holds the pace, and again once that's freed" {
  tab = begun()
  tab.key_down("a")
  tab.key_down("g")
  Pointer.mouse.move_to(tab, 600.0, 7)
  expect rates(tab)[0] == "128" and rates(tab)[4] == "192" and not tab.is_visible("Pace held")
  tab.press("pageup")
  Pointer.mouse.move_to(tab, 600.0, 3)
  expect rates(tab)[0] == "256" and rates(tab)[4] == "384"
  tab.click("Pace held")
  Pointer.mouse.move_to(tab, 600.0, 1)
  expect rates(tab)[0] == "2" and rates(tab)[4] == "3" and lit_keys(tab) == "AG"

  // The button had the focus when it went, and the keys are still heard.
  tab.key_up("a")
  expect lit_keys(tab) == "G"
}

test "a press on a bridge frees the pace, and opens its gate at the pace of that height" {
  tab = begun()
  Pointer.mouse.click(tab, gauge_x, 8)
  Pointer.mouse.press(tab, 430.0, 2)
  wait(2s)
  expect lit_keys(tab) == "D" and not tab.is_visible("Pace held")
  expect tally(tab)[0] == "999,990"
}

test "Listen and a confirmed Begin again free the pace, but Begin and a change of mind don't" {
  tab = open_with_arrived(500)
  Pointer.mouse.click(tab, gauge_x, 3)
  tab.click("Go on")
  tab.click("Begin again")
  tab.click("Keep going")
  expect tab.is_visible("Pace held") and rates(tab)[0] == "8"
  if each(true, false) {
    tab.click("Listen")
    tab.press("pageup")
  } else {
    tab.click("Begin again")
    tab.click("Call them back")
  }

  expect not tab.is_visible("Pace held") and rates(tab)[0] == "2"
}

test "while the pace is held, the hints point to the gauge" {
  tab = begun()
  expect subtitle(tab)[1] == "Try A and G together, and slide slowly up the picture."
  tab.press("up")
  expect subtitle(tab)[1] == "Try A and G together, and set the pace on the gauge."
  tab.key_down("a")
  expect subtitle(tab)[1] == "Drag up the gauge, and the stream thickens."
  tab.key_down("g")
  expect subtitle(tab)[1] == "Drag up the gauge, and it becomes a perfect fifth."
  Pointer.mouse.click(tab, gauge_x, 8)
  expect subtitle(tab)[1] == "Drag down the gauge to hear the feet inside it."
  tab.click("Pace held")
  expect subtitle(tab)[1] == "Ease it down to hear the feet inside it."
}

test "in a window of any width, Pace held fits and doesn't move the gauge" {
  set_time_limit(2m)
  tab = open_with_arrived(0)
  for width in [320, 401, 720, 721, 760, 800, 1001, 1040, 1080] {
    tab.resize(width, 500, pixel_ratio: 0.25)
    gauge = tab.bounding_box(css("#gauge"))
    tab.press("up")
    expect tab.bounding_box(css("#gauge")) == gauge
    expect not tab.overflows_horizontally(css(".buttons, .buttons button"))
    tab.click("Pace held")
  }
}

type Move =
  | hover
  | drag_a_key
  | toggle_a_gate
  | escape
  | gauge
  | arrow_key
  | page_key
  | picture
  | button

test "a pace that's been chosen stays until another is or it's freed, wherever the mouse goes" {
  set_time_limit(4m)
  tab = begun()

  // The pace is `semitones` above one a second.
  var semitones = 12, is_held = false, is_key_down = false, rng = random.new(11)
  for _ in 0..150 {
    (octave, sign) = (rng.below(10), 2 * rng.below(2) - 1)
    (move, lit) = (Move.all[rng.below(Move.all.size)], lit_keys(tab))
    match move {
      :hover => {
        Pointer.mouse.move_to(tab, if sign > 0 { gauge_x } else { 1200.0 * rng.float() }, octave)
        if not is_held { semitones = 12 * octave }
      }
      :drag_a_key => {
        tab.hover("Gate K")
        tab.pointer_down()
        Pointer.mouse.move_to(tab, 600.0, octave)
        tab.pointer_up()
        if not is_held { semitones = 12 * octave }
      }
      :toggle_a_gate => {
        if is_key_down { tab.key_up("a") } else { tab.key_down("a") }
        is_key_down = not is_key_down
      }
      :escape => tab.press("escape")
      :gauge => {
        Pointer.mouse.click(tab, gauge_x, octave)
        (semitones, is_held) = (12 * octave, true)
      }
      :arrow_key => {
        tab.press(if sign > 0 { "up" } else { "down" })
        (semitones, is_held) = ((semitones + sign).clamp(0, 108), true)
      }
      :page_key => {
        tab.press(if sign > 0 { "pageup" } else { "pagedown" })
        (semitones, is_held) = ((semitones + 12 * sign).clamp(0, 108), true)
      }
      :picture => {
        Pointer.mouse.click(tab, 600.0, octave)
        (semitones, is_held) = (12 * octave, false)
      }
      :button => {
        if is_held { tab.click("Pace held") }
        is_held = false
      }
    }

    expect tab.attribute(css("#gauge"), "aria-valuenow") == "{semitones}"
    expect tab.is_visible("Pace held") == is_held
    if move is not (:toggle_a_gate | :escape) { expect lit_keys(tab) == lit }
  }
}
