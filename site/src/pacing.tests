import random
import test_tabs { css, wait }
import ./helpers {
  NoSpeakers, Pointer, begun, begun_on_a_phone, gauge_x, height_of_octave, lit_keys,
  open_with_arrived, phone_gauge_x, rates, subtitle, tally,
}
import ./speakers { Speakers }

with test_tabs, Speakers = NoSpeakers {}

test "a mouse can set the pace on the gauge, and go down to play the keys at it" {
  set_time_limit(2m)
  tab = begun()
  Pointer.mouse.click(tab, gauge_x, 8)
  for octave in [7, 3, 0] { Pointer.mouse.move_to(tab, 600.0, octave) }
  tab.hover("Gate G")
  tab.pointer_down()
  wait(1s)
  expect subtitle(tab)[0] == "384 a second: a clear pitch"
  tab.pointer_up()
  wait(200ms)
  expect tally(tab)[0] == "999,616"

  tab.press("escape")
  Pointer.mouse.move_to(tab, 600.0, 4)
  expect rates(tab)[0] == "256"
}

test "a chord follows the mouse until a key holds the pace, and again once that's freed" {
  tab = begun()
  tab.key_down("a")
  tab.key_down("g")
  Pointer.mouse.move_to(tab, 600.0, 7)
  expect rates(tab)[0] == "128" and rates(tab)[4] == "192" and not tab.is_visible("Pace held")
  tab.press("pageup")
  Pointer.mouse.move_to(tab, 600.0, 3)
  expect rates(tab)[0] == "256" and rates(tab)[4] == "384"
  tab.click("Pace held")
  Pointer.mouse.move_to(tab, 600.0, 1)
  expect rates(tab)[0] == "2" and rates(tab)[4] == "3" and lit_keys(tab) == "AG"

  // The button had the focus when it went, and the keys are still heard.
  tab.key_up("a")
  expect lit_keys(tab) == "G"
}

test "a press on a bridge frees the pace, and opens its gate at the pace of that height" {
  tab = begun()
  Pointer.mouse.click(tab, gauge_x, 8)
  Pointer.mouse.press(tab, 430.0, 2)
  wait(2s)
  expect lit_keys(tab) == "D" and not tab.is_visible("Pace held")
  expect tally(tab)[0] == "999,990"
}

test "Listen and a confirmed Begin again free the pace, but Begin and a change of mind don't" {
  tab = open_with_arrived(500)
  Pointer.mouse.click(tab, gauge_x, 3)
  tab.click("Go on")
  tab.click("Begin again")
  tab.click("Keep going")
  expect tab.is_visible("Pace held") and rates(tab)[0] == "8"
  if each(true, false) {
    tab.click("Listen")
    tab.press("pageup")
  } else {
    tab.click("Begin again")
    tab.click("Call them back")
  }

  expect not tab.is_visible("Pace held") and rates(tab)[0] == "2"
}

test "while the pace is held, the hints point to the gauge" {
  tab = begun()
  expect subtitle(tab)[1] == "Try A and G together, and slide slowly up the picture."
  tab.press("up")
  expect subtitle(tab)[1] == "Try A and G together, and set the pace on the gauge."
  tab.key_down("a")
  expect subtitle(tab)[1] == "Drag up the gauge, and the stream thickens."
  tab.key_down("g")
  expect subtitle(tab)[1] == "Drag up the gauge, and it becomes a perfect fifth."
  Pointer.mouse.click(tab, gauge_x, 8)
  expect subtitle(tab)[1] == "Drag down the gauge to hear the feet inside it."
  tab.click("Pace held")
  expect subtitle(tab)[1] == "Ease it down to hear the feet inside it."
}

test "in a window of any width, Pace held fits and doesn't move the gauge" {
  set_time_limit(2m)
  tab = open_with_arrived(0)
  for width in [320, 401, 720, 721, 760, 800, 1001, 1040, 1080] {
    tab.resize(width, 500, pixel_ratio: 0.25)
    gauge = tab.bounding_box(css("#gauge"))
    tab.press("up")
    expect tab.bounding_box(css("#gauge")) == gauge
    expect not tab.overflows_horizontally(css(".buttons, .buttons button"))
    tab.click("Pace held")
  }
}

type Move =
  | hover
  | drag_a_key
  | toggle_a_gate
  | escape
  | gauge
  | arrow_key
  | page_key
  | picture
  | button

test "a pace that's been chosen stays until another is or it's freed, wherever the mouse goes" {
  set_time_limit(4m)
  tab = begun()

  // The pace is `semitones` above one a second.
  var semitones = 12, is_pace_held = false, is_key_down = false, rng = random.new(11)
  for _ in 0..150 {
    (octave, sign) = (rng.below(10), 2 * rng.below(2) - 1)
    (move, lit) = (Move.all[rng.below(Move.all.size)], lit_keys(tab))
    match move {
      :hover => {
        Pointer.mouse.move_to(tab, if sign > 0 { gauge_x } else { 1200.0 * rng.float() }, octave)
        if not is_pace_held { semitones = 12 * octave }
      }
      :drag_a_key => {
        tab.hover("Gate K")
        tab.pointer_down()
        Pointer.mouse.move_to(tab, 600.0, octave)
        tab.pointer_up()
        if not is_pace_held { semitones = 12 * octave }
      }
      :toggle_a_gate => {
        if is_key_down { tab.key_up("a") } else { tab.key_down("a") }
        is_key_down = not is_key_down
      }
      :escape => tab.press("escape")
      :gauge => {
        Pointer.mouse.click(tab, gauge_x, octave)
        (semitones, is_pace_held) = (12 * octave, true)
      }
      :arrow_key => {
        tab.press(if sign > 0 { "up" } else { "down" })
        (semitones, is_pace_held) = ((semitones + sign).clamp(0, 108), true)
      }
      :page_key => {
        tab.press(if sign > 0 { "pageup" } else { "pagedown" })
        (semitones, is_pace_held) = ((semitones + 12 * sign).clamp(0, 108), true)
      }
      :picture => {
        Pointer.mouse.click(tab, 600.0, octave)
        (semitones, is_pace_held) = (12 * octave, false)
      }
      :button => {
        if is_pace_held { tab.click("Pace held") }
        is_pace_held = false
      }
    }

    expect tab.attribute(css("#gauge"), "aria-valuenow") == "{semitones}"
    expect tab.is_visible("Pace held") == is_pace_held
    if move is not (:toggle_a_gate | :escape) { expect lit_keys(tab) == lit }
  }
}

test "a finger that rests on a bridge or the gauge doesn't take the pace back from a later one" {
  set_time_limit(2m)
  (first, second, lit) = each((130.0, 250.0, "D"), (375.0, 380.0, ""))
  tab = begun_on_a_phone()
  (screen, low, high) = (css(".screen"), height_of_octave(tab, 2), height_of_octave(tab, 8))
  tab.finger_down(screen, first, low, finger: 1)
  tab.finger_down(screen, second, height_of_octave(tab, 4), finger: 2)
  tab.finger_move(screen, second, high, finger: 2)
  for aside in [1.0, 0.0] {
    for (finger, x, y) in [(1, first, low), (2, second, high)] {
      tab.finger_move(screen, x + aside, y, finger: finger)
      expect rates(tab)[0] == "256" and lit_keys(tab) == lit
    }
  }

  tab.finger_up(finger: 2)
  tab.finger_move(screen, first + 1.0, low, finger: 1)
  expect rates(tab)[0] == "256" and lit_keys(tab) == lit
  tab.finger_up(finger: 1)
  tab.finger_down(screen, first, low, finger: 1)
  expect rates(tab)[0] == "4"
}

// A finger that's down. `since` is the step at which it got to the picture, if it's there.
data Finger { is_on_the_gauge: Bool, since: Int?, is_overtaken: Bool = false }

type Gesture = on_a_bridge | on_the_gauge | on_a_key | slide | slide_off | lift | hold | free

test "of any fingers on the picture and the gauge, only the last to get there sets the pace" {
  set_time_limit(6m)
  tab = begun_on_a_phone()
  screen = css(".screen")
  heights = List.filled_by(10, octave => height_of_octave(tab, octave))
  var fingers = Map<Int, Finger>(), shown = "12", is_pace_held = false, rng = random.new(each(1, 2))
  for step in 0..120 {
    (number, octave) = (1 + rng.below(3), rng.below(10))
    (x, y, lit) = (50.0 + 250.0 * rng.float(), heights[octave], lit_keys(tab))
    choices: List<Gesture> = if fingers.has(number) {
      [:slide, :slide, :slide, :slide, :slide_off, :lift, :lift, :hold, :free]
    } else {
      [:on_a_bridge, :on_the_gauge, :on_a_key]
    }

    gesture = choices[rng.below(choices.size)]
    match gesture {
      :on_a_bridge => tab.finger_down(screen, x, y, finger: number)
      :on_the_gauge => tab.finger_down(screen, phone_gauge_x, y, finger: number)
      :on_a_key => tab.finger_down("Gate K", 20.0, 20.0, finger: number)
      :slide => tab.finger_move(screen, x, y, finger: number)
      :slide_off => {
        tab.finger_move(screen, x, heights[0], finger: number)
        tab.finger_move("Gate K", 20.0, 20.0, finger: number)
      }
      :lift => tab.finger_up(finger: number)
      :hold => for key in if shown == "0" { ["up", "down"] } else { ["down", "up"] } {
        tab.press(key)
      }
      :free => if is_pace_held { tab.click("Pace held") }
    }

    if gesture is :hold | :free | :on_a_bridge { is_pace_held = gesture == :hold }
    if gesture == :lift { fingers.swap_remove(number) }
    if gesture is :on_a_bridge | :on_the_gauge | :on_a_key {
      fingers[number] = Finger { is_on_the_gauge: gesture == :on_the_gauge, since: none }
    }

    if gesture is :on_a_bridge | :on_the_gauge | :slide | :slide_off {
      mover = copy fingers.get(number) else panic("it's down")
      since = mover.since else step
      if not mover.is_overtaken {
        is_heeded = mover.is_on_the_gauge or not is_pace_held
        if is_heeded {
          shown = if gesture == :slide_off { "0" } else { "{12 * octave}" }
        }

        if mover.is_on_the_gauge { is_pace_held = true }

        // A held pace is the gauge's, so a finger that can't change it doesn't take it away.
        for _, edit other in fingers {
          if (other.since else step) < since and (is_heeded or not other.is_on_the_gauge) {
            other.is_overtaken = true
          }
        }
      }

      has_left = gesture == :slide_off and not mover.is_on_the_gauge
      fingers[number] = Finger { ..mover, since: if has_left { none } else { since } }
    }

    expect tab.attribute(css("#gauge"), "aria-valuenow") == shown
    expect tab.is_visible("Pace held") == is_pace_held
    if gesture is not (:on_a_bridge | :on_a_key | :lift) { expect lit_keys(tab) == lit }
  }
}

test "the mouse sets the pace whatever fingers are on the picture, and takes it from none" {
  tab = begun()
  Pointer.finger.press(tab, 300.0, 1)
  Pointer.mouse.press(tab, 600.0, 3)
  Pointer.finger.move_to(tab, 300.0, 8)
  expect rates(tab)[0] == "256"
  Pointer.mouse.move_to(tab, 600.0, 5)
  expect rates(tab)[0] == "32"
}
