import random
import test_tabs { css, wait }
import ./helpers {
  NoSpeakers, Pointer, begun, begun_on_a_phone, gauge_x, height_of_octave, lit_keys, phone_gauge_x,
  rates, tally,
}
import ./speakers { Speakers }

with test_tabs, Speakers = NoSpeakers {}

test "on a phone, a finger sets the pace on the gauge and spends nobody" {
  tab = begun_on_a_phone()
  Pointer.finger.press(tab, phone_gauge_x, 8)
  wait(1s)
  Pointer.finger.move_to(tab, 200.0, 8)
  Pointer.finger.lift(tab)
  wait(200ms)
  expect tally(tab) == ["1,000,000", "0", "0"] and rates(tab)[0] == "256"
  expect tab.is_visible("Pace held")
}

test "any press on the gauge sets the pace wherever it's dragged, and leaves the gates alone" {
  set_time_limit(3m)
  (width, height) = each((1280, 800), (390, 800), (667, 320))
  tab = begun()
  tab.resize(width, height, pixel_ratio: 0.25)
  tab.press("space")
  gauge = tab.bounding_box(css("#gauge"))
  var rng = random.new(width)

  // With the props in, a gate that opened even for a moment would stay lit.
  for open in ["", "G"] {
    if open == "G" { tab.press("g") }
    for pointer in Pointer.all {
      // The gauge's shade runs on past its marks, to both edges of the picture.
      for y in [1.0, gauge.height * rng.float(), tab.bounding_box(css(".screen")).height - 1.0] {
        pointer.press_at(tab, gauge.x + 1.0 + (gauge.width - 2.0) * rng.float(), y)
        expect lit_keys(tab) == open
        octave = rng.below(10)
        pointer.move_to(tab, F64(width) * rng.float(), octave)
        pointer.lift(tab)
        expect lit_keys(tab) == open and rates(tab)[0] == "{1 << octave}"
      }
    }

    wait(200ms)
    expect (tally(tab)[0] == "1,000,000") == (open == "")
  }
}

test "during Listen, a press on the gauge does nothing" {
  pointer = each(Pointer.mouse, Pointer.finger)
  tab = begun()
  tab.set_frame_rate(2)
  tab.click("Listen")
  wait(1s)
  pointer.press(tab, gauge_x, 8)
  expect lit_keys(tab) == "A" and rates(tab)[0] == "2"
  pointer.move_to(tab, 600.0, 6)
  pointer.lift(tab)
  expect lit_keys(tab) == "A" and rates(tab)[0] == "2"
  wait(3s)
  expect lit_keys(tab) == "AG" and rates(tab)[0] == "2" and not tab.is_visible("Pace held")
}

test "a drag of the gauge goes on below the picture, and ends if the window is left" {
  tab = begun()
  Pointer.mouse.press(tab, gauge_x, 8)
  tab.point_at("Gate K", 20.0, 20.0)
  expect rates(tab)[0] == "1" and lit_keys(tab) == ""
  tab.hide()
  tab.show()
  Pointer.mouse.move_to(tab, gauge_x, 5)
  expect rates(tab)[0] == "1"
}

test "one finger drags the gauge while two others hold a chord" {
  tab = begun_on_a_phone()
  tab.finger_down("Gate A", 20.0, 20.0, finger: 2)
  Pointer.finger.press(tab, phone_gauge_x, 2)
  tab.finger_down("Gate D", 20.0, 20.0, finger: 3)
  tab.finger_move(css(".screen"), 50.0, height_of_octave(tab, 6), finger: 2)
  expect lit_keys(tab) == "AD" and rates(tab)[0] == "4"
  tab.finger_up(finger: 3)
  Pointer.finger.move_to(tab, phone_gauge_x, 4)
  expect lit_keys(tab) == "A" and rates(tab)[0] == "16"
}

test "a finger that rests on a bridge or the gauge doesn't take the pace back from a later one" {
  set_time_limit(2m)
  (first, second, lit) = each((130.0, 250.0, "D"), (375.0, 380.0, ""))
  tab = begun_on_a_phone()
  (screen, low, high) = (css(".screen"), height_of_octave(tab, 2), height_of_octave(tab, 8))
  tab.finger_down(screen, first, low, finger: 1)
  tab.finger_down(screen, second, height_of_octave(tab, 4), finger: 2)
  tab.finger_move(screen, second, high, finger: 2)
  for aside in [1.0, 0.0] {
    for (finger, x, y) in [(1, first, low), (2, second, high)] {
      tab.finger_move(screen, x + aside, y, finger: finger)
      expect rates(tab)[0] == "256" and lit_keys(tab) == lit
    }
  }

  tab.finger_up(finger: 2)
  tab.finger_move(screen, first + 1.0, low, finger: 1)
  expect rates(tab)[0] == "256" and lit_keys(tab) == lit
  tab.finger_up(finger: 1)
  tab.finger_down(screen, first, low, finger: 1)
  expect rates(tab)[0] == "4"
}

// A finger that's down. `since` is the step at which it got to the picture, if it's there.
data Finger { is_on_the_gauge: Bool, since: Int?, is_overtaken: Bool = false }

type Gesture = on_a_bridge | on_the_gauge | on_a_key | slide | slide_off | lift | hold | free

test "of any fingers on the picture and the gauge, only the last to get there sets the pace" {
  set_time_limit(6m)
  tab = begun_on_a_phone()
  screen = css(".screen")
  heights = List.filled_by(10, octave => height_of_octave(tab, octave))
  var fingers = Map<Int, Finger>(), pace = "12", is_held = false, rng = random.new(each(1, 2))
  for step in 0..120 {
    (number, octave) = (1 + rng.below(3), rng.below(10))
    (x, y, lit) = (50.0 + 250.0 * rng.float(), heights[octave], lit_keys(tab))
    choices: List<Gesture> = if fingers.has(number) {
      [:slide, :slide, :slide, :slide, :slide_off, :lift, :lift, :hold, :free]
    } else {
      [:on_a_bridge, :on_the_gauge, :on_a_key]
    }

    gesture = choices[rng.below(choices.size)]
    match gesture {
      :on_a_bridge => tab.finger_down(screen, x, y, finger: number)
      :on_the_gauge => tab.finger_down(screen, phone_gauge_x, y, finger: number)
      :on_a_key => tab.finger_down("Gate K", 20.0, 20.0, finger: number)
      :slide => tab.finger_move(screen, x, y, finger: number)
      :slide_off => {
        tab.finger_move(screen, x, heights[0], finger: number)
        tab.finger_move("Gate K", 20.0, 20.0, finger: number)
      }
      :lift => tab.finger_up(finger: number)
      :hold => for key in if pace == "0" { ["up", "down"] } else { ["down", "up"] } {
        tab.press(key)
      }
      :free => if is_held { tab.click("Pace held") }
    }

    if gesture is :hold | :free | :on_a_bridge { is_held = gesture == :hold }
    if gesture == :lift { fingers.swap_remove(number) }
    if gesture is :on_a_bridge | :on_the_gauge | :on_a_key {
      fingers[number] = Finger { is_on_the_gauge: gesture == :on_the_gauge, since: none }
    }

    if gesture is :on_a_bridge | :on_the_gauge | :slide | :slide_off {
      mover = copy fingers.get(number) else panic("it's down")
      since = mover.since else step
      if not mover.is_overtaken {
        is_heeded = mover.is_on_the_gauge or not is_held
        if is_heeded {
          pace = if gesture == :slide_off { "0" } else { "{12 * octave}" }
        }

        if mover.is_on_the_gauge { is_held = true }

        // A held pace is the gauge's, so a finger that can't change it doesn't take it away.
        for _, edit other in fingers {
          if (other.since else step) < since and (is_heeded or not other.is_on_the_gauge) {
            other.is_overtaken = true
          }
        }
      }

      has_left = gesture == :slide_off and not mover.is_on_the_gauge
      fingers[number] = Finger { ..mover, since: if has_left { none } else { since } }
    }

    expect tab.attribute(css("#gauge"), "aria-valuenow") == pace
    expect tab.is_visible("Pace held") == is_held
    if gesture is not (:on_a_bridge | :on_a_key | :lift) { expect lit_keys(tab) == lit }
  }
}

test "the mouse sets the pace whatever fingers are on the picture, and takes it from none" {
  tab = begun()
  Pointer.finger.press(tab, 300.0, 1)
  Pointer.mouse.press(tab, 600.0, 3)
  Pointer.finger.move_to(tab, 300.0, 8)
  expect rates(tab)[0] == "256"
  Pointer.mouse.move_to(tab, 600.0, 5)
  expect rates(tab)[0] == "32"
}

test "the gauge shows until one pilgrim is left" {
  (arrived, is_shown) = each((999_998, true), (999_999, false))
  tab = begun(arrived: arrived)
  expect tab.is_visible(css("#gauge")) == is_shown
}
