import random
import test_tabs { css, wait }
import ./helpers {
  NoSpeakers, Pointer, begun, begun_on_a_phone, gauge_x, height_of_octave, lit_keys, phone_gauge_x,
  rates, tally,
}
import ./speakers { Speakers }

with test_tabs, Speakers = NoSpeakers {}

test "on a phone, a finger sets the pace on the gauge and spends nobody" {
  tab = begun_on_a_phone()
  Pointer.finger.press(tab, phone_gauge_x, 8)
  wait(1s)
  Pointer.finger.move_to(tab, 200.0, 8)
  Pointer.finger.lift(tab)
  wait(200ms)
  expect tally(tab) == ["1,000,000", "0", "0"] and rates(tab)[0] == "256"
  expect tab.is_visible("Pace held")
}

test "any press on the gauge sets the pace wherever it's dragged, and leaves the gates alone" {
  set_time_limit(3m)
  (width, height) = each((1280, 800), (390, 800), (667, 320))
  tab = begun()
  tab.resize(width, height, pixel_ratio: 0.25)
  tab.press("space")
  gauge = tab.bounding_box(css("#gauge"))
  var rng = random.new(width)

  // With the props in, a gate that opened even for a moment would stay lit.
  for open in ["", "G"] {
    if open == "G" { tab.press("g") }
    for pointer in Pointer.all {
      // The gauge's shade runs on past its marks, to both edges of the picture.
      for y in [1.0, gauge.height * rng.float(), tab.bounding_box(css(".screen")).height - 1.0] {
        pointer.press_at(tab, gauge.x + 1.0 + (gauge.width - 2.0) * rng.float(), y)
        expect lit_keys(tab) == open
        octave = rng.below(10)
        pointer.move_to(tab, F64(width) * rng.float(), octave)
        pointer.lift(tab)
        expect lit_keys(tab) == open and rates(tab)[0] == "{1 << octave}"
      }
    }

    wait(200ms)
    expect (tally(tab)[0] == "1,000,000") == (open == "")
  }
}

test "during Listen, a press on the gauge does nothing" {
  pointer = each(Pointer.mouse, Pointer.finger)
  tab = begun()
  tab.set_frame_rate(2)
  tab.click("Listen")
  wait(1s)
  pointer.press(tab, gauge_x, 8)
  expect lit_keys(tab) == "A" and rates(tab)[0] == "2"
  pointer.move_to(tab, 600.0, 6)
  pointer.lift(tab)
  expect lit_keys(tab) == "A" and rates(tab)[0] == "2"
  wait(3s)
  expect lit_keys(tab) == "AG" and rates(tab)[0] == "2" and not tab.is_visible("Pace held")
}

test "a drag of the gauge goes on below the picture, and ends if the window is left" {
  tab = begun()
  Pointer.mouse.press(tab, gauge_x, 8)
  tab.point_at("Gate K", 20.0, 20.0)
  expect rates(tab)[0] == "1" and lit_keys(tab) == ""
  tab.hide()
  tab.show()
  Pointer.mouse.move_to(tab, gauge_x, 5)
  expect rates(tab)[0] == "1"
}

test "one finger drags the gauge while two others hold a chord" {
  tab = begun_on_a_phone()
  tab.finger_down("Gate A", 20.0, 20.0, finger: 2)
  Pointer.finger.press(tab, phone_gauge_x, 2)
  tab.finger_down("Gate D", 20.0, 20.0, finger: 3)
  tab.finger_move(css(".screen"), 50.0, height_of_octave(tab, 6), finger: 2)
  expect lit_keys(tab) == "AD" and rates(tab)[0] == "4"
  tab.finger_up(finger: 3)
  Pointer.finger.move_to(tab, phone_gauge_x, 4)
  expect lit_keys(tab) == "A" and rates(tab)[0] == "16"
}

test "the gauge shows until one pilgrim is left" {
  (arrived, is_shown) = each((999_998, true), (999_999, false))
  tab = begun(arrived: arrived)
  expect tab.is_visible(css("#gauge")) == is_shown
}
