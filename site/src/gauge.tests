import test_tabs { css, wait }
import ./helpers { NoSpeakers, height_of_octave, open_with_arrived, rates, tally }
import ./speakers { Speakers }

with test_tabs, Speakers = NoSpeakers {}

test "on a phone, a finger sets the pace on the gauge and spends nobody" {
  tab = open_with_arrived(0)
  tab.resize(390, 800, pixel_ratio: 0.25)
  tab.tap("Begin")
  tab.finger_down(css(".screen"), 380.0, height_of_octave(tab, 8))
  wait(1s)
  tab.finger_move(css(".screen"), 200.0, height_of_octave(tab, 8))
  tab.finger_up()
  wait(200ms)
  expect tally(tab) == ["1,000,000", "0", "0"] and rates(tab)[0] == "256"
}
