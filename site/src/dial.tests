import test_tabs { BrowserTab, css, wait }
import ./helpers { NoSpeakers, height_of_octave, open_with_arrived, rates, subtitle, tally }
import ./speakers { Speakers }

with test_tabs, Speakers = NoSpeakers {}

fn point_at_octave(tab: BrowserTab, octave: Int, x: F64 = 600.0) {
  tab.point_at(css(".screen"), x, height_of_octave(tab, octave))
}

fn click_gauge(tab: BrowserTab, octave: Int) {
  point_at_octave(tab, octave, x: 1260.0)
  tab.pointer_down()
  tab.pointer_up()
}

test "a mouse can set the pace on the gauge, and go down to play the keys at it" {
  set_time_limit(2m)
  tab = open_with_arrived(0)
  tab.click("Begin")
  click_gauge(tab, 8)
  for octave in [7, 3, 0] { point_at_octave(tab, octave) }
  tab.hover("Gate G")
  tab.pointer_down()
  wait(1s)
  expect subtitle(tab)[0] == "384 a second: a clear pitch"
  tab.pointer_up()
  wait(200ms)
  expect tally(tab)[0] == "999,616"

  tab.press("escape")
  point_at_octave(tab, 4)
  expect rates(tab)[0] == "256"
}
