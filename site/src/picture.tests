import test_tabs { TestColor, css, wait }
import ./helpers { NoSpeakers, open_with_arrived }
import ./speakers { Speakers }

with test_tabs, Speakers = NoSpeakers {}

fn river_color(arrived: Int) -> TestColor {
  tab = open_with_arrived(arrived)
  wait(100ms)
  color = tab.color_at(css("#landscape"), 30.0, 480.0)
  tab.close()
  color
}

test "the river begins gray, and brightens as the far bank fills" {
  (first, middle, last) = (river_color(0), river_color(300_000), river_color(999_999))
  expect first.r == first.g == first.b
  expect first.g + 20 < middle.g and middle.g + 20 < last.g
  expect last.b > last.r + 60
}
