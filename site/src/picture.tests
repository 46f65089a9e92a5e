import test_tabs { BrowserTab, TestColor, css, wait }
import ./helpers { NoSpeakers, begun, open_with_arrived, raise_octaves, record_the_walk }
import ./speakers { Speakers }

with test_tabs, Speakers = NoSpeakers {}

fn river_color(arrived: Int) -> TestColor {
  tab = open_with_arrived(arrived, pixel_ratio: 1.0)
  wait(100ms)
  color = tab.color_at(css("#landscape"), 30.0, 480.0)
  tab.close()
  color
}

test "the river begins gray, and brightens as the far bank fills" {
  (first, middle, last) = (river_color(0), river_color(300_000), river_color(999_999))
  expect first.r == first.g == first.b
  expect first.g + 20 < middle.g and middle.g + 20 < last.g
  expect last.b > last.r + 60
}

fn stage_of(tab: BrowserTab) -> Stage {
  box = tab.bounding_box(css(".picture"))
  Stage { width: box.width, height: box.height }
}

// Looks along a row of pixels for a sunlit robe, which is much redder than a plank or a head.
fn shows_walkers(tab: BrowserTab, gate: Gate, progress: F64) -> Bool {
  spot = stage_of(tab).on_bridge(gate, progress)
  List
    .filled_by(17, i => F64(i - 8))
    .any(aside => tab.color_at(css("#river"), spot.x + aside, spot.y).r > 160)
}

test "a note is a crowd that moves along its own bridge" {
  set_time_limit(2m)
  tab = open_with_arrived(0, pixel_ratio: 1.0)
  raise_octaves(tab, 7)
  tab.key_down("d")
  wait(600ms)
  expect Gate.all.filter(gate => shows_walkers(tab, gate, 0.2)) == [Gate.d]
  expect not shows_walkers(tab, :d, 0.6)
  tab.key_up("d")
  wait(600ms)
  expect shows_walkers(tab, :d, 0.6) and not shows_walkers(tab, :d, 0.2)
}

// An open gate's lanterns are almost white.
fn is_lantern_lit(tab: BrowserTab, gate: Gate) -> Bool {
  size = stage_of(tab)
  foot = size.on_bridge(gate, 0.0)
  x = foot.x + min(0.3 * size.lane(), 1.15 * size.stature())
  tab.color_at(css("#river"), x, foot.y - 1.2 * size.stature()).g > 220
}

test "the loop's gates open and shut in the picture" {
  set_time_limit(2m)
  tab = begun(pixel_ratio: 1.0)
  record_the_walk(tab)
  wait(400ms)
  expect Gate.all.filter(gate => is_lantern_lit(tab, gate)) == [Gate.a, :g]
  wait(1200ms)
  expect not Gate.all.any(gate => is_lantern_lit(tab, gate))
}

// Whether anyone is drawn in the middle of a row, at this share of the picture's height.
fn is_crowded(tab: BrowserTab, canvas: Str, down: F64) -> Bool {
  y = down * stage_of(tab).height
  List.filled_by(12, i => F64(600 + 7 * i)).any(x => tab.color_at(css(canvas), x, y).a > 0)
}

test "the near bank empties from the back, as the far bank fills from the shore" {
  set_time_limit(2m)
  (arrived, expected) = each(
    (0, [false, false, true, true]),
    (400_000, [false, true, true, true]),
    (850_000, [true, true, true, false]),
    (1_000_000, [true, true, false, false]),
  )

  tab = open_with_arrived(arrived, pixel_ratio: 1.0)
  wait(100ms)
  (hilltop, shore) = (is_crowded(tab, "#far-bank", 0.395), is_crowded(tab, "#far-bank", 0.47))
  (front, back) = (is_crowded(tab, "#near-bank", 0.895), is_crowded(tab, "#near-bank", 0.94))
  expect [hilltop, shore, front, back] == expected
}

test "beginning again clears the far bank" {
  tab = open_with_arrived(900_000, pixel_ratio: 1.0)
  if each(true, false) { tab.press("a") }
  tab.click("Begin again")
  tab.click("Call them back")
  wait(100ms)
  expect not is_crowded(tab, "#far-bank", 0.47) and is_crowded(tab, "#near-bank", 0.98)
}

// A row of pixels across the water and the bridges.
fn river_row(tab: BrowserTab) -> List<TestColor> {
  y = 0.65 * stage_of(tab).height
  List.filled_by(40, i => tab.color_at(css("#river"), F64(150 + 3 * i), y))
}

test "the water stops if reduced motion is turned on while the page is open" {
  set_time_limit(2m)
  tab = open_with_arrived(0, pixel_ratio: 1.0)
  tab.set_reduced_motion(false)
  tab.reload()
  wait(200ms)
  tab.set_reduced_motion(true)
  wait(200ms)
  row = river_row(tab)
  wait(300ms)
  expect river_row(tab) == row
}

test "after any change of the device, the river looks as it would on a fresh page" {
  set_time_limit(2m)
  (width, pixel_ratio, is_still) = each((900, 1.0, true), (1280, 0.25, true), (1280, 1.0, false))
  tab = open_with_arrived(0)
  tab.resize(width, 800, pixel_ratio: pixel_ratio)
  tab.set_reduced_motion(is_still)
  tab.reload()
  wait(200ms)
  before = river_row(tab)

  tab.resize(1280, 800, pixel_ratio: 1.0)
  tab.set_reduced_motion(true)
  wait(300ms)
  after = river_row(tab)
  tab.reload()
  wait(200ms)
  expect after == river_row(tab) and after != before
}
