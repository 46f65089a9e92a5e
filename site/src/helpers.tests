import test_tabs { BrowserTab, css, open_blank_tab, wait }
import ./speakers { Speakers }

// Without speakers the pilgrims follow the page's clock, which a test controls.
pub data NoSpeakers {}

pub NoSpeakers is Speakers {
  fn are_available(self) -> Bool { false }
}

// Opens the page as it is after a reload, with this many across.
pub fn open_with_arrived(arrived: Int, pixel_ratio: F64 = 0.25) -> BrowserTab {
  tab = open_blank_tab()
  tab.store(:tab, "departed", "{arrived}")
  load_page(tab, pixel_ratio: pixel_ratio)
}

// The same on a phone, with a touch screen.
pub fn open_on_a_phone(arrived: Int) -> BrowserTab {
  tab = open_blank_tab()
  tab.add_touch_screen()
  tab.store(:tab, "departed", "{arrived}")
  load_page(tab, width: 390)
}

// These two also press Begin, which reads Go on once anyone has arrived.
pub fn begun(arrived: Int = 0, pixel_ratio: F64 = 0.25) -> BrowserTab {
  tab = open_with_arrived(arrived, pixel_ratio: pixel_ratio)
  tab.click(first_button(arrived))
  tab
}

pub fn begun_on_a_phone(arrived: Int = 0) -> BrowserTab {
  tab = open_on_a_phone(arrived)
  tab.tap(first_button(arrived))
  tab
}

fn first_button(arrived: Int) -> Str {
  if arrived == 0 { "Begin" } else { "Go on" }
}

// The page has few frames, few pixels and still grain, since a test has no GPU to draw them.
pub fn load_page(tab: BrowserTab, pixel_ratio: F64 = 0.25, width: Int = 1280) -> BrowserTab {
  tab.resize(width, 800, pixel_ratio: pixel_ratio)
  tab.set_frame_rate(10)
  tab.set_reduced_motion(true)
  tab.visit("/")
  tab
}

// How many are waiting, crossing and arrived.
pub fn tally(tab: BrowserTab) -> List<Text> { tab.texts(css(".tally dd")) }

pub fn waiting(tab: BrowserTab) -> Int {
  tally(tab)[0].replace(",", "").to_int() else panic("the tally is a number")
}

// The letters of the keys that are lit, such as "AG".
pub fn lit_keys(tab: BrowserTab) -> Text {
  tab.texts(css(".key[aria-pressed=true] .letter")).join("")
}

pub fn is_on(tab: BrowserTab, button: Str) -> Bool {
  tab.attribute(button, "aria-pressed") == "true"
}

// Whether the Begin again question shows.
pub fn is_asking(tab: BrowserTab) -> Bool { tab.count(css("dialog[open]")) > 0 }

pub fn rates(tab: BrowserTab) -> List<Text> { tab.texts(css(".key .rate")) }

// How far down the picture the gauge marks this many octaves above one a second.
pub fn height_of_octave(tab: BrowserTab, octave: Int) -> F64 {
  mark = tab.bounding_boxes(css(".octave"))[octave]
  mark.y + mark.height / 2.0
}

// These are distances across the window, at its usual size and on a phone.
pub const gauge_x = 1260.0
pub const phone_gauge_x = 380.0

// The mouse or the first finger, at a distance across the picture and the height of an octave.
pub type Pointer = mouse | finger

pub fn Pointer.move_to(self, tab: BrowserTab, x: F64, octave: Int) {
  (screen, y) = (css(".screen"), height_of_octave(tab, octave))
  if self == :finger { tab.finger_move(screen, x, y) } else { tab.point_at(screen, x, y) }
}

pub fn Pointer.press(self, tab: BrowserTab, x: F64, octave: Int) {
  @press_at(tab, x, height_of_octave(tab, octave))
}

pub fn Pointer.press_at(self, tab: BrowserTab, x: F64, y: F64) {
  if self == :finger {
    tab.finger_down(css(".screen"), x, y)
  } else {
    tab.point_at(css(".screen"), x, y)
    tab.pointer_down()
  }
}

pub fn Pointer.lift(self, tab: BrowserTab) {
  if self == :finger { tab.finger_up() } else { tab.pointer_up() }
}

pub fn Pointer.click(self, tab: BrowserTab, x: F64, octave: Int) {
  @press(tab, x, octave)
  @lift(tab)
}

pub fn subtitle(tab: BrowserTab) -> List<Text> { tab.texts(css(".subtitle p")) }

pub fn raise_octaves(tab: BrowserTab, octaves: Int) {
  for _ in 0..octaves { tab.press("pageup") }
}

// What the looper is doing, and the phrase's length and count.
pub fn readout(tab: BrowserTab) -> List<Text> { tab.texts(css(".readout span")) }

// Two seconds of A and G at the opening pace, which are held for the first 0.9.
pub fn record_the_walk(tab: BrowserTab) {
  tab.press("r")
  for key in ["a", "g"] { tab.key_down(key) }
  wait(900ms)
  for key in ["a", "g"] { tab.key_up(key) }
  wait(1100ms)
  tab.press("r")
}

// Two seconds of A, D and G at 128, which are held throughout.
pub fn record_the_chord(tab: BrowserTab) {
  raise_octaves(tab, 6)
  for key in ["a", "d", "g"] { tab.key_down(key) }
  tab.press("r")
  wait(2s)
  tab.press("r")
  for key in ["a", "d", "g"] { tab.key_up(key) }
}
