import test_tabs { BrowserTab, css, open_blank_tab, wait }
import ./speakers { Speakers }

// Without speakers the pilgrims follow the page's clock, which a test controls.
pub data NoSpeakers {}

pub NoSpeakers is Speakers {
  fn are_available(self) -> Bool { false }
}

// Opens the page as it is after a reload, with this many across.
pub fn open_with_arrived(arrived: Int, pixel_ratio: F64 = 0.25) -> BrowserTab {
  tab = open_blank_tab()
  tab.store(:tab, "departed", "{arrived}")
  load_page(tab, pixel_ratio: pixel_ratio)
}

// The same on a phone, with a touch screen.
pub fn open_on_a_phone(arrived: Int) -> BrowserTab {
  tab = open_blank_tab()
  tab.add_touch_screen()
  tab.store(:tab, "departed", "{arrived}")
  load_page(tab, width: 390)
}

// The page has few frames, few pixels and still grain, since a test has no GPU to draw them.
pub fn load_page(tab: BrowserTab, pixel_ratio: F64 = 0.25, width: Int = 1280) -> BrowserTab {
  tab.resize(width, 800, pixel_ratio: pixel_ratio)
  tab.set_frame_rate(10)
  tab.set_reduced_motion(true)
  tab.visit("/")
  tab
}

// How many are waiting, crossing and arrived.
pub fn tally(tab: BrowserTab) -> List<Text> { tab.texts(css(".tally dd")) }

// The letters of the keys that are lit, such as "AG".
pub fn lit_keys(tab: BrowserTab) -> Text {
  tab.texts(css(".key[aria-pressed=true] .letter")).join("")
}

pub fn is_on(tab: BrowserTab, button: Str) -> Bool {
  tab.attribute(button, "aria-pressed") == "true"
}

// Whether the Begin again question shows.
pub fn is_asking(tab: BrowserTab) -> Bool { tab.count(css("dialog[open]")) > 0 }

pub fn rates(tab: BrowserTab) -> List<Text> { tab.texts(css(".key .rate")) }

// How far down the picture the gauge marks this many octaves above one a second.
pub fn height_of_octave(tab: BrowserTab, octave: Int) -> F64 {
  mark = tab.bounding_boxes(css(".octave"))[octave]
  mark.y + mark.height / 2.0
}

pub fn subtitle(tab: BrowserTab) -> List<Text> { tab.texts(css(".subtitle p")) }

pub fn raise_octaves(tab: BrowserTab, octaves: Int) {
  for _ in 0..octaves { tab.press("pageup") }
}

// What the looper is doing, and the phrase's length and count.
pub fn readout(tab: BrowserTab) -> List<Text> { tab.texts(css(".readout span")) }

// Two seconds of A and G at the opening pace, which are held for the first 0.9.
pub fn record_the_walk(tab: BrowserTab) {
  tab.press("r")
  for key in ["a", "g"] { tab.key_down(key) }
  wait(900ms)
  for key in ["a", "g"] { tab.key_up(key) }
  wait(1100ms)
  tab.press("r")
}

// Two seconds of A, D and G at 128, which are held throughout.
pub fn record_the_chord(tab: BrowserTab) {
  raise_octaves(tab, 6)
  for key in ["a", "d", "g"] { tab.key_down(key) }
  tab.press("r")
  wait(2s)
  tab.press("r")
  for key in ["a", "d", "g"] { tab.key_up(key) }
}
