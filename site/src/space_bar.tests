import random
import test_tabs { BrowserTab, css, wait }
import ./helpers { NoSpeakers, begun, is_asking, is_on, lit_keys, readout, record_the_walk, tally }
import ./speakers { Speakers }

with test_tabs, Speakers = NoSpeakers {}

test "Space props after Record is clicked, and the phrase goes on looping" {
  tab = begun()
  tab.click("Record")
  tab.key_down("a")
  wait(900ms)
  tab.key_up("a")
  wait(1s)
  tab.click("Record")
  tab.press("space")
  tab.press("d")
  wait(1s)
  expect is_on(tab, "Prop open") and lit_keys(tab) == "D"
  expect readout(tab) == ["Looping", "1.9 seconds", "2 pilgrims"]
}

test "Space props after Listen or Keep going is clicked, and presses Listen after Tab" {
  set_time_limit(2m)
  tab = begun()
  tab.click("Listen")
  wait(300ms)
  tab.press("escape")
  tab.press("space")
  wait(2s)
  expect is_on(tab, "Prop open") and tally(tab)[0] == "999,999"

  tab.click("Begin again")
  expect is_asking(tab)
  tab.click("Keep going")
  tab.press("space")
  expect not is_on(tab, "Prop open") and not is_asking(tab)

  tab.press("shift+tab")
  expect tab.is_focused("Listen")
  tab.press("space")
  expect is_on(tab, "Listen") and not is_on(tab, "Prop open")
}

const buttons: List<Text> = [
  "Record", "Play loop", "Pace held", "Prop open", "Listen", "Begin again",
]

fn is_there(tab: BrowserTab, button: Str, state: Str) -> Bool {
  tab.count(css(".bar button{state}", showing: button)) > 0
}

// Working a button always changes this.
fn shows_on(tab: BrowserTab, button: Str) -> Bool {
  if button == "Begin again" { return is_asking(tab) }
  is_there(tab, button, if button == "Pace held" { "" } else { "[aria-pressed=true]" })
}

fn changed_by_space(tab: BrowserTab) -> List<Text> {
  before = buttons.filter(button => shows_on(tab, button))
  tab.key_down("space")
  tab.key_repeat("space")
  tab.key_up("space")
  buttons.filter(button => shows_on(tab, button) != before.has(button))
}

type Move = click | tap | touch_the_gauge | touch_a_key | tab_to | escape

test "whatever came before, Space presses a button that Tab has moved to, and otherwise only props" {
  set_time_limit(16m)
  tab = begun(arrived: 500)
  record_the_walk(tab)
  var has_tabbed = false, rng = random.new(26)
  for _ in 0..90 {
    tab.press("up")
    usable = buttons.filter(button => is_there(tab, button, ":enabled"))
    (move, button) = (Move.all[rng.below(Move.all.size)], usable[rng.below(usable.size)])
    match move {
      :click => tab.click(button)
      :tap => tab.tap(button)
      // A finger that slides leaves the focus where it was.
      :touch_the_gauge | :touch_a_key => {
        target = if move == :touch_a_key { "Gate A" } else { css("#gauge") }
        tab.finger_down(target, 20.0, 20.0)
        tab.finger_move(target, 50.0, 20.0)
        tab.finger_up()
      }
      :tab_to => {
        tab.focus("Gate K")
        tab.press("tab")
        while not tab.is_focused(button) { tab.press("tab") }
      }
      :escape => tab.press("escape")
    }

    if move != :escape { has_tabbed = move == :tab_to }

    // The question gives the focus back to Begin again, but that isn't moving to it.
    if is_asking(tab) {
      tab.press("tab")
      tab.press(if tab.is_focused("Keep going") { "space" } else { "escape" })
    }

    focused = buttons.first_where(it => is_there(tab, it, ":focus"))
    changed = changed_by_space(tab)
    if has_tabbed and focused is some(pressed) {
      expect changed.has(pressed)
      if pressed is not ("Prop open" | "Listen") { expect not changed.has("Prop open") }
      if is_asking(tab) { tab.press("escape") }
    } else {
      expect changed == ["Prop open"]
    }
  }
}

test "a Space that has propped presses nothing as it repeats or comes up, wherever the focus goes" {
  set_time_limit(2m)
  tab = begun(arrived: 500)
  tab.click("Record")
  tab.key_down("space")
  way = each(0..3)
  match way {
    0 => while not tab.is_focused("Listen") { tab.press("tab") }
    1 => tab.click("Begin again")
    else => {
      tab.hover("Listen")
      tab.pointer_down()
    }
  }

  tab.key_repeat("space")
  tab.key_up("space")
  expect buttons.filter(button => shows_on(tab, button))
    == if way == 1 { ["Prop open", "Begin again"] } else { ["Record", "Prop open"] }
}

test "Space asks Begin again without answering it, and a second Space answers" {
  set_time_limit(2m)
  (answer, arrived) = each(("Keep going", "500"), ("Call them back", "0"))
  tab = begun(arrived: 500)
  while not tab.is_focused("Begin again") { tab.press("tab") }
  expect changed_by_space(tab) == ["Begin again"]
  tab.press("escape")

  tab.click("Begin again")
  tab.press_in(answer, "space")
  expect not is_asking(tab) and tally(tab)[2] == arrived and not is_on(tab, "Prop open")
}

test "Enter presses the button that was last clicked, and Tab goes on from it" {
  tab = begun()
  tab.click("Record")
  tab.press("space")
  tab.press("enter")
  expect not is_on(tab, "Record") and is_on(tab, "Prop open")
  tab.press("tab")
  expect tab.is_focused("Prop open")
}

// Tab goes down before the click here, so that on the way back the page hears only its coming up.
test "a Tab from outside the page moves to a button, unless it only switched windows" {
  set_time_limit(2m)
  is_from_the_address_bar = each(true, false)
  tab = begun()
  tab.key_down("tab")
  tab.click("Record")
  tab.hide()
  tab.show()
  if is_from_the_address_bar { tab.focus("Listen") }
  tab.key_up("tab")
  expect changed_by_space(tab) == [if is_from_the_address_bar { "Listen" } else { "Prop open" }]
}

test "Space props on a gate's key, even one that Tab has moved to" {
  tab = begun()
  while not tab.is_focused("Gate S") { tab.press("tab") }
  expect changed_by_space(tab) == ["Prop open"] and lit_keys(tab) == ""
  wait(200ms)
  expect tally(tab) == ["1,000,000", "0", "0"]
}
