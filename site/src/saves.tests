import random
import test_tabs { BrowserTab, open_blank_tab, wait }
import ./helpers { NoSpeakers, load_page, open_with_arrived, raise_octaves, tally, waiting }
import ./speakers { Speakers }

with test_tabs, Speakers = NoSpeakers {}

fn new_tab() -> BrowserTab { load_page(open_blank_tab()) }

fn let_on(tab: BrowserTab, pilgrims: Int) {
  for _ in 0..pilgrims {
    tab.press("a")
    wait(200ms)
  }
}

fn begin_again(tab: BrowserTab, answer: Str = "Call them back") {
  tab.click("Begin again")
  tab.click(answer)
}

test "a new tab goes on from one that was closed, whose walkers have arrived" {
  set_time_limit(2m)
  first = new_tab()
  let_on(first, 5)
  expect tally(first) == ["999,995", "5", "0"]
  first.close()
  second = new_tab()
  expect tally(second) == ["999,995", "0", "5"] and second.is_visible("Go on")
}

test "each tab keeps its own count, and the device the furthest, until one begins again" {
  set_time_limit(2m)
  first = new_tab()
  let_on(first, 5)
  second = new_tab()
  let_on(first, 4)
  let_on(second, 1)
  expect waiting(first) == 999_991 and waiting(second) == 999_994
  second.reload()
  expect waiting(second) == 999_994

  third = new_tab()
  expect waiting(third) == 999_991
  begin_again(third)
  first.reload()
  expect waiting(first) == 999_991 and waiting(new_tab()) == 1_000_000
}

test "a tab that was never played keeps its million through a reload" {
  set_time_limit(2m)
  (idle, busy) = (new_tab(), new_tab())
  let_on(busy, 1)
  idle.reload()
  expect waiting(idle) == 1_000_000
}

test "after Begin again, another tab's count is the device's only once someone steps on there" {
  set_time_limit(2m)
  first = open_with_arrived(40)
  let_on(first, 1)
  begin_again(new_tab())
  first.set_frame_rate(1)
  wait(16s)
  expect tally(first) == ["999,959", "0", "41"] and waiting(new_tab()) == 1_000_000
  first.press("a")
  wait(2s)
  expect waiting(new_tab()) == 999_958
}

test "while two tabs play at once, the device has the count of whichever is ahead" {
  set_time_limit(2m)
  (slow, fast) = (open_with_arrived(30), open_with_arrived(0))
  raise_octaves(fast, 4)
  for tab in [slow, fast] {
    tab.press("space")
    tab.press("a")
  }

  for _ in 0..20 {
    wait(100ms)
    expect kept(slow) == max(departed(slow), departed(fast))
  }

  expect 30 < departed(slow) < departed(fast)
}

fn departed(tab: BrowserTab) -> Int { 1_000_000 - waiting(tab) }

fn kept(tab: BrowserTab) -> Int? { (tab.stored(:device, "departed") else "0").to_int() }

type Move = step_on | reload | replace | confirm | decline

test "whatever three tabs do, only a step raises the device's count, and only a yes lowers it" {
  set_time_limit(6m)
  var tabs = List.filled_by(3, _ => new_tab()), counts = List.filled(3, 0), device = 0
  var rng = random.new(3)
  for _ in 0..60 {
    i = rng.below(3)
    match if rng.below(2) == 0 { Move.step_on } else { Move.all[rng.below(Move.all.size)] } {
      :step_on => {
        let_on(tabs[i], 1)
        counts[i] += 1
        device = max(device, counts[i])
      }
      :reload => tabs[i].reload()
      :replace => {
        tabs[i].close()
        tabs[i] = new_tab()
        counts[i] = device
      }
      :confirm if counts[i] > 0 => {
        begin_again(tabs[i])
        counts[i] = 0
        device = 0
      }
      :decline if counts[i] > 0 => begin_again(tabs[i], answer: "Keep going")
      else => continue
    }

    expect tabs.map(departed) == counts and kept(tabs[0]) == device
  }
}

test "a device's count that's unreadable or impossible is left alone until someone steps on" {
  set_time_limit(2m)
  text = each("", "many", "12.5", "-1", "1000001", "99999999999999999999")
  tab = open_blank_tab()
  tab.store(:device, "departed", text)
  expect tally(load_page(tab)) == ["1,000,000", "0", "0"]
  expect tab.stored(:device, "departed") == text
  let_on(tab, 1)
  expect kept(tab) == 1
}

test "the device keeps the last pilgrim's step too" {
  let_on(open_with_arrived(999_999), 1)
  tab = new_tab()
  expect tally(tab) == ["0", "0", "1,000,000"] and tab.is_enabled("Begin again")
}

test "the page plays when storage is full" {
  tab = open_blank_tab()
  tab.set_storage_full(true)
  let_on(load_page(tab), 2)
  expect tally(tab) == ["999,998", "2", "0"] and kept(tab) == 0
  begin_again(tab)
  expect tally(tab) == ["1,000,000", "0", "0"]
}
