import test_tabs
import ./helpers { NoSpeakers, begun, raise_octaves, subtitle }
import ./speakers { Speakers }

with test_tabs, Speakers = NoSpeakers {}

test "the caption names the rougher chords too" {
  (keys, caption) = each(
    ("s h", "27 against 40: a wolf fifth"),
    ("f j", "32 against 45: a tritone"),
    ("s f h", "27 against 32 against 40: a minor chord"),
  )
  tab = begun()
  raise_octaves(tab, 7)
  for key in keys.words() { tab.key_down(key) }
  expect subtitle(tab)[0] == caption
}

test "the page says how to open a gate until 5,000 have arrived" {
  (arrived, caption) = each((4999, "Hold a key to open its gate."), (5000, ""))
  tab = begun(arrived: arrived)
  expect (subtitle(tab).first() else "") == caption
}
