import random
import test_tabs
import ./helpers { NoSpeakers, begun, lit_keys }
import ./speakers { Speakers }

with test_tabs, Speakers = NoSpeakers {}

// The left hand and the mouse share a gate, which is also the one that Enter presses.
table Hand | letter: Str {
  left     | "A"
  right    | "G"
  mouse    | "A"
}

type Move = lift_or_press(Hand) | enter | space | escape

const moves: List<Move> = [
  :lift_or_press(:left), :lift_or_press(:left), :lift_or_press(:right), :lift_or_press(:mouse),
  :lift_or_press(:mouse), :enter, :space, :space, :escape,
]

test "a gate is open while it's held, and shut when it's neither held nor propped" {
  set_time_limit(8m)
  tab = begun()
  tab.hover("Gate A")

  // A hand that's down is holding its gate unless the player has since shut that on purpose.
  var down = Set<Hand>(), holding = List<Hand>(), has_props = false, rng = random.new(8)
  for _ in 0..300 {
    match moves[rng.below(moves.size)] {
      :lift_or_press(hand) if down.has(hand) => {
        if hand == :mouse { tab.pointer_up() } else { tab.key_up(hand.letter.lower_ascii()) }
        down.swap_remove(hand)
        holding.retain(other => other != hand)
      }
      :lift_or_press(hand) => {
        shuts = has_props and lit_keys(tab).contains(hand.letter)
        if hand == :mouse { tab.pointer_down() } else { tab.key_down(hand.letter.lower_ascii()) }
        expect lit_keys(tab).contains(hand.letter) != shuts
        down.add(hand)
        holding.push(hand)
        if shuts { holding.retain(other => other.letter != hand.letter) }
      }
      :enter => {
        was_open = lit_keys(tab).contains("A")
        tab.press_in("Gate A", "enter")
        expect lit_keys(tab).contains("A") == (was_open != has_props)
        if has_props { holding.retain(hand => hand.letter != "A") }
      }
      :space => {
        tab.press("space")
        has_props = not has_props
      }
      :escape => {
        tab.press("escape")
        expect lit_keys(tab) == ""
        holding.clear()
      }
    }

    lit = lit_keys(tab)
    for letter in ["A", "G"] {
      is_held = holding.any(hand => hand.letter == letter)
      if is_held or not has_props { expect lit.contains(letter) == is_held }
    }
  }
}
