part of balance

// Takes two performances through a tick of looping. If a player has played alike in both, they
// tread just as heavily in both, whatever the other player does. This is only here to be proved.
pub fn players_are_independent(
  edit first: Balance,
  edit second: Balance,
  one: Pilgrimage,
  other: Pilgrimage,
) {
  spec are_hands_alike =
    identical(old first.by_hand, old second.by_hand) and identical(one.by_hand, other.by_hand)
  spec are_loops_alike =
    identical(old first.by_loop, old second.by_loop) and identical(one.by_loop, other.by_loop)
  claim if are_hands_alike {
    identical(first.by_hand, second.by_hand)
      and identical(first.loudness(:hands), second.loudness(:hands))
  }

  claim if are_loops_alike {
    identical(first.by_loop, second.by_loop)
      and identical(first.loudness(:looper), second.loudness(:looper))
  }

  first.tick(one, true)
  second.tick(other, true)
}
