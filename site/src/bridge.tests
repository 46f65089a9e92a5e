fn after_seconds(seconds: Int, rate: Rate) -> Bridge {
  var bridge = Bridge()
  for tick in 0..seconds * ticks_per_second {
    _ = bridge.tick(:hands, (spacing + tick * rate - 1) % spacing + 1, rate, 1000)
  }

  bridge
}

test "as many step on in a second as the rate says" {
  count = each(1, 2, 3, 374, 375, 376, 440, 1024)
  expect after_seconds(1, count * one_a_second).boarded == count
}

test "a rate of two and a half lets five on in two seconds" {
  expect after_seconds(2, 6000).boarded == 5
}

test "no more step on than are allowed" {
  var bridge = Bridge()
  expect bridge.tick(:hands, spacing, 1024 * one_a_second, 2).newcomers.size == 2
  expect bridge.tick(:hands, spacing, 1024 * one_a_second, 0).newcomers.is_empty()
  expect bridge.walkers.size == 2
}

test "someone who walks alone lands in the sixteenth second" {
  var bridge = Bridge(), ticks = 0
  _ = bridge.tick(:hands, spacing, one_a_second, 1)
  expect not bridge.has_room()
  while bridge.tick(:hands, spacing, one_a_second, 0).landed == 0 { ticks += 1 }
  expect ticks / ticks_per_second == 15
  expect bridge.walkers.is_empty() and bridge.has_room()
}

test "a faster stream is a thicker one" {
  // Each is on the bridge for 480 / (30 + rate) seconds.
  expect after_seconds(20, 2 * one_a_second).walkers.size == 30
  expect after_seconds(3, 210 * one_a_second).walkers.size == 420
}

test "a beat that comes too soon after another player's is missed, and the next isn't" {
  var bridge = Bridge()
  _ = bridge.tick(:looper, spacing, one_a_second, 1)
  expect bridge.tick(:hands, spacing, 1024 * one_a_second, 9).newcomers.size == 2
  expect bridge.walkers.size == 3 and bridge.sender == :hands
}
