import ./tuning { Pace }

test "with no loop, the loudness depends only on how many gates are open" (
  moves: List<(List<Gate>, u8)>,
) {
  var pilgrimage = Pilgrimage(), balance = Balance()
  for (chosen, ticks) in moves {
    gates = Gate.all.filter(gate => chosen.has(gate))
    pilgrimage.direct(gates, 5000)
    for _ in 0..Int(ticks) % 8 {
      pilgrimage.pass(1)
      balance.tick(pilgrimage, false)
      expect balance.loudness(:hands) == F64(gates.size).pow(-0.5)
    }
  }
}

type Move = (List<Gate>, Pace)

fn pass_looping(edit pilgrimage: Pilgrimage, edit balance: Balance, hands: Move, looped: Move) {
  pilgrimage.direct(hands.0, hands.1)
  pilgrimage.direct_loop(looped.0, looped.1)
  pilgrimage.pass(1)
  balance.tick(pilgrimage, true)
}

test "neither player's loudness follows the other's gates, even for a tick" (
  moves: List<(Move, Move, u8)>,
) {
  var duet = Pilgrimage(), balance = Balance()
  var loop_alone = Pilgrimage(), loop_balance = Balance(), hands_balance = Balance()
  for (hands, looped, ticks) in moves {
    for _ in 0..Int(ticks) % 8 {
      pass_looping(edit duet, edit balance, hands, looped)
      pass_looping(edit loop_alone, edit loop_balance, ([], 100), looped)
      expect balance.loudness(:looper) == loop_balance.loudness(:looper)

      // The hands' beat is taken from the duet, since a shared bridge can alter when it restarts.
      var hands_alone = copy duet
      hands_alone.direct_loop([], 100)
      hands_balance.tick(hands_alone, true)
      expect balance.loudness(:hands) == hands_balance.loudness(:hands)
    }
  }
}

test "over the loop, a change of chord softens that player alone, and for only a moment" {
  var pilgrimage = Pilgrimage(), balance = Balance(), heard = List<Text>()
  for tick in 0..60 {
    hands: List<Gate> = if tick < 1 { [:k] } else { [:j] }
    looped: List<Gate> = if tick < 30 { [:a, :d, :g] } else { [:s] }
    pass_looping(edit pilgrimage, edit balance, (hands, 51_200), (looped, 51_200))
    heard.push("{balance.loudness(:hands).to_fixed(2)} {balance.loudness(:looper).to_fixed(2)}")
  }

  // These are 0.95/√3 for J on top of K, and 0.51/√13 for four changes on top of three knocks.
  expect [heard[0], heard[1], heard[29]] == ["0.95 0.29", "0.55 0.29", "0.95 0.29"]
  expect [heard[30], heard[59]] == ["0.95 0.14", "0.95 0.51"]
}

test "a change of chord between a walk's beats softens nobody" {
  var pilgrimage = Pilgrimage(), balance = Balance()
  for tick in 0..200 {
    (hands, looped) = if tick < 100 { (Gate.a, Gate.s) } else { (Gate.d, Gate.f) }
    pass_looping(edit pilgrimage, edit balance, ([hands], 200), ([looped], 200))
    expect balance.loudness(:hands) > 0.949 and balance.loudness(:looper) > 0.509
  }
}

test "a loop treads softly for a moment as it starts on a solo's heels, and so does the next solo" {
  var pilgrimage = Pilgrimage(), balance = Balance(), heard = List<Text>()
  pilgrimage.direct([:k], 51_200)
  for tick in 0..80 {
    is_looping = 10 <= tick < 50
    pilgrimage.direct_loop(if is_looping { [:a, :d, :g] } else { [] }, 51_200)
    pilgrimage.pass(1)
    balance.tick(pilgrimage, is_looping)
    heard.push(balance.loudness(if is_looping { :looper } else { :hands }).to_fixed(2))
  }

  expect [heard[9], heard[10], heard[49]] == ["1.00", "0.21", "0.29"]
  expect [heard[50], heard[79]] == ["0.28", "0.99"]
}
