// How heavily everyone treads. It goes by the gates, and never looks at the sound.
import ./pilgrimage { Pilgrimage }
import ./tuning { Gate }

// The share of `stir` that's left after a tick. It fades about as a knock does.
const fading = 0.8

pub type Balance {
  // These three are as they were at the end of the last tick.
  open: List<Gate> = [],
  just_trodden: Int = 0,
  has_loop_just_trodden: Bool = false,
  // This counts as so many more open gates.
  stir: F64 = 0.0,
}

pub fn Balance.new() -> Balance { Balance {} }

// Gives the loudness of the tick that has just passed. The more gates are open, whoever has them,
// the more softly everyone treads, so that a chord doesn't clip.
pub fn Balance.tick(edit self, pilgrimage: Pilgrimage) -> F64 {
  open = Gate.all.filter(gate => pilgrimage.is_open(gate))
  @stir *= fading

  // One player's chords keep to one beat. With two, a new chord can land right on top of the last
  // one's knocks, so for a moment those count too.
  if @has_loop_just_trodden or not pilgrimage.by_loop.gates.is_empty() {
    changes = Gate.all.count(gate => open.has(gate) != @open.has(gate))
    @stir = max(@stir, F64(changes) * F64(@just_trodden))
  }

  trodden = Gate.all.filter(gate => not pilgrimage.bridge(gate).has_room())
  @just_trodden = trodden.size
  @has_loop_just_trodden = trodden.any(gate => pilgrimage.bridge(gate).sender == :looper)
  @open = open
  (F64(@open.size) + @stir).pow(-0.5)
}

test "with no loop, the loudness depends only on how many gates are open" (
  moves: List<(List<Gate>, u8)>,
) {
  var pilgrimage = Pilgrimage(), balance = Balance()
  for (chosen, ticks) in moves {
    gates = Gate.all.filter(gate => chosen.has(gate))
    pilgrimage.direct(gates, 5000)
    for _ in 0..Int(ticks) % 8 {
      pilgrimage.pass(1)
      expect balance.tick(pilgrimage) == F64(gates.size).pow(-0.5)
    }
  }
}

test "a gate that opens over the loop softens everyone for only a moment" {
  var pilgrimage = Pilgrimage(), balance = Balance(), heard = List<Text>()
  pilgrimage.direct_loop([:a, :d, :g], 12_800)
  for tick in 0..30 {
    if tick == 1 { pilgrimage.direct([:k], 200) }
    pilgrimage.pass(1)
    heard.push(balance.tick(pilgrimage).to_fixed(2))
  }

  expect [heard[0], heard[1], heard[20]] == ["0.58", "0.38", "0.50"]
}
