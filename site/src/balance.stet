// How heavily everyone treads. It goes by the gates and their beats, and never looks at the sound.
import ./bridge { Player }
import ./pilgrimage { Pilgrimage }
import ./pulse { Pulse }
import ./tuning { Gate }

part proofs/balance

// The share of a `stir` that's left after a tick. It fades about as a knock does.
const fading = 0.8

// This is 5.85 dB down, which leaves room for a note on top of it. It's also under the lightest
// pilgrim's tread, so the loop is never louder than it was played, whoever played it.
const loop_share = 0.51

pub type Balance {
  is_looping: Bool = false,
  // While the loop is playing, each player goes by their own tread.
  by_hand: Tread = Tread {},
  by_loop: Tread = Tread {},
  // Otherwise, every open gate counts. These three are as they were at the end of the last tick.
  open: List<Gate> = [],
  just_trodden: Int = 0,
  has_loop_just_trodden: Bool = false,
  // This counts as so many more open gates.
  stir: F64 = 0.0,
}

pub fn Balance.new() -> Balance { Balance {} }

// Takes in the tick that has just passed. The loop's rests count as looping.
pub fn Balance.tick(edit self, pilgrimage: Pilgrimage, is_looping: Bool) {
  claim @is_looping == is_looping
  claim @by_hand.gates == Gate.all.filter(gate => pilgrimage.by_hand.gates.has(gate))
  claim if is_looping {
    @by_loop.gates == Gate.all.filter(gate => pilgrimage.by_loop.gates.has(gate))
  }

  @is_looping = is_looping
  @by_hand = @by_hand.after(pilgrimage.by_hand)

  // A loop may start right on top of knocks that were as loud as a solo's.
  @by_loop = if is_looping {
    @by_loop.after(pilgrimage.by_loop)
  } else {
    Tread { ringing: @by_hand.ringing }
  }

  open = Gate.all.filter(gate => pilgrimage.is_open(gate))
  @stir *= fading

  // Once it stops, a solo's chord can land right on top of the loop's last knocks, so for a moment
  // those count too.
  if @has_loop_just_trodden or not pilgrimage.by_loop.gates.is_empty() {
    @stir = max(@stir, changes(@open, open) * F64(@just_trodden))
  }

  trodden = Gate.all.filter(gate => not pilgrimage.bridge(gate).has_room())
  @just_trodden = trodden.size
  @has_loop_just_trodden = trodden.any(gate => pilgrimage.bridge(gate).sender == :looper)
  @open = open
}

// How heavily this player's pilgrims trod in that tick. One gate, with no loop, is 1. The more
// gates are open, the more softly they tread, so that a chord doesn't clip.
pub fn Balance.loudness(self, player: Player) -> F64 {
  // Alone, a player's gates share a power of 1. Over the loop it's never more, and once a change of
  // gates has died down, it's less than 6 dB under that. One gate of the hands is within half a dB.
  spec tread = if player == :hands { @by_hand } else { @by_loop }
  spec power = result * result * F64(tread.gates.size)
  spec is_sounding = @is_looping and tread.gates.size > 0
  claim if is_sounding { result > 0.0 and power <= 1.000_001 }
  claim if is_sounding and tread.stir <= 0.01 { power >= 0.252 }
  claim if is_sounding and tread.stir <= 0.01 and player == :hands and tread.gates.size == 1 {
    power >= 0.89
  }

  if not @is_looping { return (F64(@open.size) + @stir).pow(-0.5) }
  match player {
    :hands => hands_share(@by_hand.gates.size) * @by_hand.loudness()
    :looper => loop_share * @by_loop.loudness()
  }
}

// Over the loop, one note gives way by under half a dB, without which a duet can just clip. A
// chord's knocks fall together, so it gives way until it peaks about as one note does.
fn hands_share(gates: Size) -> F64 { 0.5 + 0.45 / F64(gates) }

// What one player has been playing. It's given only that player's pulse, so the other can't move
// it.
type Tread {
  gates: List<Gate> = [],
  // About how many of their knocks are still loud.
  ringing: F64 = 0.0,
  // A new chord can land right on top of those, so for a moment they count as more open gates.
  stir: F64 = 0.0,
}
  claim @gates.size <= 8 and 0.0 <= @ringing <= 8.0 and 0.0 <= @stir <= 64.0

fn Tread.after(self, pulse: Pulse) -> Tread {
  gates = Gate.all.filter(gate => pulse.gates.has(gate))
  beats = gates.count(gate => pulse.phase(gate) <= gate.rate(pulse.pace))
  Tread {
    gates,
    ringing: max(@ringing * fading, F64(beats)),
    stir: max(@stir * fading, changes(@gates, gates) * @ringing),
  }
}

fn Tread.loudness(self) -> F64 { 1.0 / (F64(@gates.size) + @stir).sqrt() }

fn changes(before: [Gate], after: [Gate]) -> F64 {
  F64(Gate.all.count(gate => before.has(gate) != after.has(gate)))
}
