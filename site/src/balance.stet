// How heavily everyone treads. It goes by the gates and their beats, and never looks at the sound.
import ./bridge { Player }
import ./pilgrimage { Pilgrimage }
import ./pulse { Pulse }
import ./tuning { Gate }

part proofs/balance

// The share of a `stir` that's left after a tick. It fades about as a knock does.
const fading = 0.8

// This is 5.85 dB down, which leaves room for a note on top of it. It's also under the lightest
// pilgrim's tread, so the loop is never louder than it was played, whoever played it.
const loop_share = 0.51

pub type Balance {
  is_looping: Bool = false,
  // While the loop is playing, each player goes by their own tread.
  by_hand: Tread = Tread {},
  by_loop: Tread = Tread {},
  // Otherwise, there's one for all of the bridges.
  solo: SoloTread = SoloTread {},
}

pub fn Balance.new() -> Balance { Balance {} }

// Takes in the tick that has just passed. The loop's rests count as looping.
pub fn Balance.tick(edit self, pilgrimage: Pilgrimage, is_looping: Bool) {
  claim @is_looping == is_looping
  claim @by_hand.gates == Gate.all.filter(gate => pilgrimage.by_hand.gates.has(gate))
  claim if is_looping {
    @by_loop.gates == Gate.all.filter(gate => pilgrimage.by_loop.gates.has(gate))
  }

  @is_looping = is_looping
  @by_hand.follow(pilgrimage.by_hand)

  // A loop may start right on top of knocks that were as loud as a solo's.
  if is_looping {
    @by_loop.follow(pilgrimage.by_loop)
  } else {
    @by_loop = Tread { ringing: @by_hand.ringing }
  }

  @solo.tick(pilgrimage)
}

// How heavily this player's pilgrims trod in that tick. One gate, with no loop, is 1. The more
// gates are open, the more softly they tread, so that a chord doesn't clip.
pub fn Balance.loudness(self, player: Player) -> F64 {
  // Alone, a player's gates share a power of 1. Over the loop it's never more, and once a change of
  // gates has died down, it's less than 6 dB under that. One gate of the hands is within half a dB.
  spec tread = if player == :hands { @by_hand } else { @by_loop }
  spec power = result * result * F64(tread.gates.size)
  spec is_sounding = @is_looping and tread.gates.size > 0
  claim if is_sounding { result > 0.0 and power <= 1.000_001 }
  claim if is_sounding and tread.stir <= 0.01 { power >= 0.252 }
  claim if is_sounding and tread.stir <= 0.01 and player == :hands and tread.gates.size == 1 {
    power >= 0.89
  }

  if not @is_looping { return @solo.loudness() }
  match player {
    :hands => hands_share(@by_hand.gates.size) * @by_hand.loudness()
    :looper => loop_share * @by_loop.loudness()
  }
}

// Over the loop, one note gives way by under half a dB, so that fewer duets reach the limiter. A
// chord's knocks fall together, so it gives way until it peaks about as one note does.
fn hands_share(gates: Size) -> F64 { 0.5 + 0.45 / F64(gates) }

// Some gates, and what has just been played on them.
type Tread {
  gates: List<Gate> = [],
  // About how many of their knocks are still loud.
  ringing: F64 = 0.0,
  // A new chord can land right on top of those, so for a moment they count as more open gates.
  stir: F64 = 0.0,
}
  claim @gates.size <= 8 and 0.0 <= @ringing <= 8.0 and 0.0 <= @stir <= 64.0

// One tick later, these gates are open and this many knocks are loud.
fn Tread.tick(edit self, take gates: List<Gate>, ringing: F64) {
  proved require gates.size <= 8 and 0.0 <= ringing <= 8.0

  stirred = if @ringing > 0.0 { changes(@gates, gates) * @ringing } else { 0.0 }
  @stir = max(@stir * fading, stirred)
  @gates = gates
  @ringing = ringing
}

fn Tread.gates_counted(self) -> F64 { F64(@gates.size) + @stir }

fn Tread.loudness(self) -> F64 { 1.0 / @gates_counted().sqrt() }

// A player's knocks are counted from their own beats, and then fade. Counting them on the bridges,
// which are shared, would let the other player move this one's loudness.
fn Tread.follow(edit self, pulse: Pulse) {
  gates = Gate.all.filter(gate => pulse.gates.has(gate))
  beats = gates.count(gate => pulse.phase(gate) <= gate.rate(pulse.pace))
  @tick(gates, max(@ringing * fading, F64(beats)))
}

// Once the loop stops, a solo's chord can land right on top of its last knocks. So this follows
// both players' gates, even while the loop is playing. Nobody's loudness goes by it then, so it can
// count the knocks where they fall, as one for each bridge that has only just been stepped on.
type SoloTread { tread: Tread = Tread {}, has_a_looped_knock: Bool = false }

fn SoloTread.tick(edit self, pilgrimage: Pilgrimage) {
  // With the loop out of the way, a change of chord softens nothing.
  if not @has_a_looped_knock and pilgrimage.by_loop.gates.is_empty() { @tread.ringing = 0.0 }

  trodden = Gate.all.filter(gate => not pilgrimage.bridge(gate).has_room())
  @tread.tick(Gate.all.filter(gate => pilgrimage.is_open(gate)), F64(trodden.size))
  @has_a_looped_knock = trodden.any(gate => pilgrimage.bridge(gate).sender == :looper)
}

// `Tread.loudness` is the same but for its rounding, so using that would change a solo's samples.
fn SoloTread.loudness(self) -> F64 { @tread.gates_counted().pow(-0.5) }

fn changes(before: [Gate], after: [Gate]) -> F64 {
  F64(Gate.all.count(gate => before.has(gate) != after.has(gate)))
}
