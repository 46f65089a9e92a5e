// Turns the pilgrimage into sound. This runs on the audio thread, where the same ticks that count
// the pilgrims make the samples, so the count and the sound can't drift apart.
import ./pilgrimage { Pilgrimage }
import ./timber { Timber, tick_samples }
import ./tuning { Gate, Pace, per_second }

// What the player is asking for.
pub data Touch { gates: List<Gate>, pace: Pace, is_for_the_last: Bool = false }

pub type Instrument {
  pub readonly pilgrimage: Pilgrimage,
  touch: Touch,
  timbers: List<Timber>,
  // The latest tick's sound, left and right by turns, and how much of it has been played.
  stereo: List<F64>,
  played: Size,
}

pub fn Instrument.new(take pilgrimage: Pilgrimage) -> Instrument {
  Instrument {
    touch: Touch { gates: [], pace: pilgrimage.pace },
    pilgrimage,
    timbers: Gate.all.map(gate => Timber(gate)),
    stereo: List.filled(2 * tick_samples, 0.0),
    played: 2 * tick_samples,
  }
}

pub fn Instrument.play(edit self, take touch: Touch) { @touch = touch }

// Fills a block of any size with the next samples, left and right by turns.
pub fn Instrument.fill(edit self, edit block: [F32]) {
  for edit sample in block {
    if @played == @stereo.size { @sound_tick() }
    sample = F32(@stereo[@played])
    @played += 1
  }
}

fn Instrument.sound_tick(edit self) {
  // A note that breaks a silence begins at its pitch, and doesn't slide up to it.
  is_silent = @pilgrimage.open_gates.is_empty()
  pace = if is_silent { @touch.pace } else { glide(@pilgrimage.pace, @touch.pace) }
  @pilgrimage.direct(@touch.gates, pace, is_for_the_last: @touch.is_for_the_last)

  // The more gates are open, the more softly everyone treads, so that a chord doesn't clip.
  for footfall in @pilgrimage.tick() {
    @timbers[Int(footfall.gate)].strike(footfall, F64(@touch.gates.size).pow(-0.5))
  }

  @stereo.fill(0.0)
  @played = 0
  for gate in Gate.all {
    @timbers[Int(gate)].ring(per_second(@pilgrimage.rate(gate)), edit @stereo)
  }
}

// The pointer reports in jumps, so the pace goes only part of the way in each tick.
fn glide(from: Pace, to: Pace) -> Pace {
  claim min(from, to) <= result <= max(from, to)
  claim result != from or from == to

  if from < to { from + (to - from).ceil_div(12) } else { from - (from - to).ceil_div(12) }
}
