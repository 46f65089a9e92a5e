// The voice of one bridge's planks. There's no oscillator here: the wood only rings when a foot
// strikes it, so whatever note is heard is the rate of the feet.
import math { pi, tau }
import ./bridge { Player }
import ./pilgrimage { Footfall }
import ./scatter { scatter }
import ./tuning { Gate, per_second, ticks_per_second }

pub const sample_rate = 48_000
pub const tick_samples = sample_rate / ticks_per_second

// The ways that the first bridge's planks vibrate. `decay` is how fast each dies away, per second.
// The gains alternate in sign, or neighbors would cancel and leave some notes hollow.
table Resonance | hertz: F64 | decay: F64 | gain: F64 {
  hull          | 256.0      | 55.0       | 0.34
  beam          | 590.0      | 90.0       | -0.2
  plank         | 1030.0     | 150.0      | 0.11
  peg           | 1720.0     | 260.0      | -0.05
}

// This keeps the loudest chords and their echo under the limiter, which would roughen them.
const level = 0.8

// A crowd muffles the planks, so that each knock has mostly died before the next. Without this, a
// note would boom whenever it passed one of the wood's own frequencies.
const muffling = 2.0

// The share of the planks' steady sag that's taken out of the sound at each sample.
const sag_tracking = 0.004

// Below this the wood is taken to be at rest, since ever smaller floats are slow to multiply.
const inaudible = 0.000_000_1

type Vibration { height: F64 = 0.0, speed: F64 = 0.0 }

pub type Timber {
  pub readonly gate: Gate,
  vibrations: List<Vibration>,
  // The push on the planks at each sample of this tick, and at the first of the next.
  forces: List<F64>,
  samples: List<F64>,
  sag: F64 = 0.0,
  pub readonly is_ringing: Bool = false,
}
  claim @vibrations.size == Resonance.all.size
  claim @forces.size == tick_samples + 1 and @samples.size == tick_samples
  claim every method { @gate == old @gate }

pub fn Timber.new(gate: Gate) -> Timber {
  Timber {
    gate,
    vibrations: List.filled(Resonance.all.size, Vibration {}),
    forces: List.filled(tick_samples + 1, 0.0),
    samples: List.filled(tick_samples, 0.0),
  }
}

// A foot seldom lands just on a sample, so its weight is shared between two. Rounding to the nearer
// one would make high notes rough.
pub fn Timber.strike(edit self, footfall: Footfall, sender: Player, loudness: F64) {
  proved require footfall.gate == @gate
  claim @is_ringing

  time = footfall.moment() * F64(tick_samples)
  sample = time.floor().to_int() else panic("a footfall is within its tick")
  lateness = time - time.floor()
  force = level * loudness * weight(footfall, sender)
  @forces[sample] += force * (1.0 - lateness)
  @forces[sample + 1] += force * lateness
  @is_ringing = true
}

// No two of the hands' pilgrims tread alike, but a faster crowd treads more evenly. The loop's all
// do, or a slow phrase would be louder in one round than in another.
fn weight(footfall: Footfall, sender: Player) -> F64 {
  if sender == :looper { return 1.0 }
  unevenness = 0.45 / (1.0 + per_second(footfall.rate) / 30.0)
  1.0 - unevenness * scatter(footfall.number, Int(footfall.gate))
}

// Adds one tick of sound to `stereo`. `crowd` is how many are stepping on each second.
pub fn Timber.ring(edit self, crowd: F64, edit stereo: [F64]) {
  proved require stereo.size == 2 * tick_samples
  claim if not old @is_ringing { not @is_ringing and identical(stereo, old stereo) }

  if not @is_ringing { return }

  @samples.fill(0.0)
  for resonance in Resonance.all { @vibrate(resonance, crowd) }
  @mix_into(edit stereo)

  carried = @forces[tick_samples]
  @forces.fill(0.0)
  @forces[0] = carried
  @is_ringing = carried > 0.0
    or @sag.abs() > inaudible
    or @vibrations.any(it => it.height.hypot(it.speed) > inaudible)
}

fn Timber.vibrate(edit self, resonance: Resonance, crowd: F64) {
  // A quicker bridge is built of shorter planks, so that the ear can tell two rhythms apart.
  angle = tau * resonance.hertz * F64(@gate.beats) / F64(Gate.a.beats * sample_rate)
  kept = (-(resonance.decay + muffling * crowd) / F64(sample_rate)).exp()
  (cosine, sine) = (kept * angle.cos(), kept * angle.sin())
  gain = resonance.gain
  var height = @vibrations[Int(resonance)].height, speed = @vibrations[Int(resonance)].speed
  for i in 0..tick_samples {
    pushed = speed + @forces[i]
    speed = pushed * cosine - height * sine
    height = height * cosine + pushed * sine
    @samples[i] += gain * height
  }

  @vibrations[Int(resonance)] = Vibration { height, speed }
}

// Each bridge is heard from where it's seen, with the first on the left.
fn Timber.mix_into(edit self, edit stereo: [F64]) {
  bearing = pi * (0.14 + 0.22 * F64(Int(@gate)) / F64(Gate.all.size - 1))
  (left, right) = (bearing.cos(), bearing.sin())
  for i in 0..tick_samples {
    sample = @samples[i] - @sag
    @sag += sag_tracking * sample
    stereo[2 * i] += left * sample
    stereo[2 * i + 1] += right * sample
  }
}
