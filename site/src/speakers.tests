// Models of the echo and the limiter, worked out as the Web Audio standard says that a browser
// does. test/loudness.mjs and test/limiter.mjs listen to a real one.
import math
import ./convolution { convolve }

// A ConvolverNode scales its response to a standard power.
pub fn echo_of(sound: [F64], channel: Int) -> List<F64> {
  both = (reflections(0) + reflections(1)).map(it => F64(it))
  power = (math.dot(both, both) / F64(both.size)).sqrt()
  scale = echo_level * 0.00125 / power * 44_100.0 / F64(sample_rate)
  convolve(sound, both[channel * echo_length..][..min(echo_length, sound.size)])
    .map(it => scale * it)
}

// A WaveShaperNode draws straight lines between its curve's points, and level ones beyond its ends.
pub fn limit(sound: [F64]) -> List<F64> {
  points = limiter.curve().map(it => F64(it))
  sound.map(sample => {
    along = ((sample / limiter.reach).clamp(-1.0, 1.0) + 1.0) / 2.0 * F64(points.size - 1)
    i = along.floor().to_int_clamped(0, points.size - 2)
    points[i] + (along - F64(i)) * (points[i + 1] - points[i])
  })
}
