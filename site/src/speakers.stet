// The way from the instrument to the listener's ears.
import browser
import ./limiter
import ./scatter { scatter }
import ./timber { sample_rate }

const echo_length = 2 * sample_rate
const echo_level = 0.55

// The audio thread keeps real time, so page tests do without it by answering false here.
pub port Speakers {
  are_available() -> Bool
}

pub data BrowserSpeakers {}

pub BrowserSpeakers is Speakers {
  fn are_available(self) -> Bool { window.supports("AudioContext") }
}

// Whatever is connected to `valley` is heard, with its echo.
pub data Output { context: AudioContext, valley: AudioNode }

pub fn open() -> Output? {
  if not Speakers.are_available() { return none }
  context = AudioContext(sample_rate: sample_rate) catch _ { return none }
  valley = GainNode(context)
  echo = ConvolverNode(context, buffer: echo_of_one_knock())
  distance = GainNode(context, gain: echo_level)

  // A shaper's curve runs from -1 to 1, so the sound is scaled to fit, and the curve scales it
  // back.
  mix = GainNode(context, gain: 1.0 / limiter.reach)
  shaper = WaveShaperNode(context, curve: Float32Array(limiter.curve()))
  valley.connect(mix)
  valley.connect(echo)
  echo.connect(distance)
  distance.connect(mix)
  mix.connect(shaper)
  shaper.connect(context.destination)
  Output { context, valley }
}

fn echo_of_one_knock() -> AudioBuffer {
  buffer = AudioBuffer(length: echo_length, number_of_channels: 2, sample_rate: sample_rate)
  for channel in 0..2 {
    buffer.copy_to_channel(Float32Array(reflections(channel)), channel)
  }

  buffer
}

// Countless small reflections, which get fainter and duller as they come from further away.
fn reflections(channel: Int) -> List<F32> {
  var samples = List<F32>(), reflection = 0.0
  for i in 0..echo_length {
    age = F64(i) / F64(echo_length)
    reflection += (0.4 - 0.35 * age) * (scatter(i, channel) - 0.5 - reflection)
    samples.push(F32(reflection * min(age * 50.0, 1.0) * (-7.0 * age).exp()))
  }

  samples
}
