// These tests work out the echo and the limiter as the Web Audio standard says that a browser does,
// and test/loudness.mjs and test/limiter.mjs listen to a real one. Most measure the sound before
// the limiter, which would hide a level that had been raised.
import math { pi }
import random
import ./dial
import ./instrument { Instrument, Touch }
import ./pilgrimage { Pilgrimage, everyone }
import ./timber { tick_samples }
import ./tuning { Gate, Pace, ticks_per_second }

data Complex { real: F64, imaginary: F64 = 0.0 }

fn Complex.times(self, other: Complex) -> Complex {
  Complex {
    real: @real * other.real - @imaginary * other.imaginary,
    imaginary: @real * other.imaginary + @imaginary * other.real,
  }
}

// The Fourier transform of a power of two of values. With `turn` at 1 in place of -1, it's the
// inverse, times their number.
fn fourier(take values: List<Complex>, turn: F64) -> List<Complex> {
  half = values.size / 2
  var from = values, to = copy from, stride = half
  while stride > 0 {
    for start in 0..half by stride {
      angle = turn * pi * F64(start) / F64(half)
      twist = Complex { real: angle.cos(), imaginary: angle.sin() }
      for i in start..start + stride {
        (even, odd) = (from[start + i], from[start + i + stride].times(twist))
        to[i] = Complex { real: even.real + odd.real, imaginary: even.imaginary + odd.imaginary }
        to[i + half] = Complex {
          real: even.real - odd.real,
          imaginary: even.imaginary - odd.imaginary,
        }
      }
    }

    from = replace(edit to, from)
    stride /= 2
  }

  from
}

fn convolve(sound: [F64], response: [F64]) -> List<F64> {
  var size = 2
  while size < sound.size + response.size { size *= 2 }
  a = fourier(List.filled_by(size, i => Complex { real: sound.get(i) else 0.0 }), -1.0)
  b = fourier(List.filled_by(size, i => Complex { real: response.get(i) else 0.0 }), -1.0)
  product = fourier(List.filled_by(size, i => a[i].times(b[i])), 1.0)
  product[..sound.size].map(it => it.real / F64(size))
}

expect convolve([1.0, 2.0, 0.0, -1.0], [3.0, 0.0, 5.0]).map(it => it.round())
  == [3.0, 6.0, 5.0, 7.0]

// A ConvolverNode scales its response to a standard power.
fn echo_of(sound: [F64], channel: Int) -> List<F64> {
  both = (reflections(0) + reflections(1)).map(it => F64(it))
  power = (math.dot(both, both) / F64(both.size)).sqrt()
  scale = echo_level * 0.00125 / power * 44_100.0 / F64(sample_rate)
  convolve(sound, both[channel * echo_length..][..min(echo_length, sound.size)])
    .map(it => scale * it)
}

// The keys that are held, at what pace, and for how many ticks.
type Phrase = List<(Text, Pace, Int)>

// What one speaker gets from the instrument, without the echo. A loop starts along with the phrase.
fn play(phrase: Phrase, channel: Int, looped: Phrase = []) -> List<F64> {
  var recorder = Instrument(Pilgrimage())
  recorder.command(:record)
  _ = play_on(edit recorder, looped, channel)
  recorder.command(:record)
  var instrument = Instrument(Pilgrimage(), phrase: recorder.looper.phrase)
  instrument.command(:play)
  expect (instrument.looper.mode == :playing) == not looped.is_empty()
  play_on(edit instrument, phrase, channel)
}

fn play_on(edit instrument: Instrument, phrase: Phrase, channel: Int) -> List<F64> {
  var sound = List<F64>()
  for (keys, pace, ticks) in phrase {
    instrument.play(Touch { gates: Gate.all.filter(gate => keys.contains(gate.name)), pace })
    var block = List.filled(2 * tick_samples * ticks, F32(0.0))
    instrument.fill(edit block)
    for i in channel..block.size by 2 { sound.push(F64(block[i])) }
  }

  sound
}

fn peak(sound: [F64]) -> F64 {
  var loudest = 0.0
  for sample in sound { loudest = max(loudest, sample.abs()) }
  loudest
}

fn mix(a: [F64], b: [F64]) -> List<F64> { List.filled_by(a.size, i => a[i] + b[i]) }

// Both speakers' samples, with their echoes.
fn unlimited(phrase: Phrase, looped: Phrase = []) -> List<F64> {
  [0, 1].flat_map(channel => {
    sound = play(phrase, channel, looped: looped)
    mix(sound, echo_of(sound, channel))
  })
}

fn unlimited_peak(phrase: Phrase, looped: Phrase = []) -> F64 {
  peak(unlimited(phrase, looped: looped))
}

// A WaveShaperNode draws straight lines between its curve's points, and level ones beyond its ends.
fn limit(sound: [F64]) -> List<F64> {
  points = limiter.curve().map(it => F64(it))
  sound.map(sample => {
    along = ((sample / limiter.reach).clamp(-1.0, 1.0) + 1.0) / 2.0 * F64(points.size - 1)
    i = along.floor().to_int_clamped(0, points.size - 2)
    points[i] + (along - F64(i)) * (points[i + 1] - points[i])
  })
}

test "the level is as it was measured in Chromium, and the limiter leaves it alone" {
  set_time_limit(2m)
  sound = unlimited([("ghjk", 3662, 10 * ticks_per_second)])
  expect peak(sound).to_fixed(2) == "0.72"
  expect peak(mix(limit(sound), sound.map(sample => -sample))) < 0.0001
}

test "G H J K doesn't clip in ten seconds at any pace that reads 36.6" {
  set_time_limit(2m)
  expect unlimited_peak([("ghjk", each(3655..3665), 10 * ticks_per_second)]) < 1.0
}

test "the loudest change of chord that a search has found doesn't clip" {
  set_time_limit(2m)
  phrase: Phrase = [
    ("asfhjk", 8849, 606), ("adgjk", 3663, 41), ("ghk", 3661, 169), ("ghjk", 3664, 189),
  ]
  expect unlimited_peak(phrase) < 1.0
}

fn draw_phrase(seed: Int) -> Phrase {
  var rng = random.new(seed)
  List.filled_by(
    12,
    _ => (
      Gate.all.filter(_ => rng.below(2) == 0).map(gate => gate.name).join(""),
      dial.pace(dial.top * rng.float()),
      1 + rng.below(150),
    ),
  )
}

test "no drawn phrase clips" {
  set_time_limit(2m)
  expect unlimited_peak(draw_phrase(each(0..20))) < 1.0
}

test "no drawn phrase clips over a drawn loop" {
  set_time_limit(2m)
  seed = each(0..20)
  expect unlimited_peak(draw_phrase(seed), looped: draw_phrase(100 + seed)) < 1.0
}

test "A S D F doesn't clip as it slides from 1 to 512 over a loop of the loudest chord" {
  set_time_limit(2m)
  slide: Phrase = List.filled_by(109, semitone => ("asdf", dial.pace(F64(semitone)), 30))
  expect unlimited_peak(slide, looped: [("ghjk", 3662, 2 * ticks_per_second)]) < 1.0
}

test "the loudest two steady chords that a sweep has found don't clip" {
  set_time_limit(2m)
  expect unlimited_peak([("dfgh", 5276, 3750)], looped: [("jk", 6377, 750)]) < 1.0
}

test "the loudest steady note that a sweep has found doesn't clip over the loudest chord beside it" {
  set_time_limit(2m)
  expect unlimited_peak([("j", 2942, 3750)], looped: [("ghk", 3662, 750)]).to_fixed(2) == "0.75"
}

// The chord's knocks all fall together every 246 ticks, so these try places throughout that bar.
test "nothing clips as a loop starts under the loudest chord, or stops and leaves it at full strength" {
  set_time_limit(2m)
  ticks = 300 + 4 * each(0..62)
  var instrument = Instrument(Pilgrimage()), sound = List<F64>()
  instrument.command(:record)
  _ = play_on(edit instrument, [("asdf", 5276, 300), ("", 5276, 20)], 1)
  instrument.command(:record)
  instrument.command(:stop)
  for i, length in [ticks, ticks, 62] {
    expect (instrument.looper.mode == :playing) == (i == 1)
    sound.append(play_on(edit instrument, [("ghjk", 3662, length)], 1))
    instrument.command(:play)
  }

  expect peak(mix(sound, echo_of(sound, 1))) < 1.0
}

// A search found these, in which a chord starts a fifth of a millisecond after the other player's
// last feet have fallen. If only the open gates are counted, each reaches 1.2.
test "a chord doesn't clip when it comes right on the heels of the other player's" {
  duets: List<(Phrase, Phrase)> = [
    (
      [
        ("", 100, 14), ("gj", 13_377, 131), ("sh", 4861, 64), ("adghj", 3274, 24),
        ("asfhj", 1769, 2), ("j", 1607, 19), ("", 100, 10), ("hjk", 100, 3),
      ],
      [
        ("adfgh", 5788, 143), ("fjk", 5384, 68), ("j", 1625, 33), ("hk", 3468, 13), ("sk", 5647, 4),
        ("dfg", 7742, 3), ("", 100, 3),
      ],
    ),
    (
      [
        ("", 100, 23), ("j", 3613, 151), ("asjk", 2183, 26), ("gk", 3101, 24), ("gh", 3924, 56),
        ("dfhk", 124, 1), ("sdfg", 187, 1), ("", 348, 4),
      ],
      [
        ("hjk", 9177, 170), ("asfk", 113, 3), ("dfg", 16_998, 15), ("dfhj", 8559, 16),
        ("", 22_627, 78), ("hjk", 100, 3), ("adhjk", 5273, 1),
      ],
    ),
  ]
  (phrase, looped) = duets[each(0, 1)]
  expect unlimited_peak(phrase, looped: looped) < 1.0
}

test "the duets that were loudest when every open gate counted alike are now far from clipping" {
  duets: List<(Phrase, Phrase)> = [
    (
      [
        ("", 100, 2), ("sdfghk", 211, 13), ("sdf", 1463, 143), ("ghj", 100, 10),
        ("sfhjk", 46_744, 6), ("sfjk", 30_511, 84), ("", 9939, 25), ("dfghjk", 131, 8),
      ],
      [
        ("sfhk", 6328, 213), ("fk", 6649, 31), ("sfjk", 6802, 16), ("dfgh", 5060, 10),
        ("dfgh", 6786, 18), ("gk", 1774, 1), ("sdk", 100, 2),
      ],
    ),
    (
      [
        ("asdfk", 1502, 25), ("dfg", 37_988, 97), ("fghj", 927, 65), ("fgk", 27_791, 81),
        ("dfjk", 14_712, 15), ("", 845, 5), ("sdfg", 100, 7),
      ],
      [
        ("a", 100, 1), ("", 100, 12), ("hk", 6213, 145), ("gk", 6905, 102), ("sjk", 10_087, 7),
        ("sdfghjk", 5928, 22), ("sk", 241, 1), ("g", 51_169, 4), ("g", 50_991, 1),
      ],
    ),
  ]
  (duet, expected) = each((0, "0.556"), (1, "0.544"))
  (phrase, looped) = duets[duet]
  expect unlimited_peak(phrase, looped: looped).to_fixed(3) == expected
}

// The echoes of both players' earlier notes meet on the last knock. With one gate of the hands at
// full strength and the loop at 0.52, this reached 1.001.
test "a duet that a search for the loudest found stays under 0.97" {
  phrase: Phrase = [
    ("", 100, 29), ("d", 8103, 11), ("k", 9216, 75), ("", 11_526, 9), ("k", 8737, 54),
    ("k", 10_407, 20), ("", 307, 2), ("k", 6796, 17), ("k", 9105, 30), ("k", 783, 13),
  ]
  looped: Phrase = [
    ("sdhjk", 8508, 20), ("dk", 13_193, 72), ("fh", 2868, 13), ("h", 3638, 52), ("dj", 10_175, 6),
    ("fgj", 3888, 61), ("gj", 2021, 21), ("fghj", 243, 6), ("dfghj", 11_851, 9),
  ]
  expect unlimited_peak(phrase, looped: looped).to_fixed(3) == "0.963"
}

// A review found this, by choosing one chord after another to add the most to a single sample.
const loud_tune: Phrase = [
  ("k", 24_747, 59), ("k", 12_521, 45), ("k", 14_182, 43), ("k", 11_172, 39), ("k", 3953, 42),
  ("k", 9872, 39), ("k", 27_300, 38), ("k", 17_531, 62), ("k", 7580, 48), ("k", 9025, 39),
  ("k", 13_344, 42), ("k", 19_707, 41), ("k", 13_912, 42), ("k", 1941, 38),
]

const loud_loop: Phrase = [
  ("sfh", 9942, 39), ("asdfhj", 3194, 41), ("j", 15_074, 68), ("fh", 2189, 40), ("", 30_416, 14),
  ("fghj", 6224, 38), ("adfghj", 11_785, 38), ("dfhj", 8571, 47), ("dhj", 24_824, 38),
  ("fj", 4721, 41), ("dghj", 6864, 38), ("j", 30_014, 46), ("sdfghj", 2774, 50),
  ("ghj", 10_440, 40), ("sdfghj", 2186, 38),
]

test "a duet whose knocks and echoes all meet on one sample doesn't clip" {
  set_time_limit(2m)
  sound = unlimited(loud_tune, looped: loud_loop)
  expect peak(sound).to_fixed(3) == "1.037" and peak(limit(sound)).to_fixed(3) == "0.954"
}

test "that duet spends 771 pilgrims to record, and 1,237 to play" {
  var recorder = Instrument(Pilgrimage())
  recorder.command(:record)
  _ = play_on(edit recorder, loud_loop, 0)
  recorder.command(:record)
  var instrument = Instrument(Pilgrimage(), phrase: recorder.looper.phrase)
  instrument.command(:play)
  _ = play_on(edit instrument, loud_tune, 0)
  expect [recorder, instrument].map(it => everyone - it.pilgrimage.waiting) == [771, 1237]
}

// Tries each chord that adds some of `notes` to one that has `size` notes already. A chord is its
// notes played more softly, as instrument.tests checks.
fn loudest_chord(notes: [(List<F64>, List<F64>)], sound: [F64], echo: [F64], size: Int) -> F64 {
  var loudest = if size == 0 { 0.0 } else { (peak(sound) + peak(echo)) / F64(size).sqrt() }
  for i, (note, its_echo) in notes {
    more = loudest_chord(notes[i + 1..], mix(sound, note), mix(echo, its_echo), size + 1)
    loudest = max(loudest, more)
  }

  loudest
}

// Whether a knock and an echo fall together turns on a thousandth of the pace, which no sweep could
// follow. So this supposes that the loudest of each do.
test "at every half octave, every chord has room for its loudest echo on its loudest knock" {
  set_time_limit(4m)
  (pace, channel) = (dial.pace(F64(6 * each(0..=18))), each(0, 1))
  ticks = 256
  notes = Gate.all.map(gate => {
    sound = play([(gate.name, pace, ticks)], channel)
    (copy sound, echo_of(sound, channel))
  })

  silence = List.filled(ticks * tick_samples, 0.0)
  expect loudest_chord(notes, silence, silence, 0) < 1.0
}
