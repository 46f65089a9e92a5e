// The level has to stay under 1 without the limiter's help. These sweep and draw what's played, and
// loudest.tests has what searches have found.
import random
import ./dial
import ./passages { Passage, Piece, having_recorded, mix, peak, play, with_echo }
import ./speakers { echo_of }
import ./timber { tick_samples }
import ./tuning { Gate, ticks_per_second }

test "the level of G H J K is under 1 for ten seconds, at any pace that reads 36.6" {
  set_time_limit(2m)
  expect Piece { hands: [("ghjk", each(3655..3665), 10 * ticks_per_second)] }.level() < 1.0
}

fn draw_passage(seed: Int) -> Passage {
  var rng = random.new(seed)
  List.filled_by(
    12,
    _ => (
      Gate.all.filter(_ => rng.below(2) == 0).map(gate => gate.name).join(""),
      dial.pace(dial.top * rng.float()),
      1 + rng.below(150),
    ),
  )
}

test "the level of a drawn solo is under 1" {
  set_time_limit(2m)
  expect Piece { hands: draw_passage(each(0..20)) }.level() < 1.0
}

test "the level of a drawn duet is under 1" {
  set_time_limit(2m)
  seed = each(0..20)
  expect Piece { hands: draw_passage(seed), looped: draw_passage(100 + seed) }.level() < 1.0
}

test "the level is under 1 as A S D F slides from 1 to 512 over a loop of the loudest chord" {
  set_time_limit(2m)
  slide: Passage = List.filled_by(109, semitone => ("asdf", dial.pace(F64(semitone)), 30))
  expect Piece { hands: slide, looped: [("ghjk", 3662, 2 * ticks_per_second)] }.level() < 1.0
}

// The chord's knocks all fall together every 246 ticks, so these try places throughout that bar.
test "the level is under 1 as a loop starts and stops under the loudest chord" {
  set_time_limit(2m)
  ticks = 300 + 4 * each(0..62)
  var instrument = having_recorded([("asdf", 5276, 300), ("", 5276, 20)]), sound = List<F64>()
  instrument.command(:stop)
  for i, length in [ticks, ticks, 62] {
    expect (instrument.looper.mode == :playing) == (i == 1)
    sound.append(play(edit instrument, [("ghjk", 3662, length)], 1))
    instrument.command(:play)
  }

  expect peak(with_echo(sound, 1)) < 1.0
}

// Tries each chord that adds some of `notes` to one that has `size` notes already. A chord is its
// notes played more softly, as instrument.tests checks.
fn loudest_chord(notes: [(List<F64>, List<F64>)], sound: [F64], echo: [F64], size: Int) -> F64 {
  var loudest = if size == 0 { 0.0 } else { (peak(sound) + peak(echo)) / F64(size).sqrt() }
  for i, (note, its_echo) in notes {
    more = loudest_chord(notes[i + 1..], mix(sound, note), mix(echo, its_echo), size + 1)
    loudest = max(loudest, more)
  }

  loudest
}

// Whether a knock and an echo fall together turns on a thousandth of the pace, which no sweep could
// follow. So this supposes that the loudest of each do.
test "at every half octave, every chord has room for its loudest echo on its loudest knock" {
  set_time_limit(4m)
  (pace, channel) = (dial.pace(F64(6 * each(0..=18))), each(0, 1))
  ticks = 256
  notes = Gate.all.map(gate => {
    sound = Piece { hands: [(gate.name, pace, ticks)] }.sound(channel)
    (copy sound, echo_of(sound, channel))
  })

  silence = List.filled(ticks * tick_samples, 0.0)
  expect loudest_chord(notes, silence, silence, 0) < 1.0
}
