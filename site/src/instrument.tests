import math { tau }
import ./pilgrimage { everyone }
import ./timber { sample_rate, sound_between }

fn playing(gates: [Gate], pace: Pace) -> Instrument {
  var instrument = Instrument(Pilgrimage())
  instrument.play(Intent { gates, pace })
  instrument
}

fn record_stereo(edit instrument: Instrument, samples: Size) -> List<F32> {
  var block = List.filled(2 * samples, F32(0.0))
  instrument.fill(edit block)
  block
}

fn record_second(edit instrument: Instrument) -> List<F64> {
  block = record_stereo(edit instrument, sample_rate)
  List.filled_by(sample_rate, i => F64(block[2 * i] + block[2 * i + 1]) / 2.0)
}

fn power(sound: [F64]) -> F64 { math.dot(sound, sound) / F64(sound.size) }

// The share of a sound's power that's at one frequency.
fn share_at(sound: [F64], hertz: Int) -> F64 {
  var real = 0.0, imaginary = 0.0
  for i, sample in sound {
    angle = tau * F64(i * hertz % sample_rate) / F64(sample_rate)
    real += sample * angle.cos()
    imaginary += sample * angle.sin()
  }

  2.0 * (real.hypot(imaginary) / F64(sound.size)).powi(2) / power(sound)
}

// The time in milliseconds of each sound that comes after a twentieth of a second of quiet.
fn knocks(sound: [F64]) -> List<Int> {
  var times = List<Int>(), last_loud = -sample_rate
  for i, sample in sound {
    if sample.abs() < 0.01 { continue }
    if i - last_loud > sample_rate / 20 { times.push(i * 1000 / sample_rate) }
    last_loud = i
  }

  times
}

test "there's no sound without a footfall" {
  var shut = playing([], 25_600)
  expect power(record_second(edit shut)) == 0.0

  var deserted = Instrument(Pilgrimage(arrived: everyone))
  deserted.play(Intent { gates: Gate.all, pace: 25_600 })
  expect power(record_second(edit deserted)) == 0.0
}

test "each pilgrim makes one knock, and walks on in silence" {
  var instrument = playing([:k], 200)
  expect knocks(record_second(edit instrument)) == [0, 250, 500, 750]
  instrument.play(Intent { gates: [], pace: 200 })
  expect power(record_second(edit instrument)[5000..]) == 0.0
  expect instrument.pilgrimage.crossing() == 4
}

test "at every gate, each pilgrim knocks on their own beat" {
  // A knock takes about a tenth of a millisecond to be noticed, so the one at 888.9 is at 889.
  (gate, times) = each(
    (Gate.a, "0 1000 2000"),
    (Gate.s, "0 889 1777 2666"),
    (Gate.d, "0 800 1600 2400"),
    (Gate.f, "0 750 1500 2250"),
    (Gate.g, "0 666 1333 2000 2666"),
    (Gate.h, "0 600 1200 1800 2400"),
    (Gate.j, "0 533 1066 1600 2133 2666"),
    (Gate.k, "0 500 1000 1500 2000 2500"),
  )
  var instrument = playing([gate], 100), sound = List<F64>()
  for _ in 0..3 { sound.append(record_second(edit instrument)) }
  expect knocks(sound).map(time => "{time}").join(" ") == times
  expect knocks(sound).size == instrument.pilgrimage.crossing()
}

test "no bridge is left out of a chord, which is just its notes played more softly" (
  chosen: List<Gate>,
  pace: Pace,
) {
  gates = Gate.all.filter(gate => chosen.has(gate))
  var chord = playing(gates, pace)
  var left_over = record_stereo(edit chord, 1000).map(it => F64(it) * F64(gates.size).sqrt())
  for gate in gates {
    var note = playing([gate], pace)
    sound = record_stereo(edit note, 1000)
    expect sound.any(sample => sample > 0.05)
    for i, sample in sound { left_over[i] -= F64(sample) }
  }

  expect left_over.all(sample => sample.abs() < 0.000_001)
}

test "a note's pitch is the number who stepped on in that second" {
  (gate, pace, hertz) = each(
    (Gate.a, 11_000, 110),
    (Gate.s, 16_000, 180),
    (Gate.d, 40_080, 501),
    (Gate.f, 24_825, 331),
    (Gate.g, 25_600, 384),
    (Gate.h, 26_400, 440),
    (Gate.j, 40_000, 750),
    (Gate.k, 51_200, 1024),
  )
  var instrument = playing([gate], pace)
  sound = record_second(edit instrument)
  expect everyone - instrument.pilgrimage.waiting == hertz
  expect share_at(sound, hertz) > 0.05
  expect share_at(sound, hertz - 1) + share_at(sound, hertz + 1) < 0.001
  expect math.sum(List.filled_by(12, i => share_at(sound, (i + 1) * hertz))) > 0.98
}

test "a high note is clean, though its footfalls land between samples" {
  // Rounding these to whole samples would repeat every eight footfalls, and add a tone at 896.
  var instrument = playing([:k], 51_200)
  expect share_at(record_second(edit instrument), 896) < 0.000_02
}

test "two against three rises into a perfect fifth" {
  var instrument = playing([:a, :g], 200)
  expect knocks(record_second(edit instrument)) == [0, 333, 500, 666]
  instrument.play(Intent { gates: [:a, :g], pace: 20_000 })
  _ = record_second(edit instrument)
  sound = record_second(edit instrument)
  expect share_at(sound, 200) > 0.15 and share_at(sound, 300) > 0.15
}

test "every pace can be heard, and none reaches 0.72 before the echo" {
  gates = Gate.all[..each(1, 3, 8)]
  for octave in 0..=9 {
    var instrument = playing(gates, 100 << octave)
    peak = record_stereo(edit instrument, 12_000).map(it => F64(it).abs()).max() else 0.0
    expect 0.1 < peak < 0.72
  }
}

test "no change of chord or pace reaches 0.72 before the echo" (
  moves: List<(List<Gate>, Pace, u8)>,
) {
  var instrument = Instrument(Pilgrimage())
  for (chosen, pace, length) in moves {
    instrument.play(Intent { gates: Gate.all.filter(gate => chosen.has(gate)), pace })
    expect record_stereo(edit instrument, 8 * Int(length)).all(sample => sample.abs() < 0.72)
  }
}

test "a slide from one end to the other settles within half a second" {
  (from, to) = each((100, 51_200), (51_200, 100))
  var instrument = playing([:a], from)
  _ = record_stereo(edit instrument, 1)
  instrument.play(Intent { gates: [:a], pace: to })
  _ = record_stereo(edit instrument, sample_rate / 2)
  expect instrument.pilgrimage.by_hand.pace == to
}

test "the sound is the same in blocks of any size" (sizes: List<u8>) {
  var whole = playing([:a, :j], 30_000), pieces = playing([:a, :j], 30_000)
  var joined = List<F32>()
  for size in sizes { joined.append(record_stereo(edit pieces, size)) }
  expect joined == record_stereo(edit whole, joined.size / 2)
}

test "a held gate keeps its rate while another comes and goes between the blocks" {
  var instrument = Instrument(Pilgrimage()), block = List.filled(256, F32(0.0))
  intents = List.filled_by(375, i => Intent { gates: [Gate.h, :a][..1 + i % 2], pace: 26_400 })
  expect count_one_second(edit instrument, intents, edit block, :h, 26_400) == 440
}

// Records one intent for this many seconds, and then a rest, and leaves that looping.
fn looping(gates: [Gate], pace: Pace, seconds: F64, rest: F64) -> Instrument {
  var instrument = playing(gates, pace)
  instrument.command(:record)
  _ = record_stereo(edit instrument, (seconds * F64(sample_rate)).to_int_clamped(0, 1_000_000))
  instrument.play(Intent { gates: [], pace })
  _ = record_stereo(edit instrument, (rest * F64(sample_rate)).to_int_clamped(0, 1_000_000))
  instrument.command(:record)
  instrument
}

test "the loop knocks on its own beats in every round, with nobody touching the instrument" {
  var instrument = looping([:a, :g], 200, 0.9, 1.1)
  instrument.play(Intent { gates: [], pace: 51_200 })
  for _ in 0..10 {
    expect knocks(record_second(edit instrument) + record_second(edit instrument))
      == [0, 333, 500, 666]
  }

  expect instrument.pilgrimage.waiting == 999_945
  instrument.command(:stop)
  expect knocks(record_second(edit instrument)).is_empty()
}

test "a note over a looped note makes two pitches, each from its own pace" {
  var instrument = looping([:a], 11_000, 0.7, 0.0)
  instrument.play(Intent { gates: [:d], pace: 25_600 })
  _ = record_second(edit instrument)
  before = instrument.pilgrimage.waiting
  sound = record_second(edit instrument)
  expect before - instrument.pilgrimage.waiting == 110 + 320
  expect share_at(sound, 110) > 0.01 and share_at(sound, 320) > 0.05
  harmonics = List.filled_by(20, i => share_at(sound, (i + 1) * 110))
    + List.filled_by(10, i => share_at(sound, (i + 1) * 320))
  expect math.sum(harmonics) > 0.98
}

const quarter_second = 94  // This is in ticks.

// Holds these gates for so many quarter seconds, and gives each bridge's own loudness in each, in
// dB.
fn hold(edit instrument: Instrument, gates: [Gate], pace: Pace, quarters: Int) -> List<List<F64>> {
  instrument.play(Intent { gates, pace })
  var heard = List.filled(Gate.all.size, List<F64>())
  for _ in 0..quarters {
    var powers = List.filled(Gate.all.size, 0.0)
    for _ in 0..quarter_second {
      before = copy instrument.timbers
      _ = record_stereo(edit instrument, tick_samples)
      for i, timber in instrument.timbers {
        if timber.is_ringing { powers[i] += power(sound_between(before[i], timber)) }
      }
    }

    for i, total in powers { heard[i].push(10.0 * total.log10()) }
  }

  heard
}

fn hold_alone(gates: [Gate], pace: Pace, quarters: Int) -> List<List<F64>> {
  var instrument = Instrument(Pilgrimage())
  hold(edit instrument, gates, pace, quarters)
}

// The least and the most that one bridge is softer than it was, leaving out the quarter seconds in
// which it's silent both times.
fn softer_by(gate: Gate, heard: [List<F64>], was: [List<F64>]) -> (F64, F64) {
  var drops = List<F64>()
  for i, now in heard[Int(gate)] {
    then = was[Int(gate)][i]
    if max(now, then) > -60.0 { drops.push(then - now) }
  }

  (drops.min() else panic("nothing was heard"), drops.max() else panic("nothing was heard"))
}

fn is_softer_by(drop: F64, gate: Gate, heard: [List<F64>], was: [List<F64>]) -> Bool {
  (least, most) = softer_by(gate, heard, was)
  drop - 0.05 < least and most < drop + 0.05
}

fn is_as_loud(gate: Gate, heard: [List<F64>], was: [List<F64>]) -> Bool {
  (least, most) = softer_by(gate, heard, was)
  -0.2 < least and most < 0.2
}

// What one note gives way over the loop, in dB. Within 1 counts as the same.
const one_note = 0.45

fn looping_the_walk() -> Instrument { looping([:a, :g], 200, 0.9, 1.1) }
fn looping_the_chord() -> Instrument { looping([:a, :d, :g], 12_800, 2.0, 0.0) }

test "my D is as loud over three rounds of the walk as it is with no loop" {
  var instrument = looping_the_walk()
  heard = hold(edit instrument, [:d], 25_600, 24)
  expect is_softer_by(one_note, :d, heard, hold_alone([:d], 25_600, 24))
}

// Lets go of what was recorded, and leaves the loop to itself for a moment.
fn let_go(edit instrument: Instrument) { _ = hold(edit instrument, [], 25_600, 1) }

test "one note of mine is as loud over the chord as it is with no loop" {
  gate = each(Gate.h, Gate.s, Gate.f, Gate.j, Gate.k)
  var instrument = looping_the_chord()
  let_go(edit instrument)
  heard = hold(edit instrument, [gate], 25_600, 9)
  expect is_softer_by(one_note, gate, heard, hold_alone([gate], 25_600, 9))
}

test "a looped bass note stays as it was while my chords come and go" {
  var instrument = looping([:a], 12_800, 2.0, 0.0)
  let_go(edit instrument)
  var left_alone = copy instrument
  as_played = hold_alone([:a], 12_800, 4)
  for second in 0..6 {
    heard = hold(edit instrument, if second % 2 == 0 { [:d, :f, :h] } else { [] }, 25_600, 4)
    expect heard[0] == hold(edit left_alone, [], 25_600, 4)[0]
    (least, most) = softer_by(:a, heard, as_played)
    expect 5.0 < least and most < 6.0
  }
}

test "each knock of a slow phrase is the same in every round, and up to 6 dB softer than I played it" {
  // A round is eight quarter seconds, so these knocks fall at the same places in each.
  var instrument = Instrument(Pilgrimage())
  instrument.command(:record)
  (gates, pace) = ([Gate.a, :g], each(100, 200, 800))
  as_played = hold(edit instrument, gates, pace, 4)
  _ = hold(edit instrument, [], pace, 4)
  instrument.command(:record)

  var first_round = List<List<F64>>()
  for round in 0..10 {
    heard = hold(edit instrument, [], pace, 4)
    _ = hold(edit instrument, [], pace, 4)
    if round == 0 { first_round = heard }
    for gate in gates {
      (least, most) = softer_by(gate, heard, as_played)
      expect 0.0 < least and most < 6.0 and is_as_loud(gate, heard, first_round)
    }
  }
}

test "a chord of mine is equally loud during the walk and its rest, and a little softer than alone" {
  (gates, drop) = each(([Gate.s, :f][..], 2.8), ([Gate.s, :f, :h][..], 3.75), (Gate.all[..], 5.1))
  var instrument = looping_the_walk()
  heard = hold(edit instrument, gates, 25_600, 16)
  expect is_softer_by(drop, :s, heard, hold_alone(gates, 25_600, 16))
}

test "a bridge that I take from the chord is as loud as alone, and the others stay as they were" {
  var instrument = looping_the_chord()
  let_go(edit instrument)
  before = hold(edit instrument, [], 25_600, 8)
  heard = hold(edit instrument, [:a], 25_600, 8)

  // Other pilgrims cross than would alone, and each has a tread of their own.
  (least, most) = softer_by(:a, heard, hold_alone([:a], 25_600, 8))
  expect one_note - 0.2 < least and most < one_note + 0.2
  expect is_as_loud(:d, heard, before) and is_as_loud(:g, heard, before)

  waiting = instrument.pilgrimage.waiting
  for _ in 0..10 { _ = record_stereo(edit instrument, sample_rate) }
  expect waiting - instrument.pilgrimage.waiting == 6080
}

test "once the loop is stopped, a chord is as loud as it ever was" {
  var instrument = looping_the_chord()
  let_go(edit instrument)
  instrument.command(:stop)
  let_go(edit instrument)
  var never_looped = Instrument(instrument.pilgrimage)
  heard = hold(edit instrument, [:a, :d, :g], 12_800, 4)
  (least, most) =
    softer_by(each(Gate.a, Gate.d, Gate.g), heard, hold(edit never_looped, [:a, :d, :g], 12_800, 4))
  expect -1e-6 < least and most < 1e-6
}

test "the loop's last footfall, which stops it, is as soft as its others" {
  var instrument = Instrument(
    Pilgrimage(arrived: everyone - 2),
    phrase: looping([:a], 200, 0.2, 0.8).looper.phrase,
  )
  instrument.command(:play)
  (least, most) = softer_by(:a, hold(edit instrument, [], 200, 1), hold_alone([:a], 200, 1))
  expect instrument.looper.mode == :stopped
  expect 1.0 < least and most < 6.0
}

test "a chord that comes in as the loop stops treads softly for a moment" {
  var instrument = playing([:a, :d, :g], 12_800)
  instrument.command(:record)
  _ = record_stereo(edit instrument, 375 * tick_samples)
  instrument.command(:record)
  instrument.play(Intent { gates: [:k], pace: 12_800 })
  _ = record_stereo(edit instrument, 376 * tick_samples)
  instrument.command(:play)
  instrument.play(Intent { gates: [:s, :f, :h], pace: 12_800 })
  for (ticks, peak) in [(5, "0.060"), (369, "0.332")] {
    sound = record_stereo(edit instrument, ticks * tick_samples)
    expect sound.map(sample => F64(sample).abs()).max()?.to_fixed(3) == peak
  }

  expect everyone - instrument.pilgrimage.waiting == 1745
}
