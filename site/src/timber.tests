import ./tuning { one_a_second }

// At this rate a pilgrim walks a whole number of units in half a sample.
const rate = 256 * one_a_second
const half_sample = rate / (2 * tick_samples)

// What one bridge added to the sound in the tick that took its timber from `before` to `after`.
pub fn sound_between(before: Timber, after: Timber) -> List<F64> {
  var timber = Timber { ..after, sag: before.sag }, stereo = List.filled(2 * tick_samples, 0.0)
  timber.mix_into(edit stereo)
  stereo
}

// Four ticks of one knock, in the left ear.
fn knock_after(half_samples: Int) -> List<F64> {
  var timber = Timber(:a), sound = List<F64>()
  walked = rate - half_samples * half_sample
  timber.strike(Footfall { gate: :a, number: 0, rate, walked }, :hands, 1.0)
  for _ in 0..4 {
    var stereo = List.filled(2 * tick_samples, 0.0)
    timber.ring(256.0, edit stereo)
    for i in 0..tick_samples { sound.push(stereo[2 * i]) }
  }

  sound
}

test "a later footfall makes the same knock just that much later, even at the end of a tick" {
  first = knock_after(0)
  expect first.any(sample => sample > 0.1)
  for half_samples in 0..2 * tick_samples {
    early = List.filled(half_samples / 2, 0.0) + first
    late = List.filled(half_samples.ceil_div(2), 0.0) + first
    for i, sample in knock_after(half_samples) {
      expect (sample - (early[i] + late[i]) / 2.0).abs() < 1e-9
    }
  }
}
