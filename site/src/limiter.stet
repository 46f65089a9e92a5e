// Rounds off the rare sample that would clip. It goes by that sample alone, so it has no delay, and
// the sound on either side is left as it is.

// The curve is for samples from -reach to reach. A louder one comes out as those do.
pub const reach = 2.0

// What each sample becomes, at every hundredth. A browser draws straight lines between the points.
pub fn curve() -> List<F32> {
  claim result.size == 401
  claim every point in result { -1.0 < point < 1.0 }
  claim every i in 110..=290 { result[i] == F32(F64(i - 200) / 100.0) }

  List.filled_by(401, i => F32(limited(F64(i - 200) / 100.0)))
}

const knee = 0.9
const room = 0.09

// Above the knee it bends smoothly, toward a height that it never gets to.
fn limited(sample: F64) -> F64 {
  over = sample.abs() - knee
  if over <= 0.0 { return sample }
  height = knee + room * over / (over + room)
  if sample < 0.0 { -height } else { height }
}
