// Gives a number from 0 to just under 1 that looks random, but is always the same for the same
// arguments. So a pilgrim keeps their tread and their clothes without anything being stored.
pub fn scatter(index: Int, salt: Int) -> F64 {
  var bits = (u32.wrap(index) *% 0x9e37_79b1) +% (u32.wrap(salt + 1) *% 0x85eb_ca6b)
  bits = (bits ^ (bits >> 16)) *% 0x7feb_352d
  bits = (bits ^ (bits >> 15)) *% 0x846c_a68b
  F64(bits >> 8) / 16_777_216.0
}

test "the numbers are spread evenly" {
  numbers = List.filled_by(10_000, i => scatter(i, 3))
  expect numbers.all(number => 0.0 <= number < 1.0)
  for tenth in 0..10 {
    expect 900 < numbers.count(number => (number * 10.0).floor() == F64(tenth)) < 1100
  }
}
