// The eight gates, and how many pilgrims each lets through in a second.

// Time passes in ticks. One tick is 128 samples of sound, at 48,000 samples a second.
pub const ticks_per_second = 375

// A gate is named for the key that opens it. While the first lets 24 pilgrims through, each of the
// others lets its own number of `beats` through, which makes a major scale in just intonation.
pub table Gate | beats: Int | ratio: Str {
  a            | 24         | "1:1"
  s            | 27         | "9:8"
  d            | 30         | "5:4"
  f            | 32         | "4:3"
  g            | 36         | "3:2"
  h            | 40         | "5:3"
  j            | 45         | "15:8"
  k            | 48         | "2:1"
}

pub const slowest_pace = 100
pub const fastest_pace = 51_200

// How many pilgrims the first gate lets through in a hundred seconds.
pub type Pace = Int where slowest_pace <= it <= fastest_pace

// The Rate of one pilgrim a second. It's this large so that every gate's rate is a whole number,
// and no rounding can put two bridges out of tune.
pub const one_a_second = 2400

pub type Rate = Int where one_a_second <= it <= 1024 * one_a_second

pub fn Gate.rate(self, pace: Pace) -> Rate { @beats * pace }

pub fn per_second(rate: Rate) -> F64 { F64(rate) / F64(one_a_second) }

// The number a second, which has no decimal places only if it's exactly whole.
pub fn rate_text(rate: Rate) -> Text {
  places = if rate % one_a_second == 0 { 0 } else if rate < 10 * one_a_second { 2 } else { 1 }
  per_second(rate).to_fixed(places)
}

// At every pace, the gates' rates are in these simple ratios to the first one's.
pub proof fn ratios_are_exact(pace: Pace) {
  spec first = Gate.a.rate(pace)
  claim Gate.s.rate(pace) * 8 == first * 9
  claim Gate.d.rate(pace) * 4 == first * 5
  claim Gate.f.rate(pace) * 3 == first * 4
  claim Gate.g.rate(pace) * 2 == first * 3
  claim Gate.h.rate(pace) * 3 == first * 5
  claim Gate.j.rate(pace) * 8 == first * 15
  claim Gate.k.rate(pace) == first * 2
}

expect per_second(Gate.a.rate(200)) == 2.0
expect per_second(Gate.g.rate(200)) == 3.0
expect per_second(Gate.k.rate(fastest_pace)) == 1024.0

test "the ratio that's written on each key is its gate's" {
  for gate in Gate.all {
    common = gate.beats.gcd(Gate.a.beats)
    expect gate.ratio == "{gate.beats / common}:{Gate.a.beats / common}"
  }
}
