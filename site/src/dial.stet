// Turns the pointer's height into a pace. Each octave takes the same distance, and doubles the
// pace, from one pilgrim a second at the bottom to 512 at the top.
import ./tuning { Pace, fastest_pace, slowest_pace }

pub const octaves = 9
pub const top = 12.0 * F64(octaves)

// The pointer catches on each octave from this many semitones away, so that round numbers such as
// 2 and 256 are easy to find.
const catch_distance = 0.6

// A setting of the dial is in semitones above the slowest pace. `height` is 0 at the bottom and 1
// at the top, and may be beyond either.
pub fn setting_at(height: F64) -> F64 {
  setting = height.clamp(0.0, 1.0) * top
  octave = (setting / 12.0).round() * 12.0
  beyond = max((setting - octave).abs() - catch_distance, 0.0)
  octave + (beyond * 6.0 / (6.0 - catch_distance)).copysign(setting - octave)
}

pub fn stepped(setting: F64, semitones: Int) -> F64 {
  (setting.round() + F64(semitones)).clamp(0.0, top)
}

pub fn pace(setting: F64) -> Pace {
  (F64(slowest_pace) * (setting / 12.0).exp2()).round().to_int_clamped(slowest_pace, fastest_pace)
}

expect pace(setting_at(-0.2)) == 100 and pace(setting_at(1.2)) == 51_200
expect pace(setting_at(0.108)) == 200 and pace(setting_at(0.115)) == 200
expect pace(stepped(95.3, 1)) == 25_600
expect stepped(0.0, -1) == 0.0 and stepped(100.0, 12) == top

test "the pace rises with the pointer, and never jumps" {
  for i in 0..1000 {
    rise = setting_at(F64(i + 1) / 1000.0) - setting_at(F64(i) / 1000.0)
    expect 0.0 <= rise < 0.13
  }
}
