// Says in words what the open gates sound like.
import ./tuning { Gate, Pace, Rate, one_a_second, rate_text }

// How the ear takes footfalls, from this many a second upward.
pub table Register | from: Int | label: Str {
  footsteps        | 1         | "footsteps"
  patter           | 8         | "a patter"
  hum              | 24        | "a hum"
  pitch            | 80        | "a clear pitch"
}

fn register_of(rate: Rate) -> Register {
  Register.all.last_where(register => rate >= register.from * one_a_second)
    else panic("no rate is below one a second")
}

// The gates' rates in their lowest terms, such as 2 and 3.
fn proportions(gates: [Gate]) -> List<Text> {
  var divisor = 0
  for gate in gates { divisor = divisor.gcd(gate.beats) }
  gates.map(gate => "{gate.beats / divisor}")
}

table chord_name(ratio: Str) -> Str {
  "1:2"               => "an octave"
  "2:3"               => "a perfect fifth"
  "3:4"               => "a perfect fourth"
  "4:5"               => "a major third"
  "5:6" or "27:32"    => "a minor third"
  "3:5"               => "a major sixth"
  "5:8"               => "a minor sixth"
  "8:9" or "9:10"     => "a whole tone"
  "15:16"             => "a semitone"
  "8:15"              => "a major seventh"
  "9:16"              => "a minor seventh"
  "27:40"             => "a wolf fifth"
  "32:45"             => "a tritone"
  "2:3:4" or "3:4:6"  => "an open fifth"
  "4:5:6" or "3:4:5" or "5:6:8" or "4:5:6:8" or "3:4:5:6" => "a major chord"
  "10:12:15" or "12:15:20" or "15:20:24" or "12:15:20:24" or "27:32:40" => "a minor chord"
  "6:8:9" or "8:9:12" => "a suspended chord"
  else                => "a chord"
}

pub data Description { headline: Text, hint: Text }

// The gates are in order, from the slowest. Sliding does nothing to a pace that's held.
pub fn describe(gates: [Gate], pace: Pace, is_pace_held: Bool = false) -> Description? {
  quicken = if is_pace_held { "Drag up the gauge" } else { "Slide upward" }
  slacken = if is_pace_held { "Drag down the gauge" } else { "Ease it down" }
  rate = (try gates.first()).rate(pace)
  register = register_of(rate)
  if gates.size == 1 {
    hint = if register == :pitch {
      "Open a second gate beside it."
    } else {
      "{quicken}, and the stream thickens."
    }

    return Description { headline: "{rate_text(rate)} a second: {register.label}", hint }
  }

  chord = chord_name(proportions(gates).join(":"))
  rhythm = proportions(gates).join(" against ")
  if register == :pitch {
    Description { headline: "{rhythm}: {chord}", hint: "{slacken} to hear the feet inside it." }
  } else {
    Description {
      headline: "{rhythm}: {register.label}",
      hint: "{quicken}, and it becomes {chord}.",
    }
  }
}

expect describe([], 200) is none
expect describe([:h], 26_400)?.headline == "440 a second: a clear pitch"
expect describe([:g], 1599)?.headline == "24.0 a second: a patter"
expect describe([:g], 1600)?.headline == "24 a second: a hum"
expect describe([:f, :h, :k], 25_600)?.headline == "4 against 5 against 6: a major chord"
expect describe([:d, :g, :j], 200)?.hint == "Slide upward, and it becomes a minor chord."

test "every pair of gates has a name" {
  for i, low in Gate.all {
    for high in Gate.all[i + 1..] {
      expect chord_name(proportions([low, high]).join(":")) != "a chord"
    }
  }
}
