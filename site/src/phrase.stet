// What was recorded: the open gates and the pace at each tick.
import ./pilgrimage { Headcount, everyone }
import ./tuning { Gate, Pace, ticks_per_second }

pub const longest = 30 * ticks_per_second

// A phrase is copied off the audio thread while that is playing. So each tick is just two numbers,
// and the gates are listed only when they change.
pub type Phrase {
  // Each phrase has the next number after the one that it replaces.
  pub readonly number: Int,
  chords: List<List<Gate>> = [],
  chord_numbers: List<Int> = [],
  paces: List<Pace> = [],
  // How many stepped on while it was recorded.
  pub readonly footfalls: Int = 0,
}
  claim @chord_numbers.size == @paces.size <= longest
  claim every number in @chord_numbers { 0 <= number < @chords.size }
  claim 0 <= @footfalls <= @paces.size * everyone

pub fn Phrase.new(number: Int = 0) -> Phrase { Phrase { number } }

// This is in ticks.
pub fn Phrase.length(self) -> Int { @paces.size }

pub fn Phrase.gates_at(self, tick: Int) -> [Gate] {
  require 0 <= tick < @length()

  @chords[@chord_numbers[tick]]
}

pub fn Phrase.pace_at(self, tick: Int) -> Pace {
  require 0 <= tick < @length()

  @paces[tick]
}

pub fn Phrase.add_tick(edit self, gates: [Gate], pace: Pace, footfalls: Headcount) {
  proved require @length() < longest
  claim is_one_tick_longer(old self, self, gates, pace, footfalls)

  if @chords.last() is not some(chord) or chord != gates { @chords.push(gates) }
  @chord_numbers.push(@chords.size - 1)
  @paces.push(pace)
  @footfalls += footfalls
}

pub spec fn is_one_tick_longer(
  before: Phrase,
  after: Phrase,
  gates: [Gate],
  pace: Pace,
  footfalls: Int,
) -> Bool {
  end = before.length()
  after.length() == end + 1
    and after.gates_at(end) == gates
    and after.pace_at(end) == pace
    and after.footfalls == before.footfalls + footfalls
    and every tick in 0..end {
      after.gates_at(tick) == before.gates_at(tick) and after.pace_at(tick) == before.pace_at(tick)
    }
}
