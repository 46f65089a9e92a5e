// Plays written passages on the instrument, and measures their level. That's their peak with the
// echo, and before the limiter, which would hide a level that had been raised.
import ./instrument { Instrument, Intent }
import ./pilgrimage { Pilgrimage }
import ./speakers { echo_of }
import ./timber { tick_samples }
import ./tuning { Gate, Pace }

// The keys that are held, at what pace, and for how many ticks.
pub type Passage = List<(Text, Pace, Int)>

// What the hands play, over a loop that starts along with them. A solo has none.
pub data Piece { hands: Passage, looped: Passage = [] }

// What one speaker gets from the instrument, without the echo.
pub fn play(edit instrument: Instrument, passage: Passage, channel: Int) -> List<F64> {
  var sound = List<F64>()
  for (keys, pace, ticks) in passage {
    instrument.play(Intent { gates: Gate.all.filter(gate => keys.contains(gate.name)), pace })
    var block = List.filled(2 * tick_samples * ticks, F32(0.0))
    instrument.fill(edit block)
    for i in channel..block.size by 2 { sound.push(F64(block[i])) }
  }

  sound
}

// An instrument that has just finished recording this, and so is looping it.
pub fn having_recorded(passage: Passage) -> Instrument {
  var instrument = Instrument(Pilgrimage())
  instrument.command(:record)
  _ = play(edit instrument, passage, 0)
  instrument.command(:record)
  instrument
}

// A silent instrument with everyone waiting, which is about to start a loop of this.
pub fn about_to_loop(passage: Passage) -> Instrument {
  var instrument = Instrument(Pilgrimage(), phrase: having_recorded(passage).looper.phrase)
  instrument.command(:play)
  expect (instrument.looper.mode == :playing) == not passage.is_empty()
  instrument
}

pub fn Piece.sound(self, channel: Int) -> List<F64> {
  var instrument = about_to_loop(@looped)
  play(edit instrument, @hands, channel)
}

// Both speakers' samples, with their echoes.
pub fn Piece.before_the_limiter(self) -> List<F64> {
  [0, 1].flat_map(channel => with_echo(@sound(channel), channel))
}

pub fn Piece.level(self) -> F64 { peak(@before_the_limiter()) }

pub fn with_echo(sound: [F64], channel: Int) -> List<F64> { mix(sound, echo_of(sound, channel)) }

pub fn peak(sound: [F64]) -> F64 {
  var loudest = 0.0
  for sample in sound { loudest = max(loudest, sample.abs()) }
  loudest
}

pub fn mix(a: [F64], b: [F64]) -> List<F64> { List.filled_by(a.size, i => a[i] + b[i]) }
