// The short piece that the page can play by itself. Two against three rises into a fifth, sings
// "Michael, Row the Boat Ashore", and eases its last chord back down into footsteps.
import ./tuning { Gate }

const beat_seconds = 0.5

// The dial's settings for 2 and for 256 a second.
const low = 12.0
const high = 96.0

// The keys that are held, for how many beats, and the setting that the dial slides to meanwhile.
type Chord { keys: Text, beats: F64, setting: F64 }

const chords = phrase("a 4, ag 8", low)
  + phrase("ag 28, ag 5, - 2", high)
  + phrase("a 1, d 1, adg 1.5, ad 0.5, adg 0.5, adh 1.5, adg 2, ad 1, adg 1, afh 4, adg 2", high)
  + phrase("ad 1, adg 1, dg 1.5, d 0.5, af 0.5, ad 1.5, s 2, a 1, s 1, ad 2, s 2, a 2", high)
  + phrase("adgk 4", high)
  + phrase("adg 26, adg 8", low)

fn phrase(text: Str, setting: F64) -> List<Chord> {
  text.split(',').list().map(chord => {
    (keys, some(beats)) = chord.trim().cut(' ') else panic("a chord has a length")
    Chord { keys, beats: beats.to_float() else panic("a length is a number"), setting }
  })
}

pub data Cue { gates: List<Gate>, setting: F64 }

// What's being played this far into the piece, or none once it's over.
pub fn cue_at(seconds: F64) -> Cue? {
  var beat = seconds / beat_seconds, from = low
  for chord in chords {
    if beat < chord.beats {
      return Cue {
        gates: Gate.all.filter(gate => chord.keys.contains(gate.name)),
        setting: from + (chord.setting - from) * beat / chord.beats,
      }
    }

    beat -= chord.beats
    from = chord.setting
  }

  none
}

expect cue_at(0.0) == Cue { gates: [:a], setting: 12.0 }
expect cue_at(13.0) == Cue { gates: [:a, :g], setting: 54.0 }
expect cue_at(29.0) == Cue { gates: [:a, :f, :h], setting: 96.0 }
expect cue_at(58.0) is not none and cue_at(60.0) is none
