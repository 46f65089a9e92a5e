// The loudest pieces that sweeps and searches have found, each with its level.
import ./passages { Piece, about_to_loop, having_recorded, mix, peak, play }
import ./pilgrimage { everyone }
import ./speakers { limit }

const steady_chord = Piece { hands: [("ghjk", 3662, 3750)] }

test "the loudest steady chord has the level that Chromium gives, and the limiter leaves it alone" {
  set_time_limit(2m)
  sound = steady_chord.before_the_limiter()
  expect peak(sound).to_fixed(2) == "0.72"
  expect peak(mix(limit(sound), sound.map(sample => -sample))) < 0.0001
}

const change_of_chord = Piece {
  hands: [("asfhjk", 8849, 606), ("adgjk", 3663, 41), ("ghk", 3661, 169), ("ghjk", 3664, 189)],
}

test "the level of the loudest change of chord is under 1" {
  set_time_limit(2m)
  expect change_of_chord.level() < 1.0
}

const two_steady_chords = Piece { hands: [("dfgh", 5276, 3750)], looped: [("jk", 6377, 750)] }

test "the level of the loudest two steady chords is under 1" {
  set_time_limit(2m)
  expect two_steady_chords.level() < 1.0
}

const note_over_a_chord = Piece { hands: [("j", 2942, 3750)], looped: [("ghk", 3662, 750)] }

test "the level of the loudest steady note, over the loudest chord beside it, is 0.75" {
  set_time_limit(2m)
  expect note_over_a_chord.level().to_fixed(2) == "0.75"
}

// In these two, a chord starts a fifth of a millisecond after the other player's last feet have
// fallen.
const hands_on_the_loops_heels = Piece {
  hands: [
    ("", 100, 14), ("gj", 13_377, 131), ("sh", 4861, 64), ("adghj", 3274, 24),
    ("asfhj", 1769, 2), ("j", 1607, 19), ("", 100, 10), ("hjk", 100, 3),
  ],
  looped: [
    ("adfgh", 5788, 143), ("fjk", 5384, 68), ("j", 1625, 33), ("hk", 3468, 13), ("sk", 5647, 4),
    ("dfg", 7742, 3), ("", 100, 3),
  ],
}

const loop_on_the_hands_heels = Piece {
  hands: [
    ("", 100, 23), ("j", 3613, 151), ("asjk", 2183, 26), ("gk", 3101, 24), ("gh", 3924, 56),
    ("dfhk", 124, 1), ("sdfg", 187, 1), ("", 348, 4),
  ],
  looped: [
    ("hjk", 9177, 170), ("asfk", 113, 3), ("dfg", 16_998, 15), ("dfhj", 8559, 16),
    ("", 22_627, 78), ("hjk", 100, 3), ("adhjk", 5273, 1),
  ],
}

test "the level is under 1 when a chord comes right on the heels of the other player's" {
  expect each(hands_on_the_loops_heels, loop_on_the_hands_heels).level() < 1.0
}

const changing_chords = Piece {
  hands: [
    ("", 100, 2), ("sdfghk", 211, 13), ("sdf", 1463, 143), ("ghj", 100, 10),
    ("sfhjk", 46_744, 6), ("sfjk", 30_511, 84), ("", 9939, 25), ("dfghjk", 131, 8),
  ],
  looped: [
    ("sfhk", 6328, 213), ("fk", 6649, 31), ("sfjk", 6802, 16), ("dfgh", 5060, 10),
    ("dfgh", 6786, 18), ("gk", 1774, 1), ("sdk", 100, 2),
  ],
}

const more_changing_chords = Piece {
  hands: [
    ("asdfk", 1502, 25), ("dfg", 37_988, 97), ("fghj", 927, 65), ("fgk", 27_791, 81),
    ("dfjk", 14_712, 15), ("", 845, 5), ("sdfg", 100, 7),
  ],
  looped: [
    ("a", 100, 1), ("", 100, 12), ("hk", 6213, 145), ("gk", 6905, 102), ("sjk", 10_087, 7),
    ("sdfghjk", 5928, 22), ("sk", 241, 1), ("g", 51_169, 4), ("g", 50_991, 1),
  ],
}

test "the level is far under 1 when both players keep changing large chords" {
  (piece, level) = each((changing_chords, "0.556"), (more_changing_chords, "0.544"))
  expect piece.level().to_fixed(3) == level
}

const meeting_echoes = Piece {
  hands: [
    ("", 100, 29), ("d", 8103, 11), ("k", 9216, 75), ("", 11_526, 9), ("k", 8737, 54),
    ("k", 10_407, 20), ("", 307, 2), ("k", 6796, 17), ("k", 9105, 30), ("k", 783, 13),
  ],
  looped: [
    ("sdhjk", 8508, 20), ("dk", 13_193, 72), ("fh", 2868, 13), ("h", 3638, 52), ("dj", 10_175, 6),
    ("fgj", 3888, 61), ("gj", 2021, 21), ("fghj", 243, 6), ("dfghj", 11_851, 9),
  ],
}

test "the level is 0.963 when the echoes of both players' notes meet on the last knock" {
  expect meeting_echoes.level().to_fixed(3) == "0.963"
}

// Each of its chords was chosen in turn to add the most to a single sample.
const limited_duet = Piece {
  hands: [
    ("k", 24_747, 59), ("k", 12_521, 45), ("k", 14_182, 43), ("k", 11_172, 39), ("k", 3953, 42),
    ("k", 9872, 39), ("k", 27_300, 38), ("k", 17_531, 62), ("k", 7580, 48), ("k", 9025, 39),
    ("k", 13_344, 42), ("k", 19_707, 41), ("k", 13_912, 42), ("k", 1941, 38),
  ],
  looped: [
    ("sfh", 9942, 39), ("asdfhj", 3194, 41), ("j", 15_074, 68), ("fh", 2189, 40), ("", 30_416, 14),
    ("fghj", 6224, 38), ("adfghj", 11_785, 38), ("dfhj", 8571, 47), ("dhj", 24_824, 38),
    ("fj", 4721, 41), ("dghj", 6864, 38), ("j", 30_014, 46), ("sdfghj", 2774, 50),
    ("ghj", 10_440, 40), ("sdfghj", 2186, 38),
  ],
}

test "the limiter brings a duet whose level is 1.037 down to 0.954" {
  set_time_limit(2m)
  sound = limited_duet.before_the_limiter()
  expect peak(sound).to_fixed(3) == "1.037" and peak(limit(sound)).to_fixed(3) == "0.954"
}

test "that duet spends 771 pilgrims to record, and 1,237 to play" {
  recorder = having_recorded(limited_duet.looped)
  var instrument = about_to_loop(limited_duet.looped)
  _ = play(edit instrument, limited_duet.hands, 0)
  expect [recorder, instrument].map(it => everyone - it.pilgrimage.waiting) == [771, 1237]
}
