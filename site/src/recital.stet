// Plays the score in place of the player's hands. It spends real pilgrims.
import ./hands
import ./performance
import ./score

// The last footfall is left to the player.
pub live can_play = performance.latest.waiting > 1

pub fn toggle() {
  performance.wake()
  performance.send(:stop)
  if hands.is_guided { hands.shut_gates() } else { hands.begin_guiding() }
}

task follow_score {
  run while hands.is_guided

  start = await Window.next_frame()
  var now = start
  while score.cue_at((now - start) / 1000.0) is some(cue) {
    hands.guide(cue)
    now = await Window.next_frame()
  }

  hands.shut_gates()
}
