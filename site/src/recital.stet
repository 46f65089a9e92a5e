// The recital, which Listen starts. It plays the score in place of the player's hands, and spends
// real pilgrims.
import ./pacing
import ./score
import ./tuning { Gate }

// While it's playing, it chooses the gates and sets the pace.
pub var is_playing = false
pub var gates: List<Gate> = []

pub fn start() {
  @is_playing = true
  @gates = []
}

pub fn stop() { @is_playing = false }

task follow_score {
  run while @is_playing

  first_frame = await Window.next_frame()
  var now = first_frame
  while score.cue_at((now - first_frame) / 1000.0) is some(cue) {
    @gates = cue.gates
    pacing.follow_recital(cue.setting)
    now = await Window.next_frame()
  }

  stop()
}
