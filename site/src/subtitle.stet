// The lines at the foot of the picture, which say what's sounding and what to try next.
import ./controls
import ./hands
import ./harmony { describe }
import ./pacing
import ./performance
import ./recital

// After this many have crossed, the player is taken to know how to open a gate.
const practiced = 5000

pub view Subtitle() {
  if performance.latest.waiting == 0 { return }

  if not performance.has_begun {
    <Invitation/>
  } else if performance.latest.waiting > 1 {
    description = describe(hands.open_gates, pacing.pace, is_pace_held: pacing.is_held)
    if description is some(sound) {
      hint = if recital.is_playing { "Open any gate to take over." } else { sound.hint }
      <Lines headline={sound.headline} hint={hint}/>
    } else if performance.progress.mode == :playing {
      <LoopLines/>
    } else if performance.latest.arrived < practiced and not recital.is_playing {
      how = if pacing.is_held { "set the pace on the gauge" } else { "slide slowly up the picture" }
      <Lines headline="Hold a key to open its gate." hint="Try A and G together, and {how}."/>
    }
  }
}

// The player can't change the loop's pace, so the usual hints would mislead.
view LoopLines() {
  sound = describe(performance.looped_gates, performance.latest.by_loop.pace) else return

  <Lines headline={sound.headline} hint="That's the loop. Open a gate to play over it."/>
}

view Lines(headline: Str, hint: Str) {
  <div class="subtitle">
    <p class="headline">{headline}</p>
    <p class="hint">{hint}</p>
  </div>
}

// This is low in the picture, so that the pointer starts out at a walking pace.
view Invitation() {
  // If the picture heard this press, it would take a moving mouse for a drag, and lose the click.
  <div class="subtitle invitation" on.pointerdown={event.stop_propagation()}>
    <div class="choices">
      <button class="primary" on.click={controls.begin()}>
        if performance.latest.arrived == 0 { "Begin" } else { "Go on" }
      </button>
      <button
        disabled={not performance.can_play_recital}
        on.click={
          controls.begin()
          controls.toggle_recital()
        }
      >
        "Listen first"
      </button>
    </div>
    <p class="hint">"Turn your sound on. The keys A S D F G H J K open the gates."</p>
  </div>
}
