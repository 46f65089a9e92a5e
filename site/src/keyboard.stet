// The keys, the tally and the buttons under the picture.
import ./controls
import ./hands
import ./loop_deck { LoopDeck }
import ./pacing
import ./performance
import ./pilgrimage { everyone }
import ./recital
import ./taps { Timing }
import ./tuning { Gate, rate_text }

pub view Keyboard() {
  <footer class="keyboard">
    <div class="keys" role="group" aria-label="Gates">
      for gate in Gate.all { <Key gate={gate}/> }
    </div>
    <div class="bar">
      <Tally/>
      <LoopDeck/>
      <Buttons/>
    </div>
    if performance.is_silent {
      <p class="silent" role="status">
        "This browser can't make sound here, so they cross in silence."
      </p>
    } else if performance.is_paused {
      <p class="silent" role="status">
        "The browser has paused the sound, so they wait. Open a gate to go on."
      </p>
    }
  </footer>
}

view Key(gate: Gate) {
  letter = gate.name.upper_ascii()
  is_looped = performance.looped_gates.has(gate) and not hands.open_gates.has(gate)
  pace = if is_looped { performance.latest.by_loop.pace } else { pacing.pace }

  <button
    class="key"
    class.is-looped={is_looped}
    aria-label="Gate {letter}"
    aria-pressed={hands.open_gates.has(gate)}
    // A finger that's still down can't start a page's sound, so this steers it to Begin. Chromium
    // sends its press all the same, which starts the page and may be silent until it lifts.
    disabled={not performance.has_begun}
    data-timing={Timing.on_press.name}
    data-space-props=""
    on.pointerdown={controls.pointer_down(event, :open_gate(gate))}
    // Having this handler keeps the gate held while the pointer is dragged off the key.
    on.pointermove={}
    on.click={controls.click(event, :open_gate(gate))}
    on.contextmenu.prevent={}
  >
    <span class="ratio">{gate.ratio}</span>
    <span class="letter">{letter}</span>
    <span class="rate">{rate_text(gate.rate(pace))}</span>
  </button>
}

view Tally() {
  <dl class="tally">
    <div><dt>"Waiting"</dt><dd>{performance.latest.waiting.with_commas()}</dd></div>
    <div><dt>"Crossing"</dt><dd>{performance.latest.crossing().with_commas()}</dd></div>
    <div><dt>"Arrived"</dt><dd>{performance.latest.arrived.with_commas()}</dd></div>
  </dl>
}

view Buttons() {
  <div class="buttons">
    <div class="held-pace">
      if pacing.is_held {
        <button title="Let the pace follow the pointer again" on.click={pacing.free()}>
          "Pace held"
        </button>
      }
    </div>
    <button
      class="prop"
      aria-pressed={hands.is_propping}
      aria-keyshortcuts="Space"
      // A player may lift all of their fingers together, so this can't wait for one to lift.
      data-timing={Timing.early_click.name}
      on.click={hands.toggle_propping()}
    >
      "Prop open"
      <span class="shortcut-hint" aria-hidden="true">"space"</span>
    </button>
    <button
      aria-pressed={recital.is_playing}
      disabled={not performance.can_play_recital}
      on.click={controls.toggle_recital()}
    >
      "Listen"
    </button>
    <button
      disabled={performance.latest.waiting == everyone}
      on.click={controls.ask_to_begin_again()}
    >
      "Begin again"
    </button>
  </div>
}
