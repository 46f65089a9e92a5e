// A Million Footsteps: an instrument whose every sound is a pilgrim stepping onto a bridge.
import widgets/dialog
import ./keyboard { Keyboard }
import ./controls
import ./picture { Picture }
import ./speakers { BrowserSpeakers, Speakers }

with Speakers = BrowserSpeakers {}

view Page() {
  <main
    id="instrument"
    class="dark"
    tabindex="-1"
    on.keydown={controls.key_down(event)}
    on.keyup={controls.key_up(event)}
    on.pointerup={controls.pointer_up(event)}
    on.pointercancel={controls.pointer_up(event)}
  >
    <div class="screen">
      <Picture/>
    </div>
    <Keyboard/>
    <dialog.ConfirmDialog/>
  </main>
}
