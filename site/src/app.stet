// A Million Footsteps: an instrument whose every sound is a pilgrim stepping onto a bridge.
import widgets/dialog
import ./gauge { Gauge }
import ./keyboard { Keyboard }
import ./cards { TitleCards }
import ./controls
import ./pacing
import ./performance
import ./picture { Picture }
import ./saves
import ./space_bar
import ./speakers { BrowserSpeakers, Speakers }
import ./subtitle { Subtitle }
import ./taps

with Speakers = BrowserSpeakers {}

// Nobody is called back from the far bank unless the player has agreed.
claim before performance.begin_again() { dialog.confirm returned true }

// Nor is the device's count lowered without that. The claims in `saves` cover its other two writes.
claim before saves.clear_device() { dialog.confirm returned true }
claim never uses Storage.set except [saves.keep_in_tab, saves.advance_device, saves.clear_device]

view Page() {
  <main
    id="instrument"
    class="dark"
    tabindex="-1"
    on.mount={
      space_bar.watch_the_focus()
      taps.listen()
    }
    on.keydown={controls.key_down(event)}
    on.keyup={controls.key_up(event)}
    on.pointermove={controls.slide(event)}
    on.pointerup={controls.pointer_up(event)}
    on.pointercancel={controls.pointer_up(event)}
  >
    <div
      class="screen"
      class.is-pace-held={pacing.is_held}
      on.pointerdown={controls.press_picture(event)}
      on.pointermove={}
      on.contextmenu.prevent={}
    >
      <Picture/>
      <Gauge/>
      <TitleCards/>
      <Subtitle/>
    </div>
    <Keyboard/>
    <dialog.ConfirmDialog/>
  </main>
}
