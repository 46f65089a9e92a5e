// The lines at the foot of the picture, which say what's sounding and what to try next.
import ./hands
import ./harmony { describe }
import ./performance

pub view Subtitle() {
  if performance.latest.waiting > 1
      and describe(hands.open_gates, hands.touch.pace) is some(sound) {
    <div class="subtitle">
      <p class="headline">{sound.headline}</p>
      <p class="hint">{sound.hint}</p>
    </div>
  }
}
