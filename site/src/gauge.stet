// The scale up the side of the picture, which shows the dial and sets it.
import ./controls
import ./dial
import ./harmony { Register }
import ./pacing
import ./performance
import ./tuning { Gate, rate_text }

pub view Gauge() {
  <div
    id="gauge"
    class.is-over={performance.latest.waiting <= 1}
    role="slider"
    tabindex="0"
    aria-label="Pace"
    aria-orientation="vertical"
    aria-valuemin="0"
    aria-valuemax={dial.top}
    aria-valuenow={pacing.setting.round()}
    aria-valuetext="{rate_text(Gate.a.rate(pacing.pace))} a second at the first gate"
    on.pointerdown={controls.press_gauge(event)}
    // Having this handler keeps the drag going when the pointer strays off the gauge.
    on.pointermove={}
  >
    for octave in 0..=dial.octaves {
      <span class="octave" style.bottom="{percent(12.0 * F64(octave))}%">"{1 << octave}"</span>
    }
    for register in Register.all {
      <span class="register" style.bottom="{percent(12.0 * F64(register.from).log2() + 3.0)}%">
        {register.label}
      </span>
    }
    <span class="level" style.height="{percent(pacing.setting)}%"></span>
    <span class="needle" style.bottom="{percent(pacing.setting)}%"></span>
  </div>
}

fn percent(setting: F64) -> F64 { 100.0 * setting / dial.top }
