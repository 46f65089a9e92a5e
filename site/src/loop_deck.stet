// The Record and Play loop buttons, and what the looper is doing.
import ./controls
import ./looper { Command, Mode, Progress }
import ./performance
import ./taps { Timing }
import ./tuning { ticks_per_second }

pub view LoopDeck() {
  progress = performance.progress

  <div class="loop-deck" role="group" aria-label="Loop">
    <LoopButton
      command={:record}
      label="Record"
      shortcut="R"
      is_on={progress.mode.is_record_on()}
      is_enabled={performance.can_record}
    />
    <LoopButton
      command={:play}
      label="Play loop"
      shortcut="P"
      is_on={progress.mode == :playing}
      is_enabled={performance.can_loop}
    />
    <Readout progress={progress}/>
  </div>
}

view LoopButton(command: Command, label: Str, shortcut: Str, is_on: Bool, is_enabled: Bool) {
  <button
    class={command.name}
    aria-pressed={is_on}
    aria-keyshortcuts={shortcut}
    disabled={not is_enabled}
    data-timing={Timing.on_press.name}
    on.pointerdown={controls.pointer_down(event, :command_loop(command))}
    on.click={controls.click(event, :command_loop(command))}
  >
    {label}
    <span class="shortcut-hint" aria-hidden="true">{shortcut}</span>
  </button>
}

table state_text(mode: Mode, has_length: Bool) -> Str {
  :waiting   | _     => "Waiting for a gate"
  :recording | _     => "Recording"
  :playing   | _     => "Looping"
  :stopped   | true  => "Stopped"
  :stopped   | false => "No phrase yet"
}

view Readout(progress: Progress) {
  <div class="readout">
    <span class="state" role="status">{state_text(progress.mode, progress.length > 0)}</span>
    if progress.length > 0 {
      <span>"{(F64(progress.length) / F64(ticks_per_second)).to_fixed(1)} seconds"</span>
      <span class="spent">{progress.footfalls.with_noun("pilgrim")}</span>
    }
    <progress
      aria-label="How far the round has got"
      max={max(progress.length, 1)}
      value={progress.position}
    ></progress>
  </div>
}
