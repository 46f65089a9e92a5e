// Keeps the instrument running. The pilgrimage and the looper live on the audio thread. At each
// frame the page sends that the player's intent and commands, and gets back a copy to show.
import browser
import runs
import sound
import ./hands
import ./instrument { Instrument }
import ./looper { Command, Looper, Progress }
import ./phrase { Phrase }
import ./pilgrimage { Pilgrimage, everyone }
import ./saves
import ./speakers { Output }
import ./tuning { Gate, ticks_per_second }

pub var latest = Pilgrimage(arrived: saves.load())
pub var has_begun = false
pub var is_silent = false
pub var is_paused = false

var output: Output? = none

pub var progress = Progress {}

// Beginning again makes a new instrument, which is given this copy of the phrase.
var kept_phrase = Phrase()

var unsent: List<Command> = []

// The last footfall is left to the player.
pub live can_play_recital = @latest.waiting > 1
pub live can_record = @has_begun and @latest.waiting > 1
pub live can_loop = @can_record and @progress.length > 0 and not @progress.mode.is_record_on()

// The loop's gates shut at the next tick after it stops, which may not come while the sound is
// paused.
pub live looped_gates: List<Gate> = if @progress.mode == :playing {
  @latest.by_loop.gates
} else {
  []
}

// A browser allows sound only after a click or a key press, and may suspend it later, so every
// press calls this.
pub fn wake() {
  if @output is none { @output = speakers.open() }
  @has_begun = true
  resume()
}

pub fn send(command: Command) { @unsent.push(command) }

// Shuts both players' gates, and drops an unfinished recording.
pub fn hush() {
  hands.shut_gates()
  send(:stop)
}

pub fn begin_again() {
  hands.reset()
  @unsent = []
  @progress = Looper(@kept_phrase).progress()
  @has_begun = false
  @is_silent = false
  @latest = Pilgrimage()
  saves.clear_device()
}

action resume() {
  overlap if running

  if @output is some(output) and output.context.state != :running {
    await output.context.resume() catch _ {}
  }
}

// While the browser has the sound suspended, nobody moves. It has to stay that way from one look to
// the next, since even an ordinary start takes a moment.
task watch_for_pauses {
  run while @output is not none

  context = @output?.context else panic("this runs only while there's an output")
  loop {
    was_running = context.state == :running
    await sleep(1s)
    @is_paused = not was_running and context.state != :running
  }
}

task perform {
  run while @has_begun

  if @output is some(output) { await perform_aloud(output) }
  @is_silent = true
  await perform_silently()
}

// This returns only if the audio thread can't be started.
fn perform_aloud(to: Output) {
  (arrived, first_phrase) = (@latest.arrived, @kept_phrase)
  var (node, instrument) = await sound.keep(
    to.context,
    () => Instrument(Pilgrimage(arrived: arrived), phrase: first_phrase),
    Instrument.fill,
    channels: 2,
  ) else return
  node.connect(to.valley)
  loop {
    (intent, commands, known) = (hands.intent, take_unsent(), @kept_phrase.number)
    (pilgrimage, loop_progress, new_phrase) = await instrument.run((edit it) => {
      it.play(intent)
      for command in commands { it.command(command) }
      (it.pilgrimage, it.looper.progress(), it.looper.phrase_unless(known))
    })

    show(pilgrimage)
    show_loop(loop_progress, new_phrase)
    await next_frame_or_change(intent.gates)
  }
}

// With no audio thread, the page's own clock moves the pilgrims.
fn perform_silently() {
  var pilgrimage = copy @latest, looper = Looper(@kept_phrase), ticks = 0
  start = Clock.monotonic()
  loop {
    intent = hands.intent
    pilgrimage.direct(intent.gates, intent.pace, is_for_the_last: intent.is_for_the_last)
    for command in take_unsent() { looper.obey(command) }
    show_loop(looper.progress(), looper.phrase_unless(@kept_phrase.number))
    await next_frame_or_change(pilgrimage.by_hand.gates)
    due = (Clock.monotonic() - start).ms() * ticks_per_second / 1000
    if due == ticks { continue }

    looper.pass(edit pilgrimage, due - ticks)
    ticks = due
    show(copy pilgrimage)
  }
}

fn take_unsent() -> List<Command> { replace(edit @unsent, []) }

// A key is passed on at once, since waiting for a frame would make the instrument feel slow.
fn next_frame_or_change(gates: [Gate]) {
  await runs.race(
    () => { _ = await Window.next_frame() },
    () => {
      await until hands.intent.gates != gates or not @unsent.is_empty()
    },
  )
}

fn show(take pilgrimage: Pilgrimage) {
  hands.mark_heard(pilgrimage.by_hand.gates)
  if pilgrimage.waiting < @latest.waiting { saves.advance_device(everyone - pilgrimage.waiting) }
  @latest = pilgrimage
}

fn show_loop(loop_progress: Progress, take new_phrase: Phrase?) {
  @progress = loop_progress
  if new_phrase is some(found) { @kept_phrase = found }
}

// A reload keeps the count, and finds that those who were on the bridges have arrived. This saves
// as the page opens too, so that a tab that's never played still has a count of its own.
task save_count {
  restart on @latest.waiting

  saves.keep_in_tab(everyone - @latest.waiting)
}

// The last footfall takes a press of its own. If the page is busy, this may run long after the
// crowd has landed, and the last pilgrim waits until it has.
task shut_gates_before_the_last {
  run while @latest.waiting == 1

  hands.shut_gates_behind_the_crowd()
}

tested claim if hands.intent.is_for_the_last { @latest.waiting <= 1 }

// Pilgrims aren't spent while nobody is watching.
task shut_gates_when_hidden {
  loop {
    await Window.wait_for(["visibilitychange"])
    if not Window.is_visible() { hush() }
  }
}
