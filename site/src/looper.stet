// Records a phrase, and plays it round and round as a second player. It goes by the same ticks as
// the pilgrims, so nothing that the page does can put it out of time.
import ./phrase { Phrase, is_one_tick_longer, longest }
import ./pilgrimage { Footfall, Pilgrimage, follows_the_hands }
import ./tuning { Gate, ticks_per_second }

// Record is `waiting` from its press until a gate is open.
pub type Mode = stopped | waiting | recording | playing

pub fn Mode.is_record_on(self) -> Bool { self is :waiting | :recording }

// The first two are the buttons, which each turn on and off.
pub type Command = record | play | stop

pub type Looper {
  pub readonly mode: Mode = :stopped,
  // This is empty until a recording has been kept.
  pub readonly phrase: Phrase,
  // The recording that's under way.
  pub readonly draft: Phrase = Phrase(),
  // How many ticks of this round have been played. It's 0 only before the first round begins.
  pub readonly position: Int = 0,
}
  claim (@draft.length() > 0) == (@mode == :recording) and @draft.length() < longest
  claim 0 <= @position <= @phrase.length()
  claim if @mode == :playing { @phrase.length() > 0 } else { @position == 0 }

pub fn Looper.new(take phrase: Phrase = Phrase()) -> Looper { Looper { phrase } }

pub fn Looper.obey(edit self, command: Command) {
  // The phrase is lost only to a finished recording of half a second or more, which loops at once.
  spec is_kept = command == :record and 2 * old @draft.length() >= ticks_per_second
  claim identical(@phrase, if is_kept { old @draft } else { old @phrase })
  claim if is_kept { @mode == :playing and @position == 0 }
  claim if command == :stop { @mode == :stopped }
  claim if command == :record and not old @mode.is_record_on() { @mode == :waiting }
  claim if command == :record and old @mode.is_record_on() and not is_kept { @mode == :stopped }
  claim if command == :play and old @mode == :playing { @mode == :stopped }
  claim if command == :play and old @mode == :stopped and @phrase.length() > 0 {
    @mode == :playing and @position == 0
  }

  claim if command == :play and (old @mode.is_record_on() or old @phrase.length() == 0) {
    identical(self, old self)
  }

  match (command, @mode) {
    (:record, :stopped | :playing) => {
      self = Looper { phrase: @phrase, mode: :waiting, draft: Phrase(number: @phrase.number + 1) }
    }
    (:record, _) if 2 * @draft.length() >= ticks_per_second => {
      self = Looper { phrase: @draft, mode: :playing }
    }
    (:play, :stopped) => if @phrase.length() > 0 { @mode = :playing }
    (:play, :waiting | :recording) => {}
    else => self = Looper(@phrase)
  }
}

// Lets one tick of the pilgrimage pass, with the loop playing in it or the hands being recorded.
pub fn Looper.tick(edit self, edit pilgrimage: Pilgrimage) -> List<Footfall> {
  claim plays_in_time(old self, self, pilgrimage, 1)
  claim if pilgrimage.waiting <= 1 { @mode == :stopped and identical(@phrase, old @phrase) }

  // The hands win every bridge that they want, and have them all while the loop is stopped.
  claim every gate: Gate {
    if old @mode == :stopped or old pilgrimage.by_hand.gates.has(gate) {
      follows_the_hands(old pilgrimage, pilgrimage, gate)
    }
  }

  // From the first open gate, each tick of the hands is recorded, until there are 30 seconds.
  claim if pilgrimage.waiting > 1 and (old self).is_recording(old pilgrimage) {
    hands = old pilgrimage.by_hand
    is_full = old @draft.length() + 1 == longest
    taken = if is_full { @phrase } else { @draft }
    is_one_tick_longer(old @draft, taken, hands.gates, hands.pace, result.size)
      and @mode == (if is_full { :playing } else { :recording })
      and (is_full or identical(@phrase, old @phrase))
  } else {
    identical(@phrase, old @phrase) and @draft.length() == 0
  }

  @direct(edit pilgrimage)
  footfalls = pilgrimage.tick()
  if pilgrimage.waiting <= 1 {
    @obey(:stop)
  } else if @is_recording(pilgrimage) {
    @mode = :recording
    @draft.add_tick(pilgrimage.by_hand.gates, pilgrimage.by_hand.pace, footfalls.size)
    if @draft.length() == longest { self = Looper { phrase: @draft, mode: :playing } }
  }

  footfalls
}

// Lets time pass with nobody listening. A loop or a recording gets every tick. Without one, a tab
// may have been hidden for hours, but its bridges were empty after the first few seconds.
pub fn Looper.pass(edit self, edit pilgrimage: Pilgrimage, ticks: Size) {
  var left = ticks
  while left > 0 and @mode != :stopped {
    _ = @tick(edit pilgrimage)
    left -= 1
  }

  if left > 0 {
    @direct(edit pilgrimage)
    pilgrimage.pass(min(left, 20 * ticks_per_second))
  }
}

fn Looper.direct(edit self, edit pilgrimage: Pilgrimage) {
  // A loop starts from silence. Until it does, the bridges that it used follow the hands' pace.
  if @position == 0 { pilgrimage.direct_loop([], pilgrimage.by_hand.pace) }
  if @mode != :playing { return }

  tick = if @position == @phrase.length() { 0 } else { @position }
  pilgrimage.direct_loop(@phrase.gates_at(tick), @phrase.pace_at(tick))
  @position = tick + 1
}

fn Looper.is_recording(self, pilgrimage: Pilgrimage) -> Bool {
  @mode == :recording or (@mode == :waiting and not pilgrimage.by_hand.gates.is_empty())
}

// What the page shows. While Record is on, `length` and `footfalls` are the recording's so far.
pub data Progress { mode: Mode = :stopped, length: Int = 0, footfalls: Int = 0, position: Int = 0 }

pub fn Looper.progress(self) -> Progress {
  shown = if @mode.is_record_on() { @draft } else { @phrase }
  Progress { mode: @mode, length: shown.length(), footfalls: shown.footfalls, position: @position }
}

// The phrase is large, so it's given only to someone who has another.
pub fn Looper.phrase_unless(self, known: Int) -> Phrase? {
  if @phrase.number == known { none } else { @phrase }
}

// After one or more ticks, a loop is just that much further round, and is asking for what was
// recorded at that moment. A stopped one stays stopped, and asks for nothing.
pub spec fn plays_in_time(
  before: Looper,
  after: Looper,
  pilgrimage: Pilgrimage,
  ticks: Int,
) -> Bool {
  if before.mode == :stopped {
    return after.mode == :stopped
      and identical(after.phrase, before.phrase)
      and pilgrimage.by_loop.gates.is_empty()
  }

  if before.mode != :playing or pilgrimage.waiting <= 1 { return true }
  tick = (before.position + ticks - 1) % before.phrase.length()
  after.mode == :playing
    and identical(after.phrase, before.phrase)
    and after.position == tick + 1
    and pilgrimage.by_loop.gates == before.phrase.gates_at(tick)
    and pilgrimage.by_loop.pace == before.phrase.pace_at(tick)
}
