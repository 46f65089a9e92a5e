// Turns the pilgrimage into sound. This runs on the audio thread, where the same ticks that count
// the pilgrims make the samples, so the count and the sound can't drift apart.
import ./balance { Balance }
import ./bridge { Phase, has_walked, longest_step, spacing, stroll }
import ./looper { Command, Looper, plays_in_time }
import ./phrase { Phrase }
import ./pilgrimage { Pilgrimage, everyone, follows_the_hands, is_directed, is_settled }
import ./timber { Timber, sample_rate, tick_samples }
import ./tuning { Gate, Pace, one_a_second, per_second, slowest_pace, ticks_per_second }

part proofs/instrument

// What the player is asking for.
pub data Intent { gates: List<Gate>, pace: Pace, is_for_the_last: Bool = false }

pub type Instrument {
  pub readonly pilgrimage: Pilgrimage,
  pub readonly looper: Looper,
  intent: Intent,
  balance: Balance = Balance(),
  timbers: List<Timber>,
  // The latest tick's sound, left and right by turns, and how much of it has been played.
  stereo: List<F64>,
  played: Size,
}
  claim 0 < @played <= @stereo.size == 2 * tick_samples
  claim @timbers.size == Gate.all.size
  claim every i, timber in @timbers { Int(timber.gate) == i }
  // Nobody goes back.
  claim every method {
    @pilgrimage.arrived >= old @pilgrimage.arrived
      and @pilgrimage.waiting <= old @pilgrimage.waiting
  }
  // The last pilgrim waits for an intent that's meant for him, so the loop never sends him.
  claim every method {
    is_called = old @intent.is_for_the_last and not old @intent.gates.is_empty()
    if old @pilgrimage.waiting > 0 and not is_called { @pilgrimage.waiting > 0 }
  }
  claim every method except [play] { identical(@intent, old @intent) }
  // Nobody moves except as the sound is made.
  claim every pub method except [fill] { identical(@pilgrimage, old @pilgrimage) }

pub fn Instrument.new(take pilgrimage: Pilgrimage, take phrase: Phrase = Phrase()) -> Instrument {
  claim identical(result.pilgrimage, pilgrimage) and result.intent.gates.is_empty()
  claim result.is_at_rest()

  Instrument {
    intent: Intent { gates: [], pace: pilgrimage.by_hand.pace },
    pilgrimage,
    looper: Looper(phrase),
    timbers: Gate.all.map(gate => Timber(gate)),
    stereo: List.filled(2 * tick_samples, 0.0),
    played: 2 * tick_samples,
  }
}

pub fn Instrument.play(edit self, take intent: Intent) {
  claim identical(self, Instrument { ..old self, intent })

  @intent = intent
}

pub fn Instrument.command(edit self, command: Command) {
  claim identical(self, Instrument { ..old self, looper: @looper })

  @looper.obey(command)
}

// Fills a block of any size with the next samples, left and right by turns.
pub fn Instrument.fill(edit self, edit block: [F32]) {
  spec ticks = (old self).ticks_to_fill(block.size)
  claim @played == old @played + block.size - ticks * 2 * tick_samples
  claim has_played(old @pilgrimage, @pilgrimage, old @intent, ticks, (old self).is_solo())
  claim has_looped(old self, self, ticks)

  // A panic on the audio thread would end the sound, and stop everyone where they stand.
  claim never panics

  // Nobody is spent in silence, and there's no sound until somebody steps on.
  claim Timber.strike.calls.size == old @pilgrimage.waiting - @pilgrimage.waiting
  claim if (old self).is_at_rest() and @pilgrimage.waiting == old @pilgrimage.waiting {
    @is_at_rest() and every sample in block { sample == 0.0 }
  }

  for i, edit sample in block {
    invariant @played == old @played + i - (old self).ticks_to_fill(i) * 2 * tick_samples
    invariant has_played(
      old @pilgrimage,
      @pilgrimage,
      old @intent,
      (old self).ticks_to_fill(i),
      (old self).is_solo(),
    )
    invariant has_looped(old self, self, (old self).ticks_to_fill(i))
    invariant if (old self).is_at_rest() and @pilgrimage.waiting == old @pilgrimage.waiting {
      @is_at_rest() and every earlier in block[..i] { earlier == 0.0 }
    }

    if @played == @stereo.size {
      spec before = @pilgrimage
      @sound_tick()
      @played = 0
      proof plays_on(
        old @pilgrimage,
        before,
        @pilgrimage,
        @intent,
        (old self).ticks_to_fill(i),
        (old self).is_solo(),
      )
    }

    sample = F32(@stereo[@played])
    @played += 1
  }
}

fn Instrument.sound_tick(edit self) {
  claim @played == old @played
    and has_played(old @pilgrimage, @pilgrimage, old @intent, 1, (old self).is_solo())
  claim has_looped(old self, self, 1)

  // Each footfall strikes the planks once, nothing else does, and every bridge is then heard.
  claim Timber.strike.calls.size == old @pilgrimage.waiting - @pilgrimage.waiting
  claim Pilgrimage.tick.calls.size == 1
  claim before Timber.strike(_, footfall) {
    last Pilgrimage.tick returned footfalls and footfalls.get(Timber.strike.calls.size) == footfall
  }

  // Each is as heavy as the balance has it for the player who has that bridge.
  claim Balance.tick.calls.size == 1
  claim before Balance.tick(_, _, is_looping) { is_looping == (old @looper.mode == :playing) }
  claim before Timber.strike(_, footfall, sender, loudness) {
    sender == (if old @intent.gates.has(footfall.gate) { :hands } else { :looper })
      and Balance.tick called
      and last Balance.loudness(_, sender) returned loudness
  }

  claim before Timber.strike { Timber.ring never called }
  claim before Timber.ring(timber) {
    last Pilgrimage.tick returned footfalls
      and every footfall in footfalls { footfall.gate != timber.gate or timber.is_ringing }
  }

  claim every gate: Gate {
    any Timber.ring(timber) returned _ { timber.gate == gate }
  }

  claim if (old self).is_at_rest() and @pilgrimage.waiting == old @pilgrimage.waiting {
    @is_at_rest()
  }

  // A note that breaks a silence begins at its pitch, and doesn't slide up to it.
  is_silent = @pilgrimage.by_hand.gates.is_empty()
  pace = if is_silent { @intent.pace } else { glide(@pilgrimage.by_hand.pace, @intent.pace) }
  @pilgrimage.direct(@intent.gates, pace, is_for_the_last: @intent.is_for_the_last)
  prove if calls_the_last(old @pilgrimage, @intent) {
    @pilgrimage.by_hand.gates.has(@intent.gates[0])
      and @pilgrimage.by_hand.phase(@intent.gates[0]) == spacing
  }

  spec directed = @pilgrimage
  is_looping = @looper.mode == :playing
  footfalls = @looper.tick(edit @pilgrimage)
  proof plays_one_tick(old @pilgrimage, directed, @pilgrimage, @intent, (old self).is_solo())
  @balance.tick(@pilgrimage, is_looping)
  for footfall in footfalls {
    sender = @pilgrimage.keeper(footfall.gate)
    @timbers[Int(footfall.gate)].strike(footfall, sender, @balance.loudness(sender))
  }

  @stereo.fill(0.0)
  for gate in Gate.all {
    @timbers[Int(gate)].ring(per_second(@pilgrimage.rate(gate)), edit @stereo)
  }
}

// The pointer reports in jumps, so the pace goes only part of the way in each tick.
fn glide(from: Pace, to: Pace) -> Pace {
  claim min(from, to) <= result <= max(from, to)
  claim result != from or from == to

  if from < to { from + (to - from).ceil_div(12) } else { from - (from - to).ceil_div(12) }
}

spec fn Instrument.is_at_rest(self) -> Bool {
  @timbers.all(timber => not timber.is_ringing) and @stereo.all(sample => sample == 0.0)
}

// What's left of the latest tick's sound is used up first.
spec fn Instrument.ticks_to_fill(self, samples: Int) -> Int {
  max((samples - (2 * tick_samples - @played)).ceil_div(2 * tick_samples), 0)
}

// No loop is playing, and none can start without a command.
spec fn Instrument.is_solo(self) -> Bool { @looper.mode == :stopped }

// The loop goes by the ticks alone, however they're divided among blocks and intents.
spec fn has_looped(before: Instrument, after: Instrument, ticks: Int) -> Bool {
  if ticks == 0 { return identical(after.looper, before.looper) }
  plays_in_time(before.looper, after.looper, after.pilgrimage, ticks)
}

// What this many ticks of one intent do to the pilgrimage. It rules the gates that it holds, and in
// a solo, the others too.
spec fn has_played(
  before: Pilgrimage,
  after: Pilgrimage,
  intent: Intent,
  ticks: Int,
  is_solo: Bool,
) -> Bool {
  if ticks == 0 { return identical(after, before) }
  (slow, fast) = paces(before, intent)
  after.by_hand.gates == intent.gates
    and after.is_for_the_last == intent.is_for_the_last
    and slow <= after.by_hand.pace <= fast
    and after.waiting <= before.waiting
    and (after.waiting == 0 or not calls_the_last(before, intent))
    and (is_settled(after) or not (is_solo and is_settled(before)))
    and every gate: Gate {
      (from, to) = (before.bridge(gate), after.bridge(gate))
      if is_solo or intent.gates.has(gate) {
        most = stroll + gate.rate(if before.waiting == 0 { slowest_pace } else { fast })
        has_admitted(before, after, intent, ticks, gate)
          and has_walked(from, to, ticks * stroll, ticks * most)
      } else {
        has_walked(from, to, ticks * stroll, ticks * longest_step)
      }
    }
}

// All of the others are across, and this intent breaks the silence for him.
spec fn calls_the_last(before: Pilgrimage, intent: Intent) -> Bool {
  before.waiting == 1
    and before.arrived == everyone - 1
    and before.by_hand.gates.is_empty()
    and intent.is_for_the_last
    and not intent.gates.is_empty()
}

// The pace slides from where it was toward the intent's, unless the intent breaks a silence.
spec fn paces(before: Pilgrimage, intent: Intent) -> (Pace, Pace) {
  from = if before.by_hand.gates.is_empty() { intent.pace } else { before.by_hand.pace }
  (min(from, intent.pace), max(from, intent.pace))
}

// A shut gate lets nobody on. Until only the last is left, an open one lets a pilgrim on at each
// beat, at a rate between those of the two paces, which is exact if they're the same. A bridge
// that's taken from the loop may miss one beat, and is then ready for all the rest.
spec fn has_admitted(
  before: Pilgrimage,
  after: Pilgrimage,
  intent: Intent,
  ticks: Int,
  gate: Gate,
) -> Bool {
  if not intent.gates.has(gate) {
    return after.bridge(gate).boarded == before.bridge(gate).boarded
  }

  (slow, fast) = paces(before, intent)
  is_ready = after.bridge(gate).is_ready(after.by_hand.phase(gate))
  missed = if is_ready and not finds_room(before, gate) { spacing } else { 0 }
  after.waiting <= 1
    or ((is_ready or not finds_room(before, gate))
      and ticks * gate.rate(slow) - missed
        <= beaten(before, after, gate)
        <= ticks * gate.rate(fast))
}

// Counts `spacing` for each pilgrim who has stepped on, and adds the part of a beat that's left
// over.
spec fn beaten(before: Pilgrimage, after: Pilgrimage, gate: Gate) -> Int {
  stepped = after.bridge(gate).boarded - before.bridge(gate).boarded
  stepped * spacing + after.by_hand.phase(gate) - first_phase(before, gate)
}

// A gate that breaks the hands' silence has its first beat at once, if the way is clear.
spec fn first_phase(before: Pilgrimage, gate: Gate) -> Phase {
  is_at_once = before.by_hand.gates.is_empty() and before.is_clear()
  if is_at_once { spacing } else { before.by_hand.phase(gate) }
}

// Nobody whom the loop has just sent will be in the way of the hands' next beat at this gate.
spec fn finds_room(before: Pilgrimage, gate: Gate) -> Bool {
  before.bridge(gate).is_ready(first_phase(before, gate))
}
