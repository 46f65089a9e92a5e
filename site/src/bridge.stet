// One floating bridge: when a pilgrim may step on, and where everyone on it is.
import ./tuning { Rate, one_a_second, ticks_per_second }

// The least distance from one pilgrim to the next. Distances are in a unit that makes a Rate of one
// a second cover exactly this much in a second.
pub const spacing = one_a_second * ticks_per_second
pub const length = 480 * spacing

// How far an unhurried pilgrim walks in a tick, which gets them across in 16 seconds.
pub const stroll = 30 * one_a_second

// Nobody walks further than this in a tick. It's under a hundredth of the bridge.
pub const longest_step = stroll + 1024 * one_a_second

// How far someone is from the gate. No value of this type is off the bridge.
pub type Place = Int where 0 <= it < length

// This grows by a gate's rate at each tick, and a beat falls whenever it passes `spacing`.
pub type Phase = Int where 0 < it <= spacing

pub type Player = hands | looper

pub type Bridge {
  // Everyone who is crossing, beginning with the one who is furthest along.
  pub readonly walkers: List<Place> = [],
  // How many have ever stepped on, and who sent the latest of them.
  pub readonly boarded: Int = 0,
  pub readonly sender: Player = :hands,
}
  // Nobody is jostled.
  claim every i in 1..@walkers.size { @walkers[i - 1] - @walkers[i] >= spacing }

pub fn Bridge.new() -> Bridge { Bridge {} }

// What happened on a bridge in one tick. Those who stepped on are given by how far they've come
// since, which tells just when in the tick they did.
pub data Traffic { newcomers: List<Place>, landed: Size }

// Whether there will be room for one more by the next beat. A steady stream always leaves it, so
// this is false only when a beat has just been restarted, or the bridge has changed hands.
pub fn Bridge.is_ready(self, phase: Phase) -> Bool {
  @walkers.last() is not some(place) or place + stroll >= phase
}

// Lets one tick pass. One pilgrim steps on at each beat that there's room for, until `allowed` of
// them have.
pub fn Bridge.tick(edit self, player: Player, phase: Phase, rate: Rate, allowed: Size) -> Traffic {
  spec beats = (phase + rate - 1) / spacing
  spec missed = if (old self).is_ready(phase) { 0 } else { min(beats, 1) }
  claim result.newcomers.size == min(beats - missed, allowed)
  claim every i, place in result.newcomers { place == phase + rate - (missed + i + 1) * spacing }
  claim if beats > 0 or (old self).is_ready(phase) { @is_ready((phase + rate - 1) % spacing + 1) }
  claim @sender == if result.newcomers.is_empty() { old @sender } else { player }
  claim every place in result.newcomers { 0 < place <= rate }
  claim @boarded == old @boarded + result.newcomers.size
  claim @walkers.size == old @walkers.size - result.landed + result.newcomers.size

  // Nobody falls, stops or overtakes. They all go the same way, and leave only by the far end.
  claim result.landed <= old @walkers.size
  claim every i, place in old @walkers {
    if i < result.landed {
      place + stroll + rate >= length
    } else {
      @walkers[i - result.landed] == place + stroll + rate
    }
  }

  claim has_walked(old self, self, stroll + rate, stroll + rate)

  var walked = phase + rate - if @is_ready(phase) { spacing } else { 2 * spacing }

  // A thicker stream walks faster, by just enough to make room for those behind.
  landed = walk(edit @walkers, stroll + rate)
  var newcomers = List<Place>()
  while walked > 0 and newcomers.size < allowed {
    newcomers.push(walked)
    @walkers.push(walked)
    walked -= spacing
  }

  @boarded += newcomers.size
  if not newcomers.is_empty() { @sender = player }
  Traffic { newcomers, landed }
}

// Says that everyone who was on a bridge has since walked from `least` to `most`. They're still on
// it in the same order, apart from those at the front whom that has taken past the far end.
pub spec fn has_walked(before: Bridge, after: Bridge, least: Int, most: Int) -> Bool {
  landed = before.walkers.size + (after.boarded - before.boarded) - after.walkers.size
  landed >= 0 and after.boarded >= before.boarded and every i, place in before.walkers {
    if i < landed {
      place + most >= length
    } else {
      place + least <= after.walkers[i - landed] <= place + most
    }
  }
}

// Two walks make one, so it doesn't matter how the time is divided among calls.
pub proof fn walks_add_up(
  start: Bridge,
  middle: Bridge,
  end: Bridge,
  first: (Int, Int),
  second: (Int, Int),
) {
  require has_walked(start, middle, first.0, first.1)
  require has_walked(middle, end, second.0, second.1), second.1 >= 0

  claim has_walked(start, end, first.0 + second.0, first.1 + second.1)
}

// After 16 seconds at a stroll or faster, only those who stepped on meanwhile can still be
// crossing.
pub proof fn everyone_gets_across(before: Bridge, after: Bridge, most: Int) {
  require has_walked(before, after, 16 * ticks_per_second * stroll, most)

  claim after.walkers.size <= after.boarded - before.boarded
}

// Twelve ticks are just under a thirtieth of a second. If nobody has stepped on in those, a bridge
// is ready for any beat.
pub proof fn is_soon_ready(before: Bridge, after: Bridge, most: Int, phase: Phase) {
  require has_walked(before, after, 12 * stroll, most), after.boarded == before.boarded

  claim after.is_ready(phase)
}

// Moves everyone forward, and returns how many reached the far bank.
fn walk(edit walkers: List<Place>, distance: Size) -> Size {
  proved require every i in 1..walkers.size { walkers[i - 1] > walkers[i] }
  claim never panics

  landed = walkers.find_where(place => place + distance < length) else walkers.size
  prove every i in landed..walkers.size { walkers[i] + distance < length }
  walkers.remove_range(0, landed)
  for edit place in walkers { place += distance }
  landed
}

pub fn Bridge.has_room(self) -> Bool {
  claim result == every place in @walkers { place >= spacing }

  @walkers.last() is not some(place) or place >= spacing
}
