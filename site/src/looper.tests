import ./bridge { spacing }
import ./pilgrimage { everyone }
import ./tuning { Gate, Pace }

const second = ticks_per_second

data Step { gate: Gate, seconds: F64 }
data Session { looper: Looper = Looper(), pilgrimage: Pilgrimage = Pilgrimage() }

// Holds these keys for a while, and returns every footfall, timed from the start of that.
fn Session.hold(edit self, keys: Str, pace: Pace, ticks: Int) -> List<Step> {
  @pilgrimage.direct(Gate.all.filter(gate => keys.contains(gate.name)), pace)
  var steps = List<Step>()
  for tick in 0..ticks {
    for footfall in @looper.tick(edit @pilgrimage) {
      seconds = (F64(tick) + footfall.moment()) / F64(second)
      steps.push(Step { gate: footfall.gate, seconds })
    }
  }

  steps
}

fn Session.record(edit self, moves: [(Text, Pace, Int)]) {
  @looper.obey(:record)
  for (keys, pace, ticks) in moves { _ = @hold(keys, pace, ticks) }
  @looper.obey(:record)
}

// As in "a0 g0 g333", in milliseconds.
fn times(steps: [Step]) -> Text {
  steps.map(step => "{step.gate.name}{(step.seconds * 1000.0).to_fixed(0)}").join(" ")
}

fn at(steps: [Step], gate: Gate) -> List<F64> {
  steps.filter(step => step.gate == gate).map(step => step.seconds)
}

fn is_even(seconds: [F64], rate: F64) -> Bool {
  List
    .filled_by(seconds.size - 1, i => seconds[i + 1] - seconds[i])
    .all(gap => (gap * rate - 1.0).abs() < 1e-9)
}

const walk: List<(Text, Pace, Int)> = [("", 200, 3 * second), ("ag", 200, 338), ("", 200, 412)]
const round_of_the_walk = "a0 g0 g333 a500 g667"

test "the walk starts with its first gate, and comes round every two seconds" {
  var session = Session {}
  session.record(walk)
  expect session.looper.phrase.length() == 2 * second and session.looper.phrase.footfalls == 5
  for _ in 0..5 {
    expect times(session.hold("", 200, 2 * second)) == round_of_the_walk
  }

  expect session.pilgrimage.waiting == 999_970
}

test "the walk keeps its times under a note" {
  var session = Session {}
  session.record(walk)
  for _ in 0..3 {
    steps = session.hold("d", 25_600, 2 * second)
    expect times(steps.filter(step => step.gate != :d)) == round_of_the_walk
    expect at(steps, :d).size == 640 and is_even(at(steps, :d), 320.0)
  }
}

test "at any point of the round, a tap at the slowest pace lets one on at once" {
  var session = Session {}
  session.record(walk)
  _ = session.hold("", 100, each(0..2 * second))
  expect at(session.hold("f", 100, 1), :f) == [0.0]
}

test "a chord that's open at both ends runs evenly across the joins" {
  var session = Session {}
  length = each(750, 751, 188)
  session.record([("adg", 12_800, length)])
  _ = session.hold("", 12_800, length)
  steps = session.hold("", 12_800, 10 * second)
  expect steps.size == 4800
  expect is_even(at(steps, :a), 128.0) and is_even(at(steps, :d), 160.0)
  expect is_even(at(steps, :g), 192.0)
}

test "a bridge that's taken from the chord has one stream, and goes back in step" {
  var session = Session {}
  session.record([("adg", 12_800, 2 * second)])
  _ = session.hold("", 12_800, each(400..410))
  taken = session.hold("a", 25_600, 3 * second)
  expect 767 <= at(taken, :a).size <= 768 and is_even(at(taken, :a), 256.0)
  expect at(taken, :d).size == 480 and at(taken, :g).size == 576

  back = session.hold("", 25_600, second)
  expect at(back, :a)[0] < 2.0 / 128.0 and is_even(at(back, :a), 128.0)
  together = at(back, :a).count(a => at(back, :d).any(d => (a - d).abs() < 1e-9))
  expect 31 <= together <= 32
}

test "a slide and a rest come round as they were played, whatever my pace is" {
  var session = Session {}, played = List<Step>()
  session.looper.obey(:record)
  for tick in 0..3 * second {
    pace =
      (400.0 * (4.0 * F64(tick) / F64(3 * second - 1)).exp2()).round().to_int_clamped(400, 6400)
    for step in session.hold("k", pace, 1) {
      played.push(Step { ..step, seconds: step.seconds + F64(tick) / F64(second) })
    }
  }

  _ = session.hold("", 6400, second)
  session.looper.obey(:record)
  expect 8.0 < 1.0 / played[1].seconds < 9.0
  expect 126.0 < 1.0 / (played[played.size - 1].seconds - played[played.size - 2].seconds) < 128.0
  for _ in 0..3 {
    expect times(session.hold("", 25_600, 4 * second)) == times(played)
  }
}

test "a recording that's under half a second, never started or stopped leaves the old phrase" {
  var session = Session {}
  session.record(walk)
  _ = session.hold("", 200, 100)
  match each(0..3) {
    0 => session.record([("s", 200, 187)])
    1 => session.record([("", 200, second)])
    else => {
      session.looper.obey(:record)
      _ = session.hold("s", 200, second)
      session.looper.obey(:stop)
    }
  }

  expect session.hold("", 200, 3 * second).is_empty()
  session.looper.obey(:play)
  expect times(session.hold("", 200, 2 * second)) == round_of_the_walk
}

test "after even the shortest rest, the loop's next gate sounds at once" {
  var session = Session {}
  session.record([("f", 200, 188), ("a", 200, 188), ("", 200, 1)])
  for _ in 0..3 { expect times(session.hold("", 200, 377)) == "f0 f375 a1000" }
}

test "Play loop stops the loop, and starts it from the top, even within one tick" {
  var session = Session {}
  session.record(walk)
  _ = session.hold("", 200, 100)
  session.looper.obey(:play)
  expect session.hold("", 200, each(0, second)).is_empty()
  session.looper.obey(:play)
  expect times(session.hold("", 200, 2 * second)) == round_of_the_walk
}

test "a recording finishes by itself at 30 seconds" {
  var session = Session {}
  session.looper.obey(:record)
  _ = session.hold("s", 200, 30 * second - 1)
  expect session.looper.mode == :recording
  _ = session.hold("s", 200, second + 1)
  expect session.looper.mode == :playing and session.looper.position == second
  expect session.looper.phrase.length() == 30 * second and session.looper.phrase.footfalls == 68
}

test "when one is left, the loop stops and a recording is dropped" {
  var session = Session { pilgrimage: Pilgrimage(arrived: everyone - 3000) }
  session.record([("adg", 12_800, 2 * second)])
  is_recording = each(true, false)
  if is_recording { session.looper.obey(:record) }
  _ = session.hold(if is_recording { "k" } else { "" }, 12_800, 60 * second)
  expect session.pilgrimage.waiting == 1 and session.pilgrimage.arrived == 999_999
  expect session.looper.mode == :stopped and session.looper.phrase.length() == 2 * second
}

test "in silence, a loop keeps its place and its count however long the page was busy" {
  var session = Session {}
  session.record(walk)
  session.looper.pass(edit session.pilgrimage, 61 * second)
  expect session.looper.position == second and session.pilgrimage.waiting == everyone - 5 * 32
}

test "in silence, the last of a loop's crowd get across while the page is busy" {
  var session = Session { pilgrimage: Pilgrimage(arrived: everyone - 100) }
  session.record(walk)
  session.looper.pass(edit session.pilgrimage, 3600 * second)
  expect session.pilgrimage.waiting == 1 and session.pilgrimage.arrived == 999_999
}

fn keys_of(gates: [Gate]) -> Text { gates.map(gate => gate.name).join("") }

test "whatever I play over it, the loop's own bridges keep their times, and none is crowded" (
  phrase: List<(List<Gate>, Pace, u8)>,
  mine: List<(List<Gate>, Pace, u8)>,
) {
  var alone = Session {}
  alone.record([("a", 200, 188)] + phrase.map(it => (keys_of(it.0), it.1, Int(it.2) % 40)))
  var duet = copy alone, touched = Set<Gate>()
  for (gates, pace, ticks) in mine {
    for gate in gates { touched.add(gate) }
    expected = alone.hold("", 100, ticks).filter(step => not touched.has(step.gate))
    steps = duet.hold(keys_of(gates), pace, ticks)
    expect steps.filter(step => not touched.has(step.gate)) == expected
    for gate in Gate.all {
      walkers = duet.pilgrimage.bridge(gate).walkers
      for i in 1..walkers.size { expect walkers[i - 1] - walkers[i] >= spacing }
    }
  }
}
