import ./tuning { fastest_pace }

// Each footfall's gate and its time in milliseconds, as in "a0 g0 g333".
fn listen(edit pilgrimage: Pilgrimage, ticks: Int) -> Text {
  var heard = List<Text>()
  for tick in 0..ticks {
    for footfall in pilgrimage.tick() {
      seconds = (F64(tick) + footfall.moment()) / F64(ticks_per_second)
      heard.push("{footfall.gate.name}{(seconds * 1000.0).to_fixed(0)}")
    }
  }

  heard.join(" ")
}

fn tally(pilgrimage: Pilgrimage) -> (Int, Int, Int) {
  (pilgrimage.waiting, pilgrimage.crossing(), pilgrimage.arrived)
}

test "two gates walk two against three" {
  var pilgrimage = Pilgrimage()
  pilgrimage.direct([:a, :g], 200)
  expect listen(edit pilgrimage, 376) == "a0 g0 g333 a500 g667 a1000 g1000"
  expect tally(pilgrimage) == (999_993, 7, 0)

  pilgrimage.direct([], 200)
  expect listen(edit pilgrimage, 16 * ticks_per_second) == ""
  expect tally(pilgrimage) == (999_993, 0, 7)
}

test "the first gate to open sounds at once, and the next falls in with it" {
  var pilgrimage = Pilgrimage()
  pilgrimage.pass(123)
  pilgrimage.direct([:a], 200)
  expect listen(edit pilgrimage, 75) == "a0"
  pilgrimage.direct([:a, :g], 200)
  expect listen(edit pilgrimage, 301) == "g133 a300 g467 a800 g800"
}

test "rattling a gate can't push one pilgrim into another" {
  var pilgrimage = Pilgrimage()
  for _ in 0..10 {
    pilgrimage.direct([:a], 100)
    pilgrimage.pass(1)
    pilgrimage.direct([], 100)
  }

  expect pilgrimage.crossing() == 1
}

test "the last pilgrim waits for empty bridges, and then strolls" {
  var pilgrimage = Pilgrimage(arrived: everyone - 500)
  pilgrimage.direct(Gate.all, fastest_pace, is_for_the_last: true)
  pilgrimage.pass(100)
  expect tally(pilgrimage) == (1, 499, 999_500)
  pilgrimage.pass(15 * ticks_per_second)
  expect tally(pilgrimage) == (0, 1, 999_999)
  pilgrimage.pass(2 * ticks_per_second)
  expect tally(pilgrimage) == (0, 0, everyone)
}

test "the whole crossing makes exactly a million footfalls" {
  set_time_limit(2m)
  var pilgrimage = Pilgrimage(), footfalls = 0
  pilgrimage.direct(Gate.all, fastest_pace, is_for_the_last: true)
  for _ in 0..190 * ticks_per_second { footfalls += pilgrimage.tick().size }
  expect footfalls == 1_000_000 and pilgrimage.arrived == 1_000_000
}

test "however they're played, the bridges stay in step" (moves: List<(List<Gate>, Pace, u8)>) {
  var pilgrimage = Pilgrimage()
  for (gates, pace, ticks) in moves {
    pilgrimage.direct(gates, pace)
    for _ in 0..Int(ticks) % 40 {
      expect pilgrimage.tick().all(footfall => 0.0 <= footfall.moment() < 1.0)
    }

    first = pilgrimage.phase(:a)
    for gate in Gate.all {
      expect (pilgrimage.phase(gate) * 24 - first * gate.beats) % spacing == 0
    }
  }
}

test "each player has their own pace, and their own beat" {
  var pilgrimage = Pilgrimage()
  pilgrimage.direct_loop([:a], 200)
  expect listen(edit pilgrimage, 75) == "a0"
  pilgrimage.direct([:k], 150)
  expect listen(edit pilgrimage, 75) == "k0"
  pilgrimage.direct_loop([:a, :g], 200)
  pilgrimage.direct([:f, :k], 150)
  expect listen(edit pilgrimage, 226) == "a100 k133 g267 f300 k467 a600 g600"
}

test "a gate breaks its own player's silence at once, while the other pours people on" {
  var pilgrimage = Pilgrimage()
  is_loop_first = each(true, false)
  if is_loop_first { pilgrimage.direct_loop([:k], 25_600) } else { pilgrimage.direct([:k], 25_600) }
  pilgrimage.pass(123)
  if is_loop_first { pilgrimage.direct([:f], 100) } else { pilgrimage.direct_loop([:f], 100) }
  expect listen(edit pilgrimage, 1).starts_with("f0 k")
}

test "the hands win a bridge, and the loop has it back on its own next beat" {
  var pilgrimage = Pilgrimage()
  pilgrimage.direct_loop([:a, :g], 200)
  expect listen(edit pilgrimage, 75) == "a0 g0"
  pilgrimage.direct([:a], 400)
  expect listen(edit pilgrimage, 225) == "a0 g133 a250 g467 a500"
  pilgrimage.direct([], 400)
  expect listen(edit pilgrimage, 76) == "a200 g200"
}

test "a bridge that changes hands misses a beat only just after a footfall" {
  var pilgrimage = Pilgrimage()
  pilgrimage.direct_loop([:a], 100)
  ticks = each(1..20)
  pilgrimage.pass(ticks)
  pilgrimage.direct([:a], 100)
  expect listen(edit pilgrimage, 376) == if ticks <= 12 { "a1000" } else { "a0 a1000" }
}

test "a shut bridge keeps the pace of whoever last used it" {
  var pilgrimage = Pilgrimage()
  pilgrimage.direct_loop([:a], 25_600)
  pilgrimage.pass(1)
  pilgrimage.direct_loop([], 25_600)
  expect pilgrimage.rate(:a) == 256 * one_a_second and pilgrimage.rate(:k) == 2 * one_a_second
}

test "the last pilgrim takes only a gate that a hand has opened" {
  var pilgrimage = Pilgrimage(arrived: everyone - 1)
  pilgrimage.direct([], 100, is_for_the_last: true)
  pilgrimage.direct_loop(Gate.all, fastest_pace)
  expect listen(edit pilgrimage, 375) == ""
  pilgrimage.direct([:k], 100, is_for_the_last: true)
  expect listen(edit pilgrimage, 375) == "k0"
}
