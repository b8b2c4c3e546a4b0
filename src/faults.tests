// What the coach is told once a probe has shown that a sensor's clock jumped.
import random { Rng }
import ./boat { Boat, any_delay }

const clock_moved = "clock moved by more than the drift rate allows"

// The two lines of a call that's refused because of oar 1's clock.
const spoiled_call: List<Text> = [
  "first in: refused: oar 1's {clock_moved}",
  "last in: refused: oar 1's {clock_moved}",
]

test "after a large jump, the strokes that its catch could have been in get no names" {
  var boat = Boat()
  for oar in [8, 2] { boat.join(oar) }

  // The echo that shows the jump arrives at 2.004 s, or at 2.4 s, after the catch is sent again.
  echo_delay = each(2, 398)
  for at in 0..10_000 by 1000 {
    boat.probe(1, at, back: if at == 2000 { echo_delay } else { 2 })
  }

  boat.jump(1, 1150, each(-700, -2000, 700))
  for at in [1300, 9300] { boat.row_together(at, [90, 30]) }
  boat.row(8, 7300)
  boat.row(2, 7330)

  expect boat.ask(3500, "call 8")[1..] == spoiled_call
  expect boat.ask(3500, "report 8")[1..]
    == ["oar 1 refused: {clock_moved}", "oar 2 late by 30.000 ms, uncertainty 4.032 ms"]
  expect boat.ask(3500, "summary 8 p")[1].contains("last reason: {clock_moved} (")

  expect boat.ask(8000, "report 8")[1] == "oar 1 refused: no catch in this stroke"
  expect boat.ask(8000, "call 8")[1..] == ["first in: oar 8", "last in: oar 2", "left out: oar 1"]
  expect boat.ask(10_000, "report 8")[1].starts_with("oar 1 late by 90.000 ms")
  expect boat.ask(10_000, "call 8")[1..] == ["first in: oar 8", "last in: oar 1"]
}

// The crew rows 20 strokes, in which oar 2 is 30 ms late and oar 1 is 90 ms late. Oar 1's clock
// jumps once, by up to half a minute, and all of its catches arrive in the end.
fn with_any_jump(edit rng: Rng) -> Boat {
  var boat = Boat()
  for oar in [8, 1, 2] { boat.join(oar) }
  for at in 300..40_000 by 2000 {
    boat.row(8, at)
    boat.row(2, at + 30)
    boat.row(1, at + 90, any_delay(edit rng))
  }

  // The amount is odd, since no server could tell a catch from an earlier one with its reading.
  largest = [200, 1500, 15_000][rng.below(3)]
  boat.jump(1, 1000 + rng.below(39_000), (21 + 2 * rng.below(largest)) * [-1, 1][rng.below(2)])
  boat
}

// Every stroke gets the truth, or else a refusal that points at oar 1's sensor.
fn expect_no_false_blame(edit boat: Boat) {
  for back in 0..20 {
    line = boat.ask(80_000, "report 8 {back}")[1]
    picks = boat.ask(80_000, "call 8 {back}")[1..]
    if line.starts_with("oar 1 late by 90.000 ms") {
      expect picks[0] == "first in: oar 8" and picks[1..] == ["last in: oar 1"]
    } else if line.ends_with("several catches in this stroke") {
      // A withdrawn catch has landed beside one that stands, and either may be a line's reason.
      several = "refused: oar 1 has several catches in this stroke"
      expect picks[0] == spoiled_call[0]
      expect picks[1..] == [spoiled_call[1]] or picks[1..] == ["last in: {several}"]
    } else {
      expect line.ends_with(clock_moved) and picks == spoiled_call
    }
  }
}

test "once a jump of any size is known, nobody is blamed for it or said to be missing" (seed: u32) {
  var rng = random.new(seed), boat = with_any_jump(edit rng)
  expect_no_false_blame(edit boat)
}

test "a withdrawn catch that lands in a good stroke gets nobody named there" {
  var boat = Boat()
  for oar in [8, 1, 2] { boat.join(oar) }
  for at in 300..40_000 by 2000 {
    boat.row(8, at)
    boat.row(2, at + 30)
    boat.row(1, at + 90, delay: if at == 32_300 { 5744 } else { 2 })
  }

  // Oar 1's catch at 32.39 s is held up until a probe has shown this jump. The new clock times it
  // at 14.663 s, beside the catch at 14.39 s, which is too old to be withdrawn.
  boat.jump(1, 34_753, 17_727)
  expect boat.ask(80_000, "report 8 12")[1] == "oar 1 refused: several catches in this stroke"
  expect boat.ask(80_000, "call 8 12")[1..]
    == [spoiled_call[0], "last in: refused: oar 1 has several catches in this stroke"]
}

test "a fault spoils the strokes that may overlap its time, and no others" {
  // The fault drops the probes from 10 s on, and is shown at 26.004 s. The lead is sure to 2 ms.
  (at, is_spoiled) = each((9498, false), (9499, true), (26_505, true), (26_506, false))
  var boat = Boat(drift: 0)
  for oar in [8, 1] { boat.join(oar) }
  boat.jump(1, 25_500, 5000)
  boat.row(8, at)
  reason = if is_spoiled { clock_moved } else { "no catch in this stroke" }
  expect boat.ask(27_000, "report 8")[1] == "oar 1 refused: {reason}"
  expect (boat.ask(27_000, "call 8")[1..] == spoiled_call) == is_spoiled
}

test "in a stroke that overlaps a fault, only a catch that stands in it is any help" {
  var boat = Boat(drift: 0)
  for oar in [8, 1, 2] { boat.join(oar) }
  boat.jump(1, 1150, 700)

  // Oar 1 has two withdrawn catches in the first stroke. In the second, it has one that stands,
  // which is certainly in that stroke or else may not be.
  offset = each(90, 499)
  boat.row_together(500, [90, 30])
  boat.row(1, 700)
  boat.row_together(2300, [offset, 30])
  expect boat.ask(3000, "report 8 1")[1] == "oar 1 refused: {clock_moved}"
  picks = boat.ask(3000, "call 8")[1..]
  expect picks == if offset == 90 { ["first in: oar 8", "last in: oar 1"] } else { spoiled_call }
}

test "a catch that seems 20 s old because of a jump isn't compared with the stroke from then" {
  var boat = Boat()
  for oar in [8, 2] { boat.join(oar) }

  // The probe at 4 s times the last catch, and is pushed out by an echo from before the jump.
  for at in 0..24_000 by 1000 {
    each_way = if at == 4000 { 1 } else { 3 }
    boat.probe(1, at, each_way, back: if at == 20_000 { 303 } else { each_way })
  }

  boat.row(8, 200)
  boat.row(2, 230)
  for at in 2200..20_000 by 2000 { boat.row_together(at, [0, 30]) }
  boat.jump(1, 20_200, -20_000)
  boat.row_together(20_200, [90, 30])

  oldest = boat.ask(23_500, "report 8 10")
  expect oldest[1] == "oar 1 refused: {clock_moved}"
  expect oldest[2].starts_with("oar 2 late by 30.000 ms")
  expect boat.ask(23_500, "call 8 10")[1..] == spoiled_call
  expect boat.ask(23_500, "summary 8 p")[1].contains("(0 early, 0 late, ")
  expect boat.ask(23_500, "report 8")[1] == "oar 1 refused: {clock_moved}"
  expect boat.ask(23_500, "report 8 9")[1].starts_with("oar 1 refused: difference 0.000 ms is ")
}

test "a rower who's in time isn't blamed for a set-back clock, once it's known" (seed: u32) {
  var rng = random.new(seed), boat = Boat()
  boat.join(8)

  // Half of the echoes are held until after the next catch, and half of the older catches are lost.
  for at in 0..60_000 by 1000 { boat.probe(1, at, back: [2, 950][rng.below(2)]) }
  for at in 900..56_000 by 1000 {
    boat.row(8, at)
    if at > 40_000 or rng.below(2) == 0 { boat.row(1, at) }
  }

  boat.jump(1, 40_000 + rng.below(10_000), -2000 - rng.below(38_000))
  expect boat.ask(60_000, "summary 8 p")[1].contains("(0 early, 0 late, ")
  for back in 0..56 {
    expect boat.ask(60_000, "call 8 {back}")[1..3].all(line => line.contains(" in: refused: "))
  }
}

test "if several oars' faults spoil a stroke, a call gives the lowest, and whom it left out" {
  var boat = Boat(drift: 0)
  for oar in [8, 5, 3, 2, 1] { boat.join(oar) }
  for (oar, offset) in [(8, 0), (2, 30), (3, -40), (5, 90)] { boat.row(oar, 1300 + offset) }
  boat.jump(5, 1150, -100)
  boat.jump(3, 2150, -100)

  for (at, lowest) in [(2500, 5), (3500, 3)] {
    why = "refused: oar {lowest}'s {clock_moved}"
    expect boat.ask(at, "call 8")[1..] == ["first in: {why}", "last in: {why}", "left out: oar 1"]
  }

  expect boat.ask(3500, "report 8")[1..] == [
    "oar 1 refused: no catch in this stroke",
    "oar 2 late by 30.000 ms, uncertainty 4.000 ms",
    "oar 3 refused: {clock_moved}",
    "oar 5 refused: {clock_moved}",
  ]
}
