import random { Rng }
import ./boat { Boat }
import ./clock { Estimate }
import ./crew { Row }
import ./stroke { Gap }

expect parse("hello 1") == :hello(1)
expect parse("hello 16\r\n") == :hello(16)
expect parse("echo 2 7 1500 99") == :echo(2, Reading { boot: 7, micros: 1500 }, 99)
expect parse("catch 2 7 1500") == :caught(2, Reading { boot: 7, micros: 1500 })
expect parse("report 8") == :report(8, 0)
expect parse("report 8 12\n") == :report(8, 12)
expect parse(each("report", "report 17", "report 8 -1", "report 8 1 1")) == :malformed(:report)
expect parse("call 8") == :call(8, 0)
expect parse("call 16 12\r\n") == :call(16, 12)
expect parse(each("call 0", "call eight", "call 8 1.5", "call 8 {1 << 57}")) == :malformed(:call)
expect parse(each("start a", "start a 0\n")) == :start("a", 0)
expect parse("start 0123456789-abcdefxyz 86400") == :start("0123456789-abcdefxyz", 86_400)
expect parse("stop 30") == :stop("30", 0)
expect parse("stop a 86400\r\n") == :stop("a", 86_400)
expect parse("summary 16 a-1\n") == :summary(16, "a-1")

expect parse("summary {each("", "8", "a 8", "0 a", "17 a", "8 Big", "8 a 1")}")
  == :malformed(:summary)

test "a malformed mark gets its own usage line" {
  command = each(Command.start, Command.stop)
  rest = each("", "Big", "a_b", "é", "a".repeat(21), "c 86401", "c -1", "c +1", "c 1.5", "c 1 1")
  expect parse("{command.name} {rest}") == :malformed(command)
}

test "a piece can start before the server's clock did, and its marks never move" {
  var pieces = Pieces()
  expect start(edit pieces, "b", 30, 0) == "piece b started 30.000 s ago\n"

  now = 5_000_000
  expect start(edit pieces, "b", 0, now) == "piece b started 35.000 s ago\n"
  expect stop(edit pieces, "b", 40, now) == "refused: piece b would stop before it starts\n"
  expect stop(edit pieces, "b", 5, now) == "piece b stopped, 30.000 s long\n"

  later = 60_000_000
  for ago in [0, 900] {
    expect stop(edit pieces, "b", ago, later) == "piece b stopped, 30.000 s long\n"
  }

  expect start(edit pieces, "b", 0, later) == "refused: piece b has already stopped\n"
}

test "a malformed frame isn't a request" {
  expect parse(each("", "hello", "hello 0", "hello 17", "hello -1", "hello 1 2")) is none
  expect parse(each("echo 1 7 1500", "echo 1 7 1.5 99", "echo 1 7 {(1 << 53) + 1} 99")) is none
  expect parse([0xff]) is none
}

test "a report words each verdict" {
  verdicts: List<Verdict> = [
    :early(Gap { difference: -42_005, uncertainty: 3100 }),
    :late(Gap { difference: 900, uncertainty: 80 }),
    :refused(:too_close(Gap { difference: -1200, uncertainty: 3100 })),
    :refused(:unsure_of_stroke(600_000)),
    :refused(:several_catches),
    :refused(:no_catch),
  ]
  rows = List.filled_by(verdicts.size, index => Row { oar: index + 1, verdict: verdicts[index] })
  found = Report { time: Estimate { at: 5_000_000, uncertainty: 40 }, rows }
  expect report(16, 2, found, 9_250_000).lines() == [
    "stroke of oar 16, 2 back, 4.250 s ago",
    "oar 1 early by 42.005 ms, uncertainty 3.100 ms",
    "oar 2 late by 0.900 ms, uncertainty 0.080 ms",
    "oar 3 refused: difference 1.200 ms is within uncertainty 3.100 ms",
    "oar 4 refused: can't tell which stroke, with uncertainty 600.000 ms",
    "oar 5 refused: several catches in this stroke",
    "oar 6 refused: no catch in this stroke",
  ]
}

test "any sensor's frame reads back as it was written" (
  oar: OarNumber,
  reading: Reading,
  token: Token,
) {
  Reading { boot, micros } = reading
  expect parse("hello {oar}") == :hello(oar)
  expect parse("echo {oar} {boot} {micros} {token}") == :echo(oar, reading, token)
  expect parse("catch {oar} {boot} {micros}") == :caught(oar, reading)
}

test "the largest numbers are read exactly, and larger ones don't wrap into another boot" {
  expect parse("echo 16 9223372036854775807 9007199254740992 9223372036854775807")
    == :echo(16, Reading { boot: Int.max_value(), micros: 1 << 53 }, Int.max_value())

  too_large = each("9223372036854775808", "18446744073709551617")
  expect parse(each("catch 1 {too_large} 0", "catch 1 1 {too_large}", "echo 1 1 0 {too_large}"))
    is none
}

test "no reply is itself a request, so two servers can't keep each other talking" {
  reading = Reading { boot: 1, micros: 1 }
  found = Report { time: Estimate { at: 0, uncertainty: 0 }, rows: [] }
  expect parse(each(probe(1), usage(each(Command.all)), report(1, 0, found, 0))) is none
  expect parse(receipt(reading, each(Receipt.all))) is none
  expect parse(no_report(1, 0, each(NoReport.all))) is none
  expect parse(call_out(crew_after(1, 5_000_000), 8, 0, 5_000_000)) is none

  var pieces = Pieces()
  expect parse(start(edit pieces, "a", 0, 0)) is none
  expect parse(stop(edit pieces, "a", 0, 0)) is none
  expect parse(sum_up(Crew(0), pieces, 1, "a")) is none
  expect parse(refuse_piece("a", each(piece.Refusal.all))) is none
}

// The lead has sent `count` catches, 2 s apart, the last of them 1 s before `now`.
fn crew_after(count: Int, now: ServerTime) -> Crew {
  var crew = Crew(0)
  crew.record_probe(8, oar.Probe { token: 1, sent_at: 0 })
  expect crew.record_echo(8, 1, Reading { boot: 1, micros: 2000 }, 4000)
  for back in reverse 0..count {
    reading = Reading { boot: 1, micros: now - 1_000_000 - back * 2_000_000 }
    expect crew.record_catch(8, reading, now) == :counted
  }

  crew
}

test "a piece is too old if it starts before the oldest catch in a full history" {
  now = 10_000_000_000
  crew = crew_after(4097, now)
  var pieces = Pieces()
  for ago in [9000, 8192, 8191, 60] { _ = start(edit pieces, "p{ago}", ago, now) }
  expect ["p9000", "p8192", "p8191", "p60"].map(name => sum_up(crew, pieces, 8, name)) == [
    "refused: piece p9000 is too old\n",
    "refused: piece p8192 is too old\n",
    "piece p8191 of oar 8, running, strokes 4096, skipped 0\n",
    "piece p60 of oar 8, running, strokes 30, skipped 0\n",
  ]
}

test "a piece holds a catch at its start, but not one at its stop" {
  now = 10_000_000
  var pieces = Pieces()
  _ = start(edit pieces, "a", 5, now)
  _ = stop(edit pieces, "a", 1, now)
  expect sum_up(crew_after(4, now), pieces, 8, "a")
    == "piece a of oar 8, stopped, strokes 2, skipped 0\n"
}

const crowded: List<Text> = ["refused: oar 8 has two catches less than a second apart"]

// The lead's frames take 105 ms each way, and oar 1 is `offset` behind in each of eight strokes.
fn on_slow_link(period: Int, offset: Int) -> Boat {
  var boat = Boat()
  boat.join(8, outward: 105, back: 105)
  boat.join(1)
  for index in 0..8 {
    boat.row(8, 1000 + index * period, delay: 105)
    boat.row(1, 1000 + index * period + offset)
  }

  boat
}

test "on a slow link, 75 strokes a minute are refused" {
  var boat = on_slow_link(period: 800, offset: -430)
  for request in ["report 8 3", "call 8 3"] { expect boat.ask(7500, request) == crowded }
  expect boat.ask(7500, "summary 8 p") == ["piece p of oar 8, running, strokes 0, skipped 8"]
}

test "on a slow link, strokes that are over a second apart are measured" {
  var boat = on_slow_link(period: 1100, offset: -200)
  expect boat.ask(9500, "summary 8 p") == [
    "piece p of oar 8, running, strokes 8, skipped 0",
    "oar 1 early by 200.000 ms on average, uncertainty 107.052 ms "
      + "(8 early, 0 late, 0 close, 0 unmeasured)",
  ]
}

test "on a slow link, a lead's sensor that fires twice gets nobody blamed" {
  var boat = Boat()
  boat.join(8, outward: 410)
  boat.join(1)
  for at in [3000, 3600] { boat.row(8, at) }
  boat.row(1, 3150)
  for request in ["report 8", "report 8 1", "call 8"] { expect boat.ask(4500, request) == crowded }
  expect boat.ask(4500, "summary 8 p") == ["piece p of oar 8, running, strokes 0, skipped 2"]
}

test "the lead's catches are crowded just when the slowest clock would still put them under 1 s" {
  (drift, shown) = each((0, 1_000_000), (50, 999_950), (100_000, 900_000))
  is_under = each(true, false)
  var crew = Crew(drift)
  crew.record_probe(8, oar.Probe { token: 1, sent_at: 0 })
  expect crew.record_echo(8, 1, Reading { boot: 1, micros: 0 }, 210_000)
  for micros in [1_000_000, 1_000_000 + shown - if is_under { 1 } else { 0 }] {
    expect crew.record_catch(8, Reading { boot: 1, micros }, 3_000_000) == :counted
  }

  for back in 0..2 {
    expect (answer(crew, 8, back, 3_000_000) == "{crowded[0]}\n") == is_under
  }
}

fn any_delay(edit rng: Rng) -> Int {
  longest = [5, 300, 2000, 8000][rng.below(4)]
  1 + rng.below(longest)
}

// The lead catches at these times, on a link where any frame may take several seconds.
fn on_any_link(edit rng: Rng, times: [Int]) -> Boat {
  var boat = Boat()
  for at in 0..30_000 by 3000 { boat.probe(8, at, any_delay(edit rng), any_delay(edit rng)) }
  for at in times { boat.row(8, at, any_delay(edit rng)) }
  boat
}

test "on any link, just the lead's catches that were under a second apart are refused" (seed: u32) {
  var rng = random.new(seed), times: List<Int> = [9000]
  for index in 0..9 {
    times.push(times[index] + [1, 600, 999, 1000, 1001, 2000][rng.below(6)])
  }

  var boat = on_any_link(edit rng, times)
  skipped = times.count(time => times.any(other => 0 < (other - time).abs() < 1000))
  expect boat.ask(40_000, "summary 8 p")
    == ["piece p of oar 8, running, strokes {10 - skipped}, skipped {skipped}"]

  for command in ["report", "call"] {
    var refused = 0
    for back in 0..10 {
      if boat.ask(40_000, "{command} 8 {back}") == crowded { refused += 1 }
    }

    expect refused == skipped
  }
}

test "a clock that's set back doesn't crowd its earlier strokes by showing their readings again" {
  var boat = Boat()
  boat.join(8)
  boat.row(8, 1000)
  boat.jump(8, 30_500, -30_000)
  boat.row(8, 31_300)
  expect boat.ask(32_000, "report 8 1") == ["stroke of oar 8, 1 back, 31.000 s ago"]
}

// The lead catches at `at`, and oars 1, 2 and so on are `offsets` behind.
fn row_together(edit boat: Boat, at: Int, offsets: [Int]) {
  boat.row(8, at)
  for index, offset in offsets { boat.row(index + 1, at + offset) }
}

test "a call ends with the rowers whom it left out" {
  var boat = Boat()
  for oar in [8, 4, 3, 2, 1] { boat.join(oar) }
  boat.restart(4, 1200)
  row_together(edit boat, 1300, [600, 30, -40, 90])
  row_together(edit boat, 3300, [60, 30, -40, 90])
  boat.row(8, 5300)

  expect boat.ask(1950, "call 8") == [
    "stroke of oar 8, 0 back, 0.650 s ago",
    "first in: oar 3",
    "last in: oar 2",
    "left out: oar 1, oar 4",
  ]
  expect boat.ask(3000, "call 8")[1..] == ["first in: oar 3", "last in: oar 4", "left out: oar 1"]
  expect boat.ask(4000, "call 8")[1..] == ["first in: oar 3", "last in: oar 4"]
  expect boat.ask(6000, "call 8")[1..] == [
    "first in: refused: no other catch in this stroke",
    "last in: refused: no other catch in this stroke",
    "left out: oar 1, oar 2, oar 3, oar 4",
  ]
}

const clock_moved = "clock moved by more than the drift rate allows"

// The two lines of a call that's refused because of oar 1's clock.
const spoiled_call: List<Text> = [
  "first in: refused: oar 1's {clock_moved}",
  "last in: refused: oar 1's {clock_moved}",
]

test "after a large jump, the strokes that its catch could have been in get no names" {
  var boat = Boat()
  for oar in [8, 2] { boat.join(oar) }

  // The echo that shows the jump arrives at 2.004 s, or at 2.4 s, after the catch is sent again.
  echo_delay = each(2, 398)
  for at in 0..10_000 by 1000 {
    boat.probe(1, at, back: if at == 2000 { echo_delay } else { 2 })
  }

  boat.jump(1, 1150, each(-700, -2000, 700))
  for at in [1300, 9300] { row_together(edit boat, at, [90, 30]) }
  boat.row(8, 7300)
  boat.row(2, 7330)

  expect boat.ask(3500, "call 8")[1..] == spoiled_call
  expect boat.ask(3500, "report 8")[1..]
    == ["oar 1 refused: {clock_moved}", "oar 2 late by 30.000 ms, uncertainty 4.032 ms"]
  expect boat.ask(3500, "summary 8 p")[1].contains("last reason: {clock_moved} (")

  expect boat.ask(8000, "report 8")[1] == "oar 1 refused: no catch in this stroke"
  expect boat.ask(8000, "call 8")[1..] == ["first in: oar 8", "last in: oar 2", "left out: oar 1"]
  expect boat.ask(10_000, "report 8")[1].starts_with("oar 1 late by 90.000 ms")
  expect boat.ask(10_000, "call 8")[1..] == ["first in: oar 8", "last in: oar 1"]
}

// The crew rows 20 strokes, in which oar 2 is 30 ms late and oar 1 is 90 ms late. Oar 1's clock
// jumps once, by up to half a minute, and all of its catches arrive in the end.
fn with_any_jump(edit rng: Rng) -> Boat {
  var boat = Boat()
  for oar in [8, 1, 2] { boat.join(oar) }
  for at in 300..40_000 by 2000 {
    boat.row(8, at)
    boat.row(2, at + 30)
    boat.row(1, at + 90, any_delay(edit rng))
  }

  // The amount is odd, since no server could tell a catch from an earlier one with its reading.
  largest = [200, 1500, 15_000][rng.below(3)]
  boat.jump(1, 1000 + rng.below(39_000), (21 + 2 * rng.below(largest)) * [-1, 1][rng.below(2)])
  boat
}

// Every stroke gets the truth, or else a refusal that points at oar 1's sensor.
fn expect_no_false_blame(edit boat: Boat) {
  for back in 0..20 {
    line = boat.ask(80_000, "report 8 {back}")[1]
    picks = boat.ask(80_000, "call 8 {back}")[1..]
    if line.starts_with("oar 1 late by 90.000 ms") {
      expect picks[0] == "first in: oar 8" and picks[1..] == ["last in: oar 1"]
    } else if line.ends_with("several catches in this stroke") {
      // A withdrawn catch has landed beside one that stands, and either may be a line's reason.
      several = "refused: oar 1 has several catches in this stroke"
      expect picks[0] == spoiled_call[0]
      expect picks[1..] == [spoiled_call[1]] or picks[1..] == ["last in: {several}"]
    } else {
      expect line.ends_with(clock_moved) and picks == spoiled_call
    }
  }
}

test "once a jump of any size is known, nobody is blamed for it or said to be missing" (seed: u32) {
  var rng = random.new(seed), boat = with_any_jump(edit rng)
  expect_no_false_blame(edit boat)
}

test "a withdrawn catch that lands in a good stroke gets nobody named there" {
  var rng = random.new(2_130_062_190), boat = with_any_jump(edit rng)
  expect boat.ask(80_000, "report 8 12")[1] == "oar 1 refused: several catches in this stroke"
  expect boat.ask(80_000, "call 8 12")[1..]
    == [spoiled_call[0], "last in: refused: oar 1 has several catches in this stroke"]
}

test "a fault spoils the strokes that may overlap its time, and no others" {
  // The fault drops the probes from 10 s on, and is shown at 26.004 s. The lead is sure to 2 ms.
  (at, is_spoiled) = each((9498, false), (9499, true), (26_505, true), (26_506, false))
  var boat = Boat(drift: 0)
  for oar in [8, 1] { boat.join(oar) }
  boat.jump(1, 25_500, 5000)
  boat.row(8, at)
  reason = if is_spoiled { clock_moved } else { "no catch in this stroke" }
  expect boat.ask(27_000, "report 8")[1] == "oar 1 refused: {reason}"
  expect (boat.ask(27_000, "call 8")[1..] == spoiled_call) == is_spoiled
}

test "in a stroke that overlaps a fault, only a catch that stands in it is any help" {
  var boat = Boat(drift: 0)
  for oar in [8, 1, 2] { boat.join(oar) }
  boat.jump(1, 1150, 700)

  // Oar 1 has two withdrawn catches in the first stroke. In the second, it has one that stands,
  // which is certainly in that stroke or else may not be.
  offset = each(90, 499)
  row_together(edit boat, 500, [90, 30])
  boat.row(1, 700)
  row_together(edit boat, 2300, [offset, 30])
  expect boat.ask(3000, "report 8 1")[1] == "oar 1 refused: {clock_moved}"
  picks = boat.ask(3000, "call 8")[1..]
  expect picks == if offset == 90 { ["first in: oar 8", "last in: oar 1"] } else { spoiled_call }
}

test "after the lead's link stalls, its strokes are still counted in order" {
  var boat = Boat()
  for oar in [1, 2] { boat.join(oar) }

  // All that the lead sends is held until 5.1 s, when its repeated hello also gets it a probe.
  boat.probe(8, 0, back: 5098)
  for at in [5100, 6000, 7000, 8000, 9000] { boat.probe(8, at) }
  for at in [1000, 3000, 5000] { boat.row(8, at, delay: 5100 - at) }
  for (oar, offset) in [(1, -40), (2, 50)] { boat.row(oar, 5000 + offset) }
  row_together(edit boat, 7000, [-40, 50])
  boat.row(8, 9000)

  for (at, back, age) in [(7200, 0, "0.200"), (9200, 1, "2.200")] {
    expect boat.ask(at, "call 8 {back}")
      == ["stroke of oar 8, {back} back, {age} s ago", "first in: oar 1", "last in: oar 2"]
    expect boat.ask(at, "report 8 {back}")[1].starts_with("oar 1 early by 40.000 ms")
  }
}

test "a stroke after the lead's restart isn't passed over because it's poorly timed" {
  var boat = Boat()
  for oar in [1, 2] { boat.join(oar) }
  for at in [0, 1000, 2000, 11_000] { boat.probe(8, at) }
  boat.probe(8, 3000, outward: 6000)
  for at in [2000, 4000, 6000] { row_together(edit boat, at, [-40, 50]) }
  boat.restart(8, 6500)
  row_together(edit boat, 8000, [50, -40])

  // The stroke at 8 s is timed at 5 s, give or take 3 s.
  heading = "stroke of oar 8, 0 back, 6.999 s ago"
  why = "refused: can't tell which stroke oar 1's catch is in"
  expect boat.ask(12_000, "call 8") == [heading, "first in: {why}", "last in: {why}"]
  expect boat.ask(12_000, "report 8")[0] == heading
  expect boat.ask(12_000, "call 8 1")
    == ["stroke of oar 8, 1 back, 6.000 s ago", "first in: oar 1", "last in: oar 2"]
}

test "a stalled boot's strokes come before the next boot's, if they arrived before it rowed" {
  var boat = Boat()
  boat.probe(8, 0, back: 5098)
  for at in [1000, 3000, 5000] { boat.row(8, at, delay: 5100 - at) }
  boat.restart(8, 5500)
  boat.probe(8, 6000)
  boat.row(8, 7000)
  expect boat.ask(7200, "report 8") == ["stroke of oar 8, 0 back, 0.200 s ago"]
}

test "the strokes on both sides of a jump are counted in order, though their readings aren't" {
  var boat = Boat()
  for at in 0..100_000 by 1000 { boat.probe(8, at) }
  boat.jump(8, 30_500, -100_000)
  for at in [1000, 95_000] { boat.row(8, at) }
  expect boat.ask(96_000, "report 8") == ["stroke of oar 8, 0 back, 1.000 s ago"]
  expect boat.ask(96_000, "report 8 1") == ["stroke of oar 8, 1 back, 95.000 s ago"]
}

test "a summary's last reason is that of the stroke that was rowed last" {
  var boat = Boat()
  boat.join(1)
  boat.probe(8, 0, back: 5098)
  boat.probe(8, 6000)
  boat.row(8, 5000, delay: 100)
  boat.row(1, 5000)
  boat.row(8, 7000)
  expect boat.ask(7200, "summary 8 p")[1].contains("last reason: no catch in this stroke (")
}

test "a catch that seems 20 s old because of a jump isn't compared with the stroke from then" {
  var boat = Boat()
  for oar in [8, 2] { boat.join(oar) }

  // The probe at 4 s times the last catch, and is pushed out by an echo from before the jump.
  for at in 0..24_000 by 1000 {
    each_way = if at == 4000 { 1 } else { 3 }
    boat.probe(1, at, each_way, back: if at == 20_000 { 303 } else { each_way })
  }

  boat.row(8, 200)
  boat.row(2, 230)
  for at in 2200..20_000 by 2000 { row_together(edit boat, at, [0, 30]) }
  boat.jump(1, 20_200, -20_000)
  row_together(edit boat, 20_200, [90, 30])

  oldest = boat.ask(23_500, "report 8 10")
  expect oldest[1] == "oar 1 refused: {clock_moved}"
  expect oldest[2].starts_with("oar 2 late by 30.000 ms")
  expect boat.ask(23_500, "call 8 10")[1..] == spoiled_call
  expect boat.ask(23_500, "summary 8 p")[1].contains("(0 early, 0 late, ")
  expect boat.ask(23_500, "report 8")[1] == "oar 1 refused: {clock_moved}"
  expect boat.ask(23_500, "report 8 9")[1].starts_with("oar 1 refused: difference 0.000 ms is ")
}

test "a rower who's in time isn't blamed for a set-back clock, once it's known" (seed: u32) {
  var rng = random.new(seed), boat = Boat()
  boat.join(8)

  // Half of the echoes are held until after the next catch, and half of the older catches are lost.
  for at in 0..60_000 by 1000 { boat.probe(1, at, back: [2, 950][rng.below(2)]) }
  for at in 900..56_000 by 1000 {
    boat.row(8, at)
    if at > 40_000 or rng.below(2) == 0 { boat.row(1, at) }
  }

  boat.jump(1, 40_000 + rng.below(10_000), -2000 - rng.below(38_000))
  expect boat.ask(60_000, "summary 8 p")[1].contains("(0 early, 0 late, ")
  for back in 0..56 {
    expect boat.ask(60_000, "call 8 {back}")[1..3].all(line => line.contains(" in: refused: "))
  }
}
