// A stroke is refused if the lead has another catch less than a second from it.
import random { Rng }
import ./boat { Boat, any_delay }
import ./clock { Reading }
import ./crew { Crew }
import ./oar
import ./protocol

const crowded: List<Text> = ["refused: oar 8 has two catches less than a second apart"]

// The lead's frames take 105 ms each way, and oar 1 is `offset` behind in each of eight strokes.
fn on_slow_link(period: Int, offset: Int) -> Boat {
  var boat = Boat()
  boat.join(8, outward: 105, back: 105)
  boat.join(1)
  for index in 0..8 {
    boat.row(8, 1000 + index * period, delay: 105)
    boat.row(1, 1000 + index * period + offset)
  }

  boat
}

test "on a slow link, 75 strokes a minute are refused" {
  var boat = on_slow_link(period: 800, offset: -430)
  for request in ["report 8 3", "call 8 3"] { expect boat.ask(7500, request) == crowded }
  expect boat.ask(7500, "summary 8 p") == ["piece p of oar 8, running, strokes 0, skipped 8"]
}

test "on a slow link, strokes that are over a second apart are measured" {
  var boat = on_slow_link(period: 1100, offset: -200)
  expect boat.ask(9500, "summary 8 p") == [
    "piece p of oar 8, running, strokes 8, skipped 0",
    "oar 1 early by 200.000 ms on average, uncertainty 107.052 ms "
      + "(8 early, 0 late, 0 close, 0 unmeasured)",
  ]
}

test "on a slow link, a lead's sensor that fires twice gets nobody blamed" {
  var boat = Boat()
  boat.join(8, outward: 410)
  boat.join(1)
  for at in [3000, 3600] { boat.row(8, at) }
  boat.row(1, 3150)
  for request in ["report 8", "report 8 1", "call 8"] { expect boat.ask(4500, request) == crowded }
  expect boat.ask(4500, "summary 8 p") == ["piece p of oar 8, running, strokes 0, skipped 2"]
}

test "the lead's catches are crowded just when the slowest clock would still put them under 1 s" {
  (drift, shown) = each((0, 1_000_000), (50, 999_950), (100_000, 900_000))
  is_under = each(true, false)
  var crew = Crew(drift)
  crew.record_probe(8, oar.Probe { token: 1, sent_at: 0 })
  expect crew.record_echo(8, 1, Reading { boot: 1, micros: 0 }, 210_000)
  for micros in [1_000_000, 1_000_000 + shown - if is_under { 1 } else { 0 }] {
    expect crew.record_catch(8, Reading { boot: 1, micros }, 3_000_000) == :counted
  }

  for back in 0..2 {
    expect (protocol.answer_report(crew, 8, back, 3_000_000) == "{crowded[0]}\n") == is_under
  }
}

// The lead catches at these times, on a link where any frame may take several seconds.
fn on_any_link(edit rng: Rng, times: [Int]) -> Boat {
  var boat = Boat()
  for at in 0..30_000 by 3000 { boat.probe(8, at, any_delay(edit rng), any_delay(edit rng)) }
  for at in times { boat.row(8, at, any_delay(edit rng)) }
  boat
}

test "on any link, just the lead's catches that were under a second apart are refused" (seed: u32) {
  var rng = random.new(seed), times: List<Int> = [9000]
  for index in 0..9 {
    times.push(times[index] + [1, 600, 999, 1000, 1001, 2000][rng.below(6)])
  }

  var boat = on_any_link(edit rng, times)
  skipped = times.count(time => times.any(other => 0 < (other - time).abs() < 1000))
  expect boat.ask(40_000, "summary 8 p")
    == ["piece p of oar 8, running, strokes {10 - skipped}, skipped {skipped}"]

  for command in ["report", "call"] {
    var refused = 0
    for back in 0..10 {
      if boat.ask(40_000, "{command} 8 {back}") == crowded { refused += 1 }
    }

    expect refused == skipped
  }
}

test "a clock that's set back doesn't crowd its earlier strokes by showing their readings again" {
  var boat = Boat()
  boat.join(8)
  boat.row(8, 1000)
  boat.jump(8, 30_500, -30_000)
  boat.row(8, 31_300)
  expect boat.ask(32_000, "report 8 1") == ["stroke of oar 8, 1 back, 31.000 s ago"]
}
