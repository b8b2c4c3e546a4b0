import ./boat { Boat }
import ./clock { Reading }
import ./oar { Probe }
import ./piece { Pieces }
import ./protocol
import ./samples { crew_after }

test "a piece is too old if it starts before the oldest catch in a full history" {
  now = 10_000_000_000
  crew = crew_after(4097, now)
  var pieces = Pieces()
  for ago in [9000, 8192, 8191, 60] { _ = protocol.start(edit pieces, "p{ago}", ago, now) }
  expect ["p9000", "p8192", "p8191", "p60"].map(
    name => protocol.answer_summary(crew, pieces, 8, name)
  )
    == [
      "refused: piece p9000 is too old\n",
      "refused: piece p8192 is too old\n",
      "piece p8191 of oar 8, running, strokes 4096, skipped 0\n",
      "piece p60 of oar 8, running, strokes 30, skipped 0\n",
    ]
}

test "a piece holds a catch at its start, but not one at its stop" {
  now = 10_000_000
  var pieces = Pieces()
  _ = protocol.start(edit pieces, "a", 5, now)
  _ = protocol.stop(edit pieces, "a", 1, now)
  expect protocol.answer_summary(crew_after(4, now), pieces, 8, "a")
    == "piece a of oar 8, stopped, strokes 2, skipped 0\n"
}

test "a catch outside the marks still counts in a piece's stroke, or crowds it" {
  var boat = Boat(drift: 0, piece_start: 2000)
  for oar in [8, 1] { boat.join(oar) }
  boat.row_together(2020, [-60])
  boat.row_together(3900, [160])
  boat.row(8, 4500)

  expect boat.ask(4000, "stop p") == ["piece p stopped, 2.000 s long"]
  expect boat.ask(4200, "summary 8 p") == [
    "piece p of oar 8, stopped, strokes 2, skipped 0",
    "oar 1 late by 50.000 ms on average, uncertainty 4.000 ms "
      + "(1 early, 1 late, 0 close, 0 unmeasured)",
  ]
  expect boat.ask(5000, "summary 8 p") == [
    "piece p of oar 8, stopped, strokes 1, skipped 1",
    "oar 1 early by 60.000 ms on average, uncertainty 4.000 ms "
      + "(1 early, 0 late, 0 close, 0 unmeasured)",
  ]
}

test "a stroke that has left a rower's history is unmeasured, and its piece isn't too old" {
  var boat = Boat(drift: 0)
  times = List.filled_by(4098, index => 1300 + index * 2000)
  for oar in [8, 1] {
    for at in 0..times[4097] by 1000 { boat.probe(oar, at) }
  }

  for at in times[..3] { boat.row(8, at) }
  for at in times { boat.row(1, at + 50) }

  // Oar 1's 4,097th catch pushes out its first.
  no_catch = "no catch in this stroke"
  expect boat.ask(times[4096] + 500, "report 8 2")[1..] == ["oar 1 refused: {no_catch}"]
  expect boat.ask(times[4096] + 500, "summary 8 p") == [
    "piece p of oar 8, running, strokes 3, skipped 0",
    "oar 1 late by 50.000 ms on average, uncertainty 4.000 ms "
      + "(0 early, 2 late, 0 close, 1 unmeasured)",
  ]
  expect boat.ask(times[4097] + 500, "summary 8 p") == [
    "piece p of oar 8, running, strokes 3, skipped 0",
    "oar 1 refused: too few strokes measured, last reason: {no_catch} "
      + "(0 early, 1 late, 0 close, 2 unmeasured)",
  ]
}

test "a summary's last reason may come from a catch that's far outside the stroke" {
  var crew = Crew(0)
  for (oar, round_trip) in [(8, 0), (1, 6_000_000)] {
    crew.record_probe(oar, Probe { token: 1, sent_at: 0 })
    expect crew.record_echo(oar, 1, Reading { boot: 1, micros: round_trip / 2 }, round_trip)
  }

  for (oar, micros) in [(8, 1_000_000), (8, 9_000_000), (1, 7_000_000)] {
    expect crew.record_catch(oar, Reading { boot: 1, micros }, 10_000_000) == :counted
  }

  found = make(crew, 8, Piece { name: "a", start: 0 }) else panic("the history isn't full")
  expect found.rows[0].tally.average == :too_few(:unsure_of_stroke(3_000_000))
}
