import ./boat { Boat }

test "a catch outside the marks still counts in a piece's stroke, or crowds it" {
  var boat = Boat(drift: 0, piece_start: 2000)
  for oar in [8, 1] { boat.join(oar) }
  boat.row_together(2020, [-60])
  boat.row_together(3900, [160])
  boat.row(8, 4500)

  expect boat.ask(4000, "stop p") == ["piece p stopped, 2.000 s long"]
  expect boat.ask(4200, "summary 8 p") == [
    "piece p of oar 8, stopped, strokes 2, skipped 0",
    "oar 1 late by 50.000 ms on average, uncertainty 4.000 ms "
      + "(1 early, 1 late, 0 close, 0 unmeasured)",
  ]
  expect boat.ask(5000, "summary 8 p") == [
    "piece p of oar 8, stopped, strokes 1, skipped 1",
    "oar 1 early by 60.000 ms on average, uncertainty 4.000 ms "
      + "(1 early, 0 late, 0 close, 0 unmeasured)",
  ]
}

test "a stroke that has left a rower's history is unmeasured, and its piece isn't too old" {
  var boat = Boat(drift: 0)
  times = List.filled_by(4098, index => 1300 + index * 2000)
  for oar in [8, 1] {
    for at in 0..times[4097] by 1000 { boat.probe(oar, at) }
  }

  for at in times[..3] { boat.row(8, at) }
  for at in times { boat.row(1, at + 50) }

  // Oar 1's 4,097th catch pushes out its first.
  no_catch = "no catch in this stroke"
  expect boat.ask(times[4096] + 500, "report 8 2")[1..] == ["oar 1 refused: {no_catch}"]
  expect boat.ask(times[4096] + 500, "summary 8 p") == [
    "piece p of oar 8, running, strokes 3, skipped 0",
    "oar 1 late by 50.000 ms on average, uncertainty 4.000 ms "
      + "(0 early, 2 late, 0 close, 1 unmeasured)",
  ]
  expect boat.ask(times[4097] + 500, "summary 8 p") == [
    "piece p of oar 8, running, strokes 3, skipped 0",
    "oar 1 refused: too few strokes measured, last reason: {no_catch} "
      + "(0 early, 1 late, 0 close, 2 unmeasured)",
  ]
}
