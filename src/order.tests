// The lead's strokes are counted in the order that they were rowed.
import ./boat { Boat }

test "after the lead's link stalls, its strokes are still counted in order" {
  var boat = Boat()
  for oar in [1, 2] { boat.join(oar) }

  // All that the lead sends is held until 5.1 s, when its repeated hello also gets it a probe.
  boat.probe(8, 0, back: 5098)
  for at in [5100, 6000, 7000, 8000, 9000] { boat.probe(8, at) }
  for at in [1000, 3000, 5000] { boat.row(8, at, delay: 5100 - at) }
  for (oar, offset) in [(1, -40), (2, 50)] { boat.row(oar, 5000 + offset) }
  boat.row_together(7000, [-40, 50])
  boat.row(8, 9000)

  for (at, back, age) in [(7200, 0, "0.200"), (9200, 1, "2.200")] {
    expect boat.ask(at, "call 8 {back}")
      == ["stroke of oar 8, {back} back, {age} s ago", "first in: oar 1", "last in: oar 2"]
    expect boat.ask(at, "report 8 {back}")[1].starts_with("oar 1 early by 40.000 ms")
  }
}

test "a stroke after the lead's restart isn't passed over because it's poorly timed" {
  var boat = Boat()
  for oar in [1, 2] { boat.join(oar) }
  for at in [0, 1000, 2000, 11_000] { boat.probe(8, at) }
  boat.probe(8, 3000, outward: 6000)
  for at in [2000, 4000, 6000] { boat.row_together(at, [-40, 50]) }
  boat.restart(8, 6500)
  boat.row_together(8000, [50, -40])

  // The stroke at 8 s is timed at 5 s, give or take 3 s.
  heading = "stroke of oar 8, 0 back, 6.999 s ago"
  why = "refused: can't tell which stroke oar 1's catch is in"
  expect boat.ask(12_000, "call 8") == [heading, "first in: {why}", "last in: {why}"]
  expect boat.ask(12_000, "report 8")[0] == heading
  expect boat.ask(12_000, "call 8 1")
    == ["stroke of oar 8, 1 back, 6.000 s ago", "first in: oar 1", "last in: oar 2"]
}

test "a stalled boot's strokes come before the next boot's, if they arrived before it rowed" {
  var boat = Boat()
  boat.probe(8, 0, back: 5098)
  for at in [1000, 3000, 5000] { boat.row(8, at, delay: 5100 - at) }
  boat.restart(8, 5500)
  boat.probe(8, 6000)
  boat.row(8, 7000)
  expect boat.ask(7200, "report 8") == ["stroke of oar 8, 0 back, 0.200 s ago"]
}

test "the strokes on both sides of a jump are counted in order, though their readings aren't" {
  var boat = Boat()
  for at in 0..100_000 by 1000 { boat.probe(8, at) }
  boat.jump(8, 30_500, -100_000)
  for at in [1000, 95_000] { boat.row(8, at) }
  expect boat.ask(96_000, "report 8") == ["stroke of oar 8, 0 back, 1.000 s ago"]
  expect boat.ask(96_000, "report 8 1") == ["stroke of oar 8, 1 back, 95.000 s ago"]
}

test "a summary's last reason is that of the stroke that was rowed last" {
  var boat = Boat()
  boat.join(1)
  boat.probe(8, 0, back: 5098)
  boat.probe(8, 6000)
  boat.row(8, 5000, delay: 100)
  boat.row(1, 5000)
  boat.row(8, 7000)
  expect boat.ask(7200, "summary 8 p")[1].contains("last reason: no catch in this stroke (")
}

test "the lead's catch after a restart isn't counted until its sensor is synchronized" {
  var boat = Boat(drift: 0)
  for oar in [8, 1, 2] { boat.join(oar) }
  boat.row_together(1300, [50, -50])
  boat.restart(8, 3200)
  boat.row_together(3300, [-50, 50])

  expect boat.ask(3700, "call 8")
    == ["stroke of oar 8, 0 back, 2.400 s ago", "first in: oar 2", "last in: oar 1"]
  expect boat.ask(5000, "call 8")
    == ["stroke of oar 8, 0 back, 1.700 s ago", "first in: oar 1", "last in: oar 2"]
}
