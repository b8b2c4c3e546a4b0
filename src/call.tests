import ./boat { Boat }
import ./samples { caught, withdrawn }

// Who was first and last in, where oar 8 leads and `rowers` has the catches of oars 1, 2 and so on.
fn ends(rowers: [List<Catch>], lead_uncertainty: Int = 2000) -> (Pick, Pick) {
  lead = caught(0, lead_uncertainty).time
  var others = List<Entry>()
  for index, catches in rowers { others += rower_entries(index + 1, lead, catches) }
  (pick(:first, 8, lead, others), pick(:last, 8, lead, others))
}

test "a rower is named only by more than the two catches' combined uncertainty" {
  expect ends([[caught(-40_000)], [caught(-44_001)]]) == (:named(2), :named(8))
  expect ends([[caught(40_000)], [caught(44_001)]]) == (:named(8), :named(2))
  expect ends([[caught(4001)]]) == (:named(8), :named(1))

  margin = each(-4000, 0, 1, 4000)
  expect ends([[caught(-40_000)], [caught(-40_000 + margin)]]) == (:too_close, :named(8))
  expect ends([[caught(40_000)], [caught(40_000 + margin)]]) == (:named(8), :too_close)
  expect ends([[caught(margin)]]) == (:too_close, :too_close)
}

test "a tie is refused even with perfect clocks" {
  expect ends([[caught(-1, 0)], [caught(-1, 0)]], lead_uncertainty: 0) == (:too_close, :named(8))
}

test "a tie in the middle of the crew doesn't matter" {
  expect ends([[caught(-9000)], [caught(0)], [caught(9000)]]) == (:named(1), :named(3))
}

test "the lead's uncertainty doesn't blur the order of two other rowers" {
  rowers: List<List<Catch>> = [[caught(-90_000)], [caught(-85_000)]]
  expect ends(rowers, lead_uncertainty: 50_000) == (:named(1), :named(8))
}

test "a rower behind the runner-up may have been first, if their clock is poor enough" {
  expect ends([[caught(-40_000)], [caught(-30_000)], [caught(-20_000, 18_000)]]).0 == :too_close
  expect ends([[caught(-40_000)], [caught(-30_000)], [caught(-20_000, 17_999)]]).0 == :named(1)
}

test "a rower with no catch in the stroke is left out" {
  elsewhere: List<Catch> = [caught(-504_000), withdrawn(504_000)]
  expect ends([[], elsewhere, [caught(30_000)]]) == (:named(8), :named(3))
  expect ends([[], elsewhere]) == (:no_other_catch, :no_other_catch)
  expect ends([]) == (:no_other_catch, :no_other_catch)
}

test "a rower with several catches isn't named, and blocks only an end that one could take" {
  several = Pick.blocked_by(2, :several_catches)
  expect ends([[caught(50_000)], [caught(10_000), caught(20_000)]]) == (:named(8), :named(1))
  expect ends([[caught(50_000)], [caught(10_000), caught(90_000)]]) == (:named(8), several)
  expect ends([[caught(50_000)], [caught(-90_000), caught(90_000)]]) == (several, several)
  expect ends([[], [caught(-90_000), caught(-80_000)]]) == (several, :named(8))
}

test "a catch that may be from another stroke blocks only an end that it could take" {
  unsure = Pick.blocked_by(2, :unsure_of_stroke)
  expect ends([[caught(50_000)], [caught(499_000)]]) == (:named(8), unsure)
  expect ends([[caught(50_000)], [caught(-503_999)]]) == (unsure, :named(1))
  expect ends([[caught(50_000)], [caught(20_000, 600_000)]]) == (unsure, unsure)
}

test "the lead isn't ranked against just a catch that may be from another stroke" {
  unsure = Pick.blocked_by(1, :unsure_of_stroke)
  expect ends([[caught(each(-499_000, 499_000))]]) == (unsure, unsure)
}

test "a rower's catch in the stroke rules out their others that only may be in it" {
  expect ends([[caught(-30_000), caught(2_000_000, 1_900_000)]]) == (:named(1), :named(8))
}

test "a withdrawn catch blocks both ends, wherever in the stroke it seemed to be" {
  faulty = Pick.blocked_by(2, :clock_fault)
  expect ends([[caught(50_000)], [withdrawn(each(-90_000, 20_000, 499_000))]]) == (faulty, faulty)
  expect ends([[caught(50_000)], [caught(10_000), withdrawn(20_000)]]) == (faulty, faulty)
  expect ends([[], [withdrawn(20_000)]]) == (faulty, faulty)
}

test "a call ends with the rowers whom it left out" {
  var boat = Boat()
  for oar in [8, 4, 3, 2, 1] { boat.join(oar) }
  boat.restart(4, 1200)
  boat.row_together(1300, [600, 30, -40, 90])
  boat.row_together(3300, [60, 30, -40, 90])
  boat.row(8, 5300)

  expect boat.ask(1950, "call 8") == [
    "stroke of oar 8, 0 back, 0.650 s ago",
    "first in: oar 3",
    "last in: oar 2",
    "left out: oar 1, oar 4",
  ]
  expect boat.ask(3000, "call 8")[1..] == ["first in: oar 3", "last in: oar 4", "left out: oar 1"]
  expect boat.ask(4000, "call 8")[1..] == ["first in: oar 3", "last in: oar 4"]
  expect boat.ask(6000, "call 8")[1..] == [
    "first in: refused: no other catch in this stroke",
    "last in: refused: no other catch in this stroke",
    "left out: oar 1, oar 2, oar 3, oar 4",
  ]
}
