import ./samples { caught, withdrawn }

const lead: Estimate = caught(0, uncertainty: 1000).time

fn gap(difference: Int) -> Gap { Gap { difference, uncertainty: 3000 } }

test "a rower is early or late only by more than the combined uncertainty" {
  expect compare(lead, [caught(-3001)]) == :early(gap(-3001))
  expect compare(lead, [caught(3001)]) == :late(gap(3001))

  difference = each(-3000, -1, 0, 2999, 3000)
  expect compare(lead, [caught(difference)]) == :refused(:too_close(gap(difference)))
}

test "the catch from this stroke is picked, in any order" {
  expect compare(lead, [caught(1_020_000), caught(20_000), caught(-980_000)]) == :late(gap(20_000))
}

test "a lost catch isn't replaced by a neighboring stroke's" {
  expect compare(lead, [caught(-980_000), caught(1_020_000)]) == :refused(:no_catch)
  expect compare(lead, []) == :refused(:no_catch)
}

test "a catch that may be half a second off isn't paired" {
  side = each(-1, 1)
  expect compare(lead, [caught(side * 496_999)]) is :early(_) | :late(_)
  expect compare(lead, [caught(side * each(497_000, 502_999))]) == :refused(:unsure_of_stroke(3000))
  expect compare(lead, [caught(side * 503_000)]) == :refused(:no_catch)
}

test "a very uncertain clock can't tell which stroke its catch is in" {
  expect compare(lead, [caught(0, 600_000)]) == :refused(:unsure_of_stroke(601_000))
}

test "of several catches that may be in the stroke, the nearest one's uncertainty is given" {
  possible = [caught(-900_000, 700_000), caught(100_000, 600_000), caught(1_100_000, 800_000)]
  expect compare(lead, possible) == :refused(:unsure_of_stroke(601_000))
}

test "two catches in one stroke are refused" {
  expect compare(lead, [caught(-50_000), caught(50_000)]) == :refused(:several_catches)
}

test "one clock's catches have to be a second apart by its readings" {
  side = each(-1, 1)
  expect is_crowded(caught(0), [caught(0), caught(side * 999_999)], 0)
  expect not is_crowded(caught(0), [caught(0), caught(side * 1_000_000)], 0)
}

test "across a restart or a fault, they have to be a second apart as far as can be told" {
  side = each(-1, 1)
  var first = caught(0)
  if each(true, false) { first.reading.boot = 2 } else { first.sync.trusted_from = 1 }
  expect is_crowded(first, [first, caught(side * 995_999)], 0)
  expect not is_crowded(first, [first, caught(side * 996_000)], 0)
}

test "a withdrawn catch isn't judged" {
  expect compare(lead, [withdrawn(50_000)]) == :refused(:clock_fault)
}
