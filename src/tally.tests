fn gap(difference: Int, uncertainty: Int = 4000) -> Gap { Gap { difference, uncertainty } }

// The verdict that a report gives for this difference.
fn measured(difference: Int, uncertainty: Int = 4000) -> Verdict {
  found = gap(difference, uncertainty)
  if difference < -uncertainty { return :early(found) }
  if difference > uncertainty { :late(found) } else { :refused(:too_close(found)) }
}

fn average(differences: [Int]) -> Average {
  sum_up(differences.map(difference => measured(difference))).average
}

test "close strokes count toward the average" {
  expect sum_up([10_000, 2000, 3000, 9000].map(difference => measured(difference))) == Tally {
    average: :late(gap(6000)),
    counts: Counts { early: 0, late: 2, close: 2, unmeasured: 0 },
  }
}

test "an average has to be greater than its uncertainty" {
  expect average([-30_000, 30_000, -30_000, 14_000]) == :too_close(gap(-4000))
  expect average([4000]) == :too_close(gap(4000))
  expect average([4001]) == :late(gap(4001))
  expect average([-4001]) == :early(gap(-4001))
}

test "an average is rounded toward zero, which adds a microsecond to its uncertainty" {
  expect average([10_000, 10_000, 21_000]) == :late(gap(13_666, 4001))
  expect average([-10_000, -10_000, -21_000]) == :early(gap(-13_666, 4001))
  expect average([4001, 4002]) == :too_close(gap(4001, 4001))
}

test "the uncertainty is the mean, rounded up, however many strokes there are" {
  expect sum_up([measured(9000, 1), measured(9000, 2)]).average == :late(gap(9000, 2))
  expect average(List.filled(4096, 3999)) == :too_close(gap(3999))
}

test "half the strokes are enough, and with fewer the latest unmeasured one gives the reason" {
  half: List<Verdict> = [:refused(:no_catch), measured(-50_000)]
  expect sum_up(half).average == :early(gap(-50_000))

  latest = each(Refusal.clock_fault, :several_catches, :unsynchronized, :unsure_of_stroke(9))
  expect sum_up(half + [:refused(:no_catch), :refused(latest), measured(0)]) == Tally {
    average: :too_few(latest),
    counts: Counts { early: 1, late: 0, close: 1, unmeasured: 3 },
  }
}
