import ./clock { Reading }
import ./oar { Probe }
import ./samples { caught, withdrawn }

const lead: Estimate = caught(0, uncertainty: 1000).time

fn gap(difference: Int) -> Gap { Gap { difference, uncertainty: 3000 } }

// The verdict on a synchronized oar whose catches are timed like these, and arrive in this order.
// Each is given a boot of its own, so that its own probe sets its uncertainty.
fn verdict(catches: [Catch]) -> Verdict {
  var rower = Oar(0)
  rower.record_probe(Probe { token: 1, sent_at: 0 })
  expect rower.record_echo(1, Reading { boot: catches.size, micros: 0 }, 0)

  for boot, wanted in catches {
    Estimate { at, uncertainty } = wanted.time
    reading = Reading { boot, micros: at }
    rower.record_probe(Probe { token: 1, sent_at: at - uncertainty })
    expect rower.record_echo(1, reading, at + uncertainty)

    // A catch is withdrawn if its first copy arrives before it could have happened.
    if wanted.is_withdrawn { expect rower.record_catch(reading, 0) == :in_future }
    expect rower.record_catch(reading, wanted.arrived_at) == :counted
  }

  verdict_on(rower, lead)
}

test "a rower is early or late only by more than the combined uncertainty" {
  expect verdict([caught(-3001)]) == :early(gap(-3001))
  expect verdict([caught(3001)]) == :late(gap(3001))

  difference = each(-3000, -1, 0, 2999, 3000)
  expect verdict([caught(difference)]) == :refused(:too_close(gap(difference)))
}

test "the catch from this stroke is picked, in any order" {
  expect verdict([caught(1_020_000), caught(20_000), caught(-980_000)]) == :late(gap(20_000))
}

test "a lost catch isn't replaced by a neighboring stroke's" {
  expect verdict([caught(-980_000), caught(1_020_000)]) == :refused(:no_catch)
  expect verdict([]) == :refused(:no_catch)
}

test "a catch that may be half a second off isn't paired" {
  side = each(-1, 1)
  expect verdict([caught(side * 496_999)]) is :early(_) | :late(_)
  expect verdict([caught(side * each(497_000, 502_999))]) == :refused(:unsure_of_stroke(3000))
  expect verdict([caught(side * 503_000)]) == :refused(:no_catch)
}

test "a very uncertain clock can't tell which stroke its catch is in" {
  expect verdict([caught(0, 600_000)]) == :refused(:unsure_of_stroke(601_000))
}

test "of several catches that may be in the stroke, the nearest one's uncertainty is given" {
  possible = [caught(-900_000, 700_000), caught(100_000, 600_000), caught(1_100_000, 800_000)]
  expect verdict(possible) == :refused(:unsure_of_stroke(601_000))
}

test "two catches in one stroke are refused" {
  expect verdict([caught(-50_000), caught(50_000)]) == :refused(:several_catches)
}

test "one clock's catches have to be a second apart by its readings" {
  side = each(-1, 1)
  expect is_crowded(caught(0), [caught(0), caught(side * 999_999)], 0)
  expect not is_crowded(caught(0), [caught(0), caught(side * 1_000_000)], 0)
}

test "across a restart or a fault, they have to be a second apart as far as can be told" {
  side = each(-1, 1)
  var first = caught(0)
  if each(true, false) { first.reading.boot = 2 } else { first.sync.trusted_from = 1 }
  expect is_crowded(first, [first, caught(side * 995_999)], 0)
  expect not is_crowded(first, [first, caught(side * 996_000)], 0)
}

test "a withdrawn catch isn't judged" {
  expect verdict([withdrawn(50_000)]) == :refused(:clock_fault)
}
