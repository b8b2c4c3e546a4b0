// Orders and searches an oar's catches. They're kept in order of estimated time, and can also be
// listed by their clocks' readings, or as they were rowed.
part proofs/history

import ./clock { EstimatedTime, Uncertainty }
import ./oar { Catch, ClockId, Oar }

// Returns the catch that was rowed `back` before the latest.
pub fn catch_back(oar: Oar, back: Size) -> Catch? {
  claim (result is none) == (back >= oar.catches.size)
  claim if result is some(caught) { oar.catches.has(caught) }

  as_rowed(oar).get(oar.catches.size - 1 - back)
}

// Returns the catches in the order that they were rowed. A slow probe can put the estimates out of
// order, but not one clock's readings. Those of different clocks go by the latest that they can
// have happened, which is right wherever the order is certain.
pub fn as_rowed(oar: Oar) -> List<Catch> {
  claim never panics
  claim terminates
  claim is_permutation(result, oar.catches)
  claim every i in 0..result.size {
    every j in 0..i {
      if result[j].clock() == result[i].clock() {
        result[j].reading.micros < result[i].reading.micros
      }
    }
  }

  var times = bound_times(by_reading(oar))
  times.sort_by(bounded => (bounded.latest, bounded.caught.reading.micros))
  times.map(bounded => bounded.caught)
}

// A catch, and the latest that it can have happened.
data Bounded { caught: Catch, latest: Int }

// A catch was no later than its estimate allows, its arrival, or the next that its clock read.
fn bound_times(catches: [Catch]) -> List<Bounded> {
  proved require is_by_reading(catches)
  claim result.map(bounded => bounded.caught) == catches
  claim every i in 0..result.size {
    every j in 0..i {
      if catches[j].clock() == catches[i].clock() { result[j].latest <= result[i].latest }
    }
  }

  var times = catches.map(caught => {
    Bounded { caught, latest: min(caught.time.at + caught.time.uncertainty, caught.arrived_at) }
  })

  for next in reverse 1..times.size {
    if catches[next - 1].clock() == catches[next].clock() {
      times[next - 1].latest = min(times[next - 1].latest, times[next].latest)
    }
  }

  times
}

// Where a catch comes when each clock's catches are listed in turn, by their readings.
data Place { clock: ClockId, micros: Int }

Place is Ordered

fn place_of(caught: Catch) -> Place {
  Place { clock: caught.clock(), micros: caught.reading.micros }
}

pub spec fn is_by_reading(catches: [Catch]) -> Bool {
  every i in 0..catches.size {
    every j in 0..i { place_of(catches[j]) <= place_of(catches[i]) }
  }
}

// Returns each clock's catches in turn, in the order that it read them.
pub fn by_reading(oar: Oar) -> List<Catch> {
  claim is_permutation(result, oar.catches), is_by_reading(result)

  oar.catches.sorted_by(caught => place_of(caught))
}

// Returns the catches that the same clock read less than `reach` from `middle`.
pub fn read_near(catches: [Catch], middle: Catch, reach: Uncertainty) -> [Catch] {
  proved require is_by_reading(catches)
  claim every caught in result { catches.has(caught) }
  claim every caught in catches {
    if caught.clock() == middle.clock()
        and (caught.reading.micros - middle.reading.micros).abs() < reach {
      result.has(caught)
    }
  }

  Place { clock, micros } = place_of(middle)
  from =
    catches.partition_point(caught => place_of(caught) <= Place { clock, micros: micros - reach })
  rest = catches[from..]
  rest[..rest.partition_point(caught => place_of(caught) < Place { clock, micros: micros + reach })]
}

// Returns the catches whose estimated time is less than `reach` from `at`.
pub fn timed_near(oar: Oar, at: EstimatedTime, reach: Uncertainty) -> [Catch] {
  claim result == oar.catches.filter(caught => (caught.time.at - at).abs() < reach)

  proof in_order(oar.catches)
  from = oar.catches.partition_point(caught => caught.time.at <= at - reach)
  to = from + oar.catches[from..].partition_point(caught => caught.time.at < at + reach)

  // The history is in order of time, so the near catches are all in one run.
  prove every i in 0..oar.catches.size {
    ((oar.catches[i].time.at - at).abs() < reach) == (from <= i < to)
  }

  proof filter_is_run(oar.catches, from, to, caught => (caught.time.at - at).abs() < reach)
  oar.catches[from..to]
}
