// The sensor's clock showed 500 s during a probe that was sent at 10 s.
fn probed_in(round_trip: Int) -> Sync {
  Sync {
    sent_at: 10_000_000,
    reading: Reading { boot: 1, micros: 500_000_000 },
    received_at: 10_000_000 + round_trip,
  }
}

fn estimate(round_trip: Int, micros: SensorTime, drift: Drift) -> (Int, Int) {
  result = probed_in(round_trip).estimate(Reading { boot: 1, micros }, drift)
  (result.at, result.uncertainty)
}

test "a fresh estimate is uncertain by half the round trip, rounded up" {
  expect estimate(4000, 500_000_000, 100) == (10_002_000, 2000)
  expect estimate(4001, 500_000_000, 100) == (10_002_000, 2001)
  expect estimate(0, 500_000_000, 100) == (10_000_000, 0)
}

test "the uncertainty grows with age, on both sides of the probe" {
  expect estimate(4000, 509_999_000, 100) == (20_001_000, 3000)
  expect estimate(4000, 490_001_000, 100) == (3000, 3000)
  expect estimate(4000, 509_999_000, 0) == (20_001_000, 2000)
}

test "a clock that runs as slowly as it may is still covered" {
  // In 10 s, a clock that loses a tenth advances by 9 s.
  expect estimate(0, 509_000_000, 100_000) == (19_000_000, 1_000_000)
}

test "the largest times don't overflow" {
  sync = Sync { sent_at: 0, reading: Reading { boot: 1, micros: 0 }, received_at: 1 << 53 }
  expect sync.estimate(Reading { boot: 1, micros: 1 << 53 }, 100_000).at == 3 << 52
}

test "two syncs contradict each other when no allowed clock fits both" {
  // This reading was due between 19.998 s and 20.004 s.
  reading = Reading { boot: 1, micros: 509_999_000 }
  (sent_at, received_at, is_contradicted) = each(
    (19_990_000, 19_997_999, true),
    (19_990_000, 19_998_000, false),
    (20_004_000, 20_010_000, false),
    (20_004_001, 20_010_000, true),
  )
  expect probed_in(4000).contradicts(Sync { sent_at, reading, received_at }, 100) == is_contradicted
}
