// Relates a sensor's clock to the server's. Every time is in whole microseconds.

const million = 1_000_000

// A time on the server's monotonic clock.
pub type ServerTime = Int where 0 <= it <= 1 << 53

// The most that a sensor's clock gains or loses against the server's, in parts per million.
pub type Drift = Int where 0 <= it <= 100_000

// What a sensor's clock showed. A sensor picks a new `boot` each time that it starts, since its
// clock then starts afresh.
pub data Reading { boot: Boot, micros: SensorTime }
pub type Boot = Int where it >= 0
pub type SensorTime = Int where 0 <= it <= 1 << 53

// An answered probe. The sensor took `reading` at some moment between the two times.
pub data Sync {
  sent_at: ServerTime,
  reading: Reading,
  received_at: ServerTime,

  // A lower reading may be from before the clock jumped, and this probe would then mistime it.
  trusted_from: Int = 0,
} where sent_at <= received_at

// When something happened, on the server's clock: at `at`, give or take `uncertainty`.
pub data Estimate { at: EstimatedTime, uncertainty: Uncertainty }
pub type EstimatedTime = Int where -(1 << 54) <= it <= 1 << 54
pub type Uncertainty = Int where 0 <= it <= 1 << 53

pub spec fn Estimate.covers(self, time: Int) -> Bool { (time - @at).abs() <= @uncertainty }

// Whether a clock that keeps within `drift` could advance by `shown` while `elapsed` really passed.
pub spec fn keeps_time(shown: Int, elapsed: Int, drift: Int) -> Bool {
  (shown - elapsed).abs() * million <= drift * elapsed.abs()
}

// Whether `reading` could have been taken at `time`, if the sensor answered the probe at
// `answered_at`.
pub spec fn Sync.allows(self, answered_at: Int, reading: Reading, time: Int, drift: Drift) -> Bool {
  @sent_at <= answered_at <= @received_at
    and keeps_time(reading.micros - @reading.micros, time - answered_at, drift)
}

// Whether less than a second really passed while a clock advanced by `shown`, however slow it ran.
pub fn is_under_a_second(shown: SensorTime, drift: Drift) -> Bool {
  claim result == every elapsed: Int {
    if keeps_time(shown, elapsed, drift) { elapsed < 1_000_000 }
  }

  prove shown < million - drift or keeps_time(shown, max(shown, million), drift)
  shown < million - drift
}

// The most that a clock can be out by once it has advanced by `age`. A slow clock understates its
// age too, which is why this divides by less than a million.
fn drift_error(age: SensorTime, drift: Drift) -> Int {
  claim 0 <= result <= age.ceil_div(9)
  claim (result - 1) * (million - drift) < age * drift <= result * (million - drift)

  age.mul_div(drift, million - drift, :ceiling) else never
}

// Estimates when the sensor took `reading`, which may be before or after this probe.
pub fn Sync.estimate(self, reading: Reading, drift: Drift) -> Estimate {
  // A probe says nothing about the clock of another boot.
  proved require reading.boot == @reading.boot

  // The true time is covered, however the round trip was split between its two directions.
  claim every answered_at: Int {
    every time: Int {
      if @allows(answered_at, reading, time, drift) { result.covers(time) }
    }
  }

  // The uncertainty is half the round trip and the drift, each rounded up, and no more.
  claim result.uncertainty
    == (@received_at - @sent_at).ceil_div(2)
      + ((reading.micros - @reading.micros).abs() * drift).ceil_div(million - drift)

  round_trip = @received_at - @sent_at
  advance = reading.micros - @reading.micros
  Estimate {
    at: @sent_at + round_trip / 2 + advance,
    uncertainty: round_trip.ceil_div(2) + drift_error(advance.abs(), drift),
  }
}

// The most that the clock can have shown by `time`, if it has kept within `drift` since this probe.
pub fn Sync.highest_reading(self, time: ServerTime, drift: Drift) -> Int {
  claim every reading: Reading {
    every answered_at: Int {
      every taken_at: Int {
        if taken_at <= time and @allows(answered_at, reading, taken_at, drift) {
          reading.micros <= result
        }
      }
    }
  }

  // A sound clock can show this much, so the bound is tight.
  claim if time >= @sent_at { keeps_time(result - @reading.micros, time - @sent_at, drift) }

  elapsed = max(time - @sent_at, 0)
  @reading.micros + elapsed + (elapsed.mul_div(drift, million, :floor) else never)
}

// Whether no clock that keeps within `drift` could have given both answers.
pub fn Sync.contradicts(self, other: Sync, drift: Drift) -> Bool {
  // A sound clock is never accused, and nor is one that has only restarted.
  claim if result { @reading.boot == other.reading.boot }
  claim every answered_at: Int {
    every time in other.sent_at..=other.received_at {
      if @allows(answered_at, other.reading, time, drift) { not result }
    }
  }

  // A clock is accused whenever this probe puts the other's answer outside its round trip.
  claim if @reading.boot == other.reading.boot and not result {
    any time in other.sent_at..=other.received_at { @estimate(other.reading, drift).covers(time) }
  }

  if @reading.boot != other.reading.boot { return false }
  Estimate { at, uncertainty } = @estimate(other.reading, drift)
  spec nearest = at.clamp(other.sent_at, other.received_at)
  prove @estimate(other.reading, drift).covers(nearest) == ((nearest - at).abs() <= uncertainty)
  at + uncertainty < other.sent_at or at - uncertainty > other.received_at
}
