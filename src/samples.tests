// Ready-made values that several modules' tests share.
import ./clock { Estimate, Reading, ServerTime, Sync }
import ./crew { Crew }
import ./oar { Catch, Probe }

// A catch that was measured to be `offset` after the lead's, in microseconds.
pub fn caught(offset: Int, uncertainty: Int = 2000) -> Catch {
  reading = Reading { boot: 1, micros: 10_000_000 + offset }
  sync = Sync { sent_at: 0, reading, received_at: 0 }
  Catch {
    reading,
    sync,
    time: Estimate { at: reading.micros, uncertainty },
    arrived_at: 20_000_000,
  }
}

pub fn withdrawn(offset: Int) -> Catch { Catch { ..caught(offset), is_withdrawn: true } }

// The lead has sent `count` catches, 2 s apart, the last of them 1 s before `now`.
pub fn crew_after(count: Int, now: ServerTime) -> Crew {
  var crew = Crew(0)
  crew.record_probe(8, Probe { token: 1, sent_at: 0 })
  expect crew.record_echo(8, 1, Reading { boot: 1, micros: 2000 }, 4000)
  for back in reverse 0..count {
    reading = Reading { boot: 1, micros: now - 1_000_000 - back * 2_000_000 }
    expect crew.record_catch(8, reading, now) == :counted
  }

  crew
}
