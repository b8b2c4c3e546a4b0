// Ready-made values that several modules' tests share.
import ./clock { Estimate, Reading, Sync }
import ./oar { Catch }

// A catch that was measured to be `offset` after the lead's, in microseconds.
pub fn caught(offset: Int, uncertainty: Int = 2000) -> Catch {
  reading = Reading { boot: 1, micros: 10_000_000 + offset }
  sync = Sync { sent_at: 0, reading, received_at: 0 }
  Catch {
    reading,
    sync,
    time: Estimate { at: reading.micros, uncertainty },
    arrived_at: 20_000_000,
  }
}

pub fn withdrawn(offset: Int) -> Catch { Catch { ..caught(offset), is_withdrawn: true } }
