// What the server knows about one oar's sensor.
import ./clock { Drift, Reading, ServerTime, Sync }

const max_probes = 32
const max_syncs = 16

// A random number that ties an echo to its probe.
pub type Token = Int where it >= 0

pub data Probe { token: Token, sent_at: ServerTime }

// No boot is treated as the current one. Each reading is only ever used with syncs from its own
// boot, so a late frame from before a restart does no harm.
pub type Oar {
  pub readonly drift: Drift,
  pub readonly probes: List<Probe> = [],  // the unanswered ones, oldest first
  pub readonly syncs: List<Sync> = [],    // oldest first
}
  claim @probes.size <= max_probes and @syncs.size <= max_syncs

pub fn Oar.new(drift: Drift) -> Oar { Oar { drift } }

pub fn Oar.record_probe(edit self, probe: Probe) {
  if @probes.size == max_probes { _ = @probes.remove(0) }
  @probes.push(probe)
}

// Returns false, and changes nothing, unless the echo answers a probe that's still open.
pub fn Oar.record_echo(edit self, token: Token, reading: Reading, now: ServerTime) -> Bool {
  claim result == (old @probes).any(probe => probe.token == token and probe.sent_at <= now)
  claim result or identical(self, old self)

  // The round trip is timed from the very probe that was answered.
  claim if result {
    any probe in old @probes {
      probe.token == token
        and probe.sent_at <= now
        and @syncs.last() == Sync { sent_at: probe.sent_at, reading, received_at: now }
    }
  }

  index =
    @probes.find_where(probe => probe.token == token and probe.sent_at <= now) else return false
  sync = Sync { sent_at: @probes[index].sent_at, reading, received_at: now }

  // An earlier probe that's answered after this one could only have a longer round trip.
  @probes.remove_range(0, index + 1)
  if @syncs.size == max_syncs { _ = @syncs.remove(0) }
  @syncs.push(sync)
  true
}

// Of the syncs from the reading's own boot, returns the one that leaves it least uncertain.
fn Oar.best_sync(self, reading: Reading) -> Sync? {
  claim (result is not none) == @syncs.any(sync => sync.reading.boot == reading.boot)
  claim if result is some(best) { best.reading.boot == reading.boot and @syncs.has(best) }

  @syncs
    .filter(sync => sync.reading.boot == reading.boot)
    .min_by(sync => sync.estimate(reading, @drift).uncertainty)
}
