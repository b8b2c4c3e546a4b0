// What the server knows about one oar's sensor.
import ./clock { ServerTime }

const max_probes = 32

// A random number that ties an echo to its probe.
pub type Token = Int where it >= 0

pub data Probe { token: Token, sent_at: ServerTime }

pub type Oar {
  pub readonly probes: List<Probe> = [],  // the unanswered ones, oldest first
}
  claim @probes.size <= max_probes

pub fn Oar.new() -> Oar { Oar {} }

pub fn Oar.record_probe(edit self, probe: Probe) {
  if @probes.size == max_probes { _ = @probes.remove(0) }
  @probes.push(probe)
}
