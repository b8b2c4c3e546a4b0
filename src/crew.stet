// Every oar that the server has heard from. This records the sensors' frames, and finds the stroke
// and the oars that the coach is asking about.
import ./clock { Drift, Reading, ServerTime }
import ./history
import ./oar { Catch, Oar, Probe, Receipt, Token }
import ./stroke

pub const max_oars = 16  // as many as an eight would have if everyone sculled

pub type OarNumber = Int where 1 <= it <= max_oars

pub type Crew { pub readonly drift: Drift, pub readonly oars: Map<OarNumber, Oar> = Map() }
  claim every _, oar in @oars { oar.drift == @drift }

pub fn Crew.new(drift: Drift) -> Crew { Crew { drift } }

pub fn Crew.record_probe(edit self, number: OarNumber, probe: Probe) {
  claim @oars.get(number) == after_probe((old self).oar(number), probe)
  claim @differs_only_in(number, old self)

  @oars.get_or_insert(number, Oar(@drift)).record_probe(probe)
}

pub fn Crew.record_echo(
  edit self,
  number: OarNumber,
  token: Token,
  reading: Reading,
  now: ServerTime,
) -> Bool {
  claim (@oar(number), result) == after_echo((old self).oar(number), token, reading, now)
  claim @differs_only_in(number, old self)

  edit oar = @oars.get(number) else return false
  oar.record_echo(token, reading, now)
}

pub fn Crew.record_catch(
  edit self,
  number: OarNumber,
  reading: Reading,
  now: ServerTime,
) -> Receipt {
  claim (@oar(number), result) == after_catch((old self).oar(number), reading, now)
  claim @differs_only_in(number, old self)

  @oars.get_or_insert(number, Oar(@drift)).record_catch(reading, now)
}

pub fn Crew.others(self, lead: OarNumber) -> List<OarNumber> {
  claim every number in result { number != lead and @oars.has(number) }
  claim every number, _ in @oars { number == lead or result.has(number) }

  @oars.keys().filter(number => number != lead).sorted()
}

pub type NoReport = no_such_stroke | clock_fault | crowded

// Returns the catch that's `back` before the lead's latest, if others can be compared with it.
pub fn Crew.lead_catch(self, lead: OarNumber, back: Size) -> Catch fails NoReport {
  leader = @oars.get(lead) else fail NoReport.no_such_stroke
  caught = history.catch_back(leader, back) else fail NoReport.no_such_stroke
  if caught.is_withdrawn { fail NoReport.clock_fault }
  if stroke.is_crowded(caught, leader.catches, @drift) { fail NoReport.crowded }
  caught
}

// With a sound clock, a stroke that's further back was rowed earlier, however slow the probes were.
pub proof fn counts_back_in_order(crew: Crew, lead: OarNumber, back: Size, further: Size) {
  require back < further
  claim if crew.lead_catch(lead, back) returns later
      and crew.lead_catch(lead, further) returns earlier
      and earlier.clock() == later.clock() {
    earlier.reading.micros < later.reading.micros
  }
}

// ---- Terms for the claims ----

// What's known about an oar, which is nothing if it hasn't been heard from.
pub spec fn Crew.oar(self, number: OarNumber) -> Oar { @oars.get(number) else Oar(@drift) }

// Whether the crew is as it was `earlier`, apart from this oar.
spec fn Crew.differs_only_in(self, number: OarNumber, earlier: Crew) -> Bool {
  @drift == earlier.drift and every other: OarNumber {
    other == number or @oars.get(other) == earlier.oars.get(other)
  }
}

// A claim can't call a method that edits, so these three call one on a copy.
fn after_probe(take oar: Oar, probe: Probe) -> Oar {
  oar.record_probe(probe)
  oar
}

fn after_echo(take oar: Oar, token: Token, reading: Reading, now: ServerTime) -> (Oar, Bool) {
  is_accepted = oar.record_echo(token, reading, now)
  (oar, is_accepted)
}

fn after_catch(take oar: Oar, reading: Reading, now: ServerTime) -> (Oar, Receipt) {
  receipt = oar.record_catch(reading, now)
  (oar, receipt)
}
