// Every oar that the server has heard from.
import ./clock { Drift, Reading, ServerTime }
import ./oar { Oar, Probe, Receipt, Token }

pub const max_oars = 16  // as many as an eight would have if everyone sculled

pub type OarNumber = Int where 1 <= it <= max_oars

pub type Crew { drift: Drift, oars: Map<OarNumber, Oar> = Map() }
  claim every _, oar in @oars { oar.drift == @drift }

pub fn Crew.new(drift: Drift) -> Crew { Crew { drift } }

pub fn Crew.record_probe(edit self, number: OarNumber, probe: Probe) {
  @oars.get_or_insert(number, Oar(@drift)).record_probe(probe)
}

pub fn Crew.record_echo(
  edit self,
  number: OarNumber,
  token: Token,
  reading: Reading,
  now: ServerTime,
) -> Bool {
  edit oar = @oars.get(number) else return false
  oar.record_echo(token, reading, now)
}

pub fn Crew.record_catch(
  edit self,
  number: OarNumber,
  reading: Reading,
  now: ServerTime,
) -> Receipt {
  @oars.get_or_insert(number, Oar(@drift)).record_catch(reading, now)
}
