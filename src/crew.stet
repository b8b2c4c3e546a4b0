// Every oar that the server has heard from.
import ./call { End, Entry, Pick }
import ./clock { Drift, Estimate, Reading, ServerTime }
import ./history
import ./oar { Catch, Oar, Probe, Receipt, Token }
import ./report
import ./stroke { verdict_on }

pub const max_oars = 16  // as many as an eight would have if everyone sculled

pub type OarNumber = Int where 1 <= it <= max_oars

pub type NoReport = no_such_stroke | clock_fault | crowded

// Who was first in and who was last, on the stroke that the lead began at `time`, and who had no
// catch to compare.
pub data Call { time: Estimate, first: Pick, last: Pick, left_out: List<OarNumber> }

pub type Crew { pub readonly drift: Drift, pub readonly oars: Map<OarNumber, Oar> = Map() }
  claim every _, oar in @oars { oar.drift == @drift }

pub fn Crew.new(drift: Drift) -> Crew { Crew { drift } }

// What's known about an oar, which is nothing if it hasn't been heard from.
pub spec fn Crew.oar(self, number: OarNumber) -> Oar { @oars.get(number) else Oar(@drift) }

// Whether the crew is as it was `earlier`, apart from this oar.
spec fn Crew.differs_only_in(self, number: OarNumber, earlier: Crew) -> Bool {
  @drift == earlier.drift and every other: OarNumber {
    other == number or @oars.get(other) == earlier.oars.get(other)
  }
}

pub fn Crew.record_probe(edit self, number: OarNumber, probe: Probe) {
  claim @oars.get(number) == after_probe((old self).oar(number), probe)
  claim @differs_only_in(number, old self)

  @oars.get_or_insert(number, Oar(@drift)).record_probe(probe)
}

pub fn Crew.record_echo(
  edit self,
  number: OarNumber,
  token: Token,
  reading: Reading,
  now: ServerTime,
) -> Bool {
  claim (@oar(number), result) == after_echo((old self).oar(number), token, reading, now)
  claim @differs_only_in(number, old self)

  edit oar = @oars.get(number) else return false
  oar.record_echo(token, reading, now)
}

pub fn Crew.record_catch(
  edit self,
  number: OarNumber,
  reading: Reading,
  now: ServerTime,
) -> Receipt {
  claim (@oar(number), result) == after_catch((old self).oar(number), reading, now)
  claim @differs_only_in(number, old self)

  @oars.get_or_insert(number, Oar(@drift)).record_catch(reading, now)
}

// A claim can't call a method that edits, so these three call one on a copy.
fn after_probe(take oar: Oar, probe: Probe) -> Oar {
  oar.record_probe(probe)
  oar
}

fn after_echo(take oar: Oar, token: Token, reading: Reading, now: ServerTime) -> (Oar, Bool) {
  is_accepted = oar.record_echo(token, reading, now)
  (oar, is_accepted)
}

fn after_catch(take oar: Oar, reading: Reading, now: ServerTime) -> (Oar, Receipt) {
  receipt = oar.record_catch(reading, now)
  (oar, receipt)
}

// Whether `caught` is certainly this rower's catch in the stroke that the lead began with `asked`.
spec fn Crew.is_sure_of(
  self,
  lead: OarNumber,
  asked: Catch,
  number: OarNumber,
  caught: Catch,
) -> Bool {
  if number == lead { return caught == asked }
  @oars.get(number) is some(oar)
    and oar.catches.has(caught)
    and stroke.is_clearly_paired(asked.time, caught.time)
    and stroke.is_measurable(asked.time, oar.catches)
}

// Whether it could be.
spec fn Crew.is_in_running(
  self,
  lead: OarNumber,
  asked: Catch,
  number: OarNumber,
  caught: Catch,
) -> Bool {
  if number == lead { return caught == asked }
  @oars.get(number) is some(oar)
    and oar.catches.has(caught)
    and call.is_in_running(asked.time, oar.catches, caught)
}

// Whether a rower besides the lead certainly has a catch in that stroke.
spec fn Crew.has_company(self, lead: OarNumber, asked: Catch) -> Bool {
  any number, oar in @oars {
    number != lead
      and any caught in oar.catches { stroke.is_clearly_paired(asked.time, caught.time) }
  }
}

// Whether the clocks are good enough to tell that this catch beat all the other rowers'.
spec fn Crew.is_clearly_at(
  self,
  end: End,
  lead: OarNumber,
  asked: Catch,
  named: OarNumber,
  caught: Catch,
) -> Bool {
  @is_sure_of(lead, asked, named, caught) and every number: OarNumber {
    every rival: Catch {
      if number != named and @is_in_running(lead, asked, number, rival) {
        not rival.is_withdrawn and end.surely_favors(caught.time, rival.time)
      }
    }
  }
}

// Whether the pick names a rower exactly when the clocks can tell.
spec fn Crew.is_due(self, end: End, pick: Pick, lead: OarNumber, asked: Catch) -> Bool {
  (if pick is :named(named) {
    @has_company(lead, asked)
      and any caught: Catch { @is_clearly_at(end, lead, asked, named, caught) }
  })
    and every named: OarNumber {
      every caught: Catch {
        if @has_company(lead, asked) and @is_clearly_at(end, lead, asked, named, caught) {
          pick == :named(named)
        }
      }
    }
}

// Whether `caught` really was nearer to this end than `rival`, whenever the two happened. It
// doesn't rely on the server's estimates.
spec fn really_beats(end: End, caught: Catch, rival: Catch, drift: Drift) -> Bool {
  not caught.is_withdrawn and not rival.is_withdrawn and every time: Int {
    every rival_time: Int {
      if caught.allows(time, drift) and rival.allows(rival_time, drift) {
        end.favors(time, rival_time)
      }
    }
  }
}

// Whether any rower who's named really beat each catch that could be another rower's.
spec fn Crew.bears_out_pick(self, end: End, pick: Pick, lead: OarNumber, asked: Catch) -> Bool {
  if pick is :named(named) {
    any caught: Catch {
      @is_sure_of(lead, asked, named, caught) and every number: OarNumber {
        every rival: Catch {
          if number != named and @is_in_running(lead, asked, number, rival) {
            really_beats(end, caught, rival, @drift)
          }
        }
      }
    }
  }
}

pub spec fn Crew.bears_out_call(self, found: Call, lead: OarNumber, back: Size) -> Bool {
  @oars.get(lead) is some(leader)
    and history.catch_back(leader, back) is some(asked)
    and @bears_out_pick(:first, found.first, lead, asked)
    and @bears_out_pick(:last, found.last, lead, asked)
}

spec fn Crew.is_spoiled(self, lead: OarNumber, time: Estimate) -> Bool {
  any number, oar in @oars { number != lead and stroke.is_spoiled(time, oar) }
}

// Names who was first in and who was last, on the stroke that `report` would be about.
pub fn Crew.call(self, lead: OarNumber, back: Size) -> Call fails NoReport {
  // A rower who's named really was first or last in.
  claim if succeeds { @bears_out_call(result, lead, back) }

  // It's about the report's stroke, and is refused whole just when the report is.
  claim if report.make(self, lead, back) returns found { succeeds and result.time == found.time }
  claim every reason: NoReport {
    if report.make(self, lead, back) fails reason { fails reason }
  }

  // Nobody is named if a fault may have hidden another rower's catch.
  claim if succeeds and @is_spoiled(lead, result.time) {
    result.first is :blocked_by(number, :clock_fault)
      and stroke.is_spoiled(result.time, @oar(number))
      and result.last == result.first
  }

  // Otherwise the coach is told whenever the clocks can tell.
  claim if succeeds and not @is_spoiled(lead, result.time) {
    @oars.get(lead) is some(leader)
      and history.catch_back(leader, back) is some(asked)
      and @is_due(:first, result.first, lead, asked)
      and @is_due(:last, result.last, lead, asked)
  }

  // Nobody is named over a rower who wasn't compared, unless the coach is told of that rower.
  claim if succeeds and (result.first is :named(_) or result.last is :named(_)) {
    every number, oar in @oars {
      number == lead
        or result.left_out.has(number)
        or any caught in oar.catches { call.is_in_running(result.time, oar.catches, caught) }
    }
  }

  // It lists just the oars for which the report has no catch.
  claim if report.make(self, lead, back) returns found {
    succeeds and every number: OarNumber {
      result.left_out.has(number) == any row in found.rows {
        row.oar == number and row.verdict is :refused(:no_catch | :unsynchronized)
      }
    }
  }

  asked = @lead_catch(lead, back)
  left_out = @left_out(lead, asked.time)
  if @spoiler(lead, asked.time) is some(number) {
    refusal = Pick.blocked_by(number, :clock_fault)
    return Call { time: asked.time, first: refusal, last: refusal, left_out }
  }

  others = @entries(lead, asked.time)
  first = @pick(:first, lead, asked, others)
  last = @pick(:last, lead, asked, others)

  // Each estimate covers its catch's true time, so what the clocks can tell is true.
  proof pick_is_borne_out(self, :first, first, lead, asked)

  // The same goes for the other end.
  proof pick_is_borne_out(self, :last, last, lead, asked)
  Call { time: asked.time, first, last, left_out }
}

// Returns the lowest oar whose fault spoils the stroke that the lead began at `time`.
fn Crew.spoiler(self, lead: OarNumber, time: Estimate) -> OarNumber? {
  claim (result is not none) == @is_spoiled(lead, time)
  claim if result is some(number) { stroke.is_spoiled(time, @oar(number)) }

  @others(lead).first_where(number => stroke.is_spoiled(time, @oars[number]))
}

// Returns the oars that have no catch in the stroke that the lead began at `time`, lowest first.
fn Crew.left_out(self, lead: OarNumber, time: Estimate) -> List<OarNumber> {
  claim every number: OarNumber {
    result.has(number)
      == (number != lead
        and @oars.get(number) is some(oar)
        and verdict_on(oar, time) is :refused(:no_catch | :unsynchronized))
  }

  // Each of the others has a catch for a call to compare, unless a fault may have hidden it.
  claim @is_spoiled(lead, time) or every number, oar in @oars {
    number == lead
      or result.has(number)
      or any caught in oar.catches { call.is_in_running(time, oar.catches, caught) }
  }

  prove every _, oar in @oars {
    stroke.is_spoiled(time, oar)
      or verdict_on(oar, time) is :refused(:no_catch | :unsynchronized)
      or any caught in oar.catches { call.is_in_running(time, oar.catches, caught) }
  } by {
    call.has_runner(time, oar)
  }

  @others(lead).filter(number => {
    verdict_on(@oars[number], time) is :refused(:no_catch | :unsynchronized)
  })
}

proof fn pick_is_borne_out(crew: Crew, end: End, pick: Pick, lead: OarNumber, asked: Catch) {
  require crew.oars.has(lead), crew.oars[lead].catches.has(asked), not asked.is_withdrawn
  require crew.is_due(end, pick, lead, asked)
  claim crew.bears_out_pick(end, pick, lead, asked)

  prove every number: OarNumber {
    every caught: Catch {
      if crew.is_in_running(lead, asked, number, caught) {
        every time: Int {
          if caught.allows(time, crew.drift) { caught.time.covers(time) }
        }
      }
    }
  }

  prove every number: OarNumber {
    every caught: Catch {
      if crew.is_sure_of(lead, asked, number, caught) {
        not caught.is_withdrawn and crew.is_in_running(lead, asked, number, caught)
      }
    }
  }
}

fn Crew.pick(self, end: End, lead: OarNumber, asked: Catch, others: [Entry]) -> Pick {
  proved require not asked.is_withdrawn, @has_entries(lead, asked.time, others)
  claim @is_due(end, result, lead, asked)

  spec field = [Entry { oar: lead, time: asked.time }] + others
  prove every entry in field {
    any caught: Catch {
      @is_in_running(lead, asked, entry.oar, caught)
        and entry.time == caught.time
        and (entry.problem == :clock_fault) == caught.is_withdrawn
        and (entry.problem is none) == @is_sure_of(lead, asked, entry.oar, caught)
    }
  }

  prove every number: OarNumber {
    every caught: Catch {
      if @is_in_running(lead, asked, number, caught) {
        any entry in field {
          entry.oar == number
            and entry.time == caught.time
            and (entry.problem == :clock_fault) == caught.is_withdrawn
            and (entry.problem is none) == @is_sure_of(lead, asked, number, caught)
        }
      }
    }
  }

  prove if @has_company(lead, asked) { others.any(entry => entry.problem != :unsure_of_stroke) }
  prove every entry in others {
    entry.problem == :unsure_of_stroke or entry.problem == :clock_fault or @has_company(lead, asked)
  }

  prove every entry in field {
    if end.is_taken_by(entry, field) {
      any caught: Catch { @is_clearly_at(end, lead, asked, entry.oar, caught) }
    }
  }

  prove every named: OarNumber {
    every caught: Catch {
      if @is_clearly_at(end, lead, asked, named, caught) {
        any entry in field { entry.oar == named and end.is_taken_by(entry, field) }
      }
    }
  }

  call.pick(end, lead, asked.time, others)
}

// Whether these are the other rowers' entries in the stroke that the lead began at `time`.
spec fn Crew.has_entries(self, lead: OarNumber, time: Estimate, found: [Entry]) -> Bool {
  (every entry in found {
    entry.oar != lead
      and @oars.has(entry.oar)
      and call.entries(entry.oar, time, @oars[entry.oar].catches).has(entry)
  })
    and every number, oar in @oars {
      number == lead or every entry in call.entries(number, time, oar.catches) { found.has(entry) }
    }
}

fn Crew.entries(self, lead: OarNumber, time: Estimate) -> List<Entry> {
  claim @has_entries(lead, time, result)

  @others(lead).flat_map(number => call.entries(number, time, @oars[number].catches))
}

// Returns the catch that's `back` before the lead's latest, if others can be compared with it.
pub fn Crew.lead_catch(self, lead: OarNumber, back: Size) -> Catch fails NoReport {
  leader = @oars.get(lead) else fail NoReport.no_such_stroke
  caught = history.catch_back(leader, back) else fail NoReport.no_such_stroke
  if caught.is_withdrawn { fail NoReport.clock_fault }
  if stroke.is_crowded(caught, leader.catches, @drift) { fail NoReport.crowded }
  caught
}

// With a sound clock, a stroke that's further back was rowed earlier, however slow the probes were.
pub proof fn counts_back_in_order(crew: Crew, lead: OarNumber, back: Size, further: Size) {
  require back < further
  claim if crew.lead_catch(lead, back) returns later
      and crew.lead_catch(lead, further) returns earlier
      and earlier.clock() == later.clock() {
    earlier.reading.micros < later.reading.micros
  }
}

pub fn Crew.others(self, lead: OarNumber) -> List<OarNumber> {
  claim every number in result { number != lead and @oars.has(number) }
  claim every number, _ in @oars { number == lead or result.has(number) }

  @oars.keys().filter(number => number != lead).sorted()
}
