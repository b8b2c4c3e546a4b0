// Answers the coach's `call`: who was first in on a stroke, and who was last.
part proofs/call

import ./clock { Drift, Estimate }
import ./crew { Crew, NoReport, OarNumber }
import ./history
import ./oar { Catch, Oar }
import ./report
import ./stroke { verdict_on }

// Who was first in and who was last, on the stroke that the lead began at `time`, and who had no
// catch to compare.
pub data Call { time: Estimate, first: Pick, last: Pick, left_out: List<OarNumber> }

pub type Pick = named(OarNumber) | no_other_catch | too_close | blocked_by(OarNumber, Problem)

type End = first | last

// A rower's catch in the stroke or, if it has a problem, one that may be it.
data Entry { oar: OarNumber, time: Estimate, problem: Problem? = none }
pub type Problem = several_catches | unsure_of_stroke | clock_fault

// Names who was first in and who was last, on the stroke that `report` would be about.
pub fn make(crew: Crew, lead: OarNumber, back: Size) -> Call fails NoReport {
  // A rower who's named really was first or last in.
  claim if succeeds { is_borne_out(crew, result, lead, back) }

  // It's about the report's stroke, and is refused whole just when the report is.
  claim if report.make(crew, lead, back) returns found { succeeds and result.time == found.time }
  claim every reason: NoReport {
    if report.make(crew, lead, back) fails reason { fails reason }
  }

  // Nobody is named if a fault may have hidden another rower's catch.
  claim if succeeds and is_any_spoiled(crew, lead, result.time) {
    result.first is :blocked_by(number, :clock_fault)
      and stroke.is_spoiled(result.time, crew.oar(number))
      and result.last == result.first
  }

  // Otherwise the coach is told whenever the clocks can tell.
  claim if succeeds and not is_any_spoiled(crew, lead, result.time) {
    crew.oars.get(lead) is some(leader)
      and history.catch_back(leader, back) is some(asked)
      and is_due(crew, :first, result.first, lead, asked)
      and is_due(crew, :last, result.last, lead, asked)
  }

  // Nobody is named over a rower who wasn't compared, unless the coach is told of that rower.
  claim if succeeds and (result.first is :named(_) or result.last is :named(_)) {
    every number, oar in crew.oars {
      number == lead
        or result.left_out.has(number)
        or any caught in oar.catches { could_be_their_catch(result.time, oar.catches, caught) }
    }
  }

  // It lists just the oars for which the report has no catch.
  claim if report.make(crew, lead, back) returns found {
    succeeds and every number: OarNumber {
      result.left_out.has(number) == any row in found.rows {
        row.oar == number and row.verdict is :refused(:no_catch | :unsynchronized)
      }
    }
  }

  asked = crew.lead_catch(lead, back)
  left_out = oars_left_out(crew, lead, asked.time)
  if find_spoiler(crew, lead, asked.time) is some(number) {
    refusal = Pick.blocked_by(number, :clock_fault)
    return Call { time: asked.time, first: refusal, last: refusal, left_out }
  }

  others = crew_entries(crew, lead, asked.time)
  first = pick(:first, lead, asked.time, others)
  proof pick_is_due(crew, :first, lead, asked, others)
  last = pick(:last, lead, asked.time, others)
  proof pick_is_due(crew, :last, lead, asked, others)

  // Each estimate covers its catch's true time, so what the clocks can tell is true.
  proof pick_is_borne_out(crew, :first, first, lead, asked)

  // The same goes for the other end.
  proof pick_is_borne_out(crew, :last, last, lead, asked)
  Call { time: asked.time, first, last, left_out }
}

// Returns the lowest oar whose fault spoils the stroke that the lead began at `time`.
fn find_spoiler(crew: Crew, lead: OarNumber, time: Estimate) -> OarNumber? {
  claim (result is not none) == is_any_spoiled(crew, lead, time)
  claim if result is some(number) { stroke.is_spoiled(time, crew.oar(number)) }

  crew.others(lead).first_where(number => stroke.is_spoiled(time, crew.oars[number]))
}

// Returns the oars that have no catch in the stroke that the lead began at `time`, lowest first.
fn oars_left_out(crew: Crew, lead: OarNumber, time: Estimate) -> List<OarNumber> {
  claim every number: OarNumber {
    result.has(number)
      == (number != lead
        and crew.oars.get(number) is some(oar)
        and verdict_on(oar, time) is :refused(:no_catch | :unsynchronized))
  }

  // Each of the others has a catch for a call to compare, unless a fault may have hidden it.
  claim is_any_spoiled(crew, lead, time) or every number, oar in crew.oars {
    number == lead
      or result.has(number)
      or any caught in oar.catches { could_be_their_catch(time, oar.catches, caught) }
  }

  prove every _, oar in crew.oars {
    stroke.is_spoiled(time, oar)
      or verdict_on(oar, time) is :refused(:no_catch | :unsynchronized)
      or any caught in oar.catches { could_be_their_catch(time, oar.catches, caught) }
  } by {
    has_catch_to_compare(time, oar)
  }

  crew.others(lead).filter(number => {
    verdict_on(crew.oars[number], time) is :refused(:no_catch | :unsynchronized)
  })
}

// Returns the entries of every rower but the lead.
fn crew_entries(crew: Crew, lead: OarNumber, time: Estimate) -> List<Entry> {
  claim has_entries(crew, lead, time, result)

  crew.others(lead).flat_map(number => rower_entries(number, time, crew.oars[number].catches))
}

// Returns an entry for each of a rower's `catches` that could be their catch in the lead's stroke.
// As in a report, a catch that's certainly in the stroke rules out those that only may be.
fn rower_entries(oar: OarNumber, lead: Estimate, catches: [Catch]) -> List<Entry> {
  claim every caught in catches {
    if could_be_their_catch(lead, catches, caught) {
      any entry in result {
        entry.time == caught.time and (entry.problem == :clock_fault) == caught.is_withdrawn
      }
    }
  }

  claim every entry in result {
    entry.oar == oar and any caught in catches {
      could_be_their_catch(lead, catches, caught)
        and entry.time == caught.time
        and (entry.problem == :clock_fault) == caught.is_withdrawn
    }
  }

  // An entry has no problem just when a report measures its rower.
  claim result.is_empty() == not catches.any(caught => stroke.may_be_paired(lead, caught.time))
  claim every entry in result {
    (entry.problem is none) == stroke.is_measurable(lead, catches)
  }

  claim if stroke.is_measurable(lead, catches) { result.size == 1 }
  claim every entry in result {
    entry.problem == :clock_fault
      or (entry.problem == :unsure_of_stroke)
        == not catches.any(caught => stroke.is_clearly_paired(lead, caught.time))
  }

  paired = stroke.surely_paired(lead, catches)
  possible = if paired.is_empty() { stroke.possibly_paired(lead, catches) } else { copy paired }
  possible.map(caught => Entry {
    oar,
    time: caught.time,
    problem: problem_with(caught, paired.size),
  })
}

fn problem_with(caught: Catch, paired: Size) -> Problem? {
  if caught.is_withdrawn { return :clock_fault }
  match paired {
    0 => :unsure_of_stroke
    1 => none
    else => :several_catches
  }
}

// Picks the rower who was at this end of the stroke, given the other rowers' entries.
fn pick(end: End, lead: OarNumber, lead_time: Estimate, others: [Entry]) -> Pick {
  // A rower whose entry has no problem has no other entry.
  proved require every entry in others {
    entry.oar != lead and every other in others {
      if entry.problem is none and other.oar == entry.oar { other == entry }
    }
  }

  spec field = [Entry { oar: lead, time: lead_time }] + others
  claim if result is :named(oar) {
    any entry in field { entry.oar == oar and end.is_taken_by(entry, field) }
  }

  // The coach is told whenever the clocks can tell, if the lead certainly had company.
  spec is_accompanied = others.any(entry => entry.problem != :unsure_of_stroke)
  claim if result is :named(_) { is_accompanied }
  claim every entry in field {
    if is_accompanied and end.is_taken_by(entry, field) { result == :named(entry.oar) }
  }

  claim (result == :no_other_catch) == others.is_empty()
  claim if result is :blocked_by(oar, problem) {
    any entry in others { entry.oar == oar and entry.problem == problem }
  }

  other = others.first() else return :no_other_catch

  // The lead may be alone in this stroke, and mustn't be ranked against another stroke's catches.
  if others.all(entry => entry.problem == :unsure_of_stroke) {
    return :blocked_by(other.oar, :unsure_of_stroke)
  }

  everyone = [Entry { oar: lead, time: lead_time }] + others
  best =
    everyone.filter(entry => entry.problem is none).min_by(entry => end.rank(entry.time)) else never

  // It isn't enough to beat the runner-up, since a rower further back may have a worse clock.
  rivals = everyone.filter(entry => entry.oar != best.oar and end.is_contested(best.time, entry))
  for rival in rivals {
    if rival.problem is some(problem) { return :blocked_by(rival.oar, problem) }
  }

  if rivals.is_empty() { :named(best.oar) } else { :too_close }
}

// The lower a time's rank, the nearer it is to this end of the stroke.
fn End.rank(self, time: Estimate) -> Int {
  if self is :first { time.at } else { -time.at }
}

// Whether `rival` could be as near to this end as `time` is. A faulty clock's catch could be
// anywhere.
fn End.is_contested(self, time: Estimate, rival: Entry) -> Bool {
  rival.problem == :clock_fault
    or @rank(rival.time) - @rank(time) <= rival.time.uncertainty + time.uncertainty
}

// ---- Terms for the claims ----

// Whether `time` is nearer to this end of the stroke than `other` is.
spec fn End.favors(self, time: Int, other: Int) -> Bool {
  if self is :first { time < other } else { time > other }
}

// Whether that's so wherever the two really were within their estimates.
spec fn End.surely_favors(self, time: Estimate, other: Estimate) -> Bool {
  match self {
    :first => time.at + time.uncertainty < other.at - other.uncertainty
    :last => time.at - time.uncertainty > other.at + other.uncertainty
  }
}

spec fn End.is_taken_by(self, entry: Entry, everyone: [Entry]) -> Bool {
  entry.problem is none and every rival in everyone {
    rival.oar == entry.oar
      or (rival.problem != :clock_fault and @surely_favors(entry.time, rival.time))
  }
}

// Whether `caught` could be the catch in the lead's stroke of a rower who has these `catches`.
spec fn could_be_their_catch(lead: Estimate, catches: [Catch], caught: Catch) -> Bool {
  stroke.is_clearly_paired(lead, caught.time)
    or (stroke.may_be_paired(lead, caught.time)
      and not catches.any(other => stroke.is_clearly_paired(lead, other.time)))
}

// Whether `caught` is certainly this rower's catch in the stroke that the lead began with `asked`.
spec fn is_sure_of(
  crew: Crew,
  lead: OarNumber,
  asked: Catch,
  number: OarNumber,
  caught: Catch,
) -> Bool {
  if number == lead { return caught == asked }
  crew.oars.get(number) is some(oar)
    and oar.catches.has(caught)
    and stroke.is_clearly_paired(asked.time, caught.time)
    and stroke.is_measurable(asked.time, oar.catches)
}

// Whether it could be.
spec fn is_in_running(
  crew: Crew,
  lead: OarNumber,
  asked: Catch,
  number: OarNumber,
  caught: Catch,
) -> Bool {
  if number == lead { return caught == asked }
  crew.oars.get(number) is some(oar)
    and oar.catches.has(caught)
    and could_be_their_catch(asked.time, oar.catches, caught)
}

// Whether a rower besides the lead certainly has a catch in that stroke.
spec fn has_company(crew: Crew, lead: OarNumber, asked: Catch) -> Bool {
  any number, oar in crew.oars {
    number != lead
      and any caught in oar.catches { stroke.is_clearly_paired(asked.time, caught.time) }
  }
}

// Whether the clocks are good enough to tell that this catch beat all the other rowers'.
spec fn is_clearly_at(
  crew: Crew,
  end: End,
  lead: OarNumber,
  asked: Catch,
  named: OarNumber,
  caught: Catch,
) -> Bool {
  is_sure_of(crew, lead, asked, named, caught) and every number: OarNumber {
    every rival: Catch {
      if number != named and is_in_running(crew, lead, asked, number, rival) {
        not rival.is_withdrawn and end.surely_favors(caught.time, rival.time)
      }
    }
  }
}

// Whether the pick names a rower exactly when the clocks can tell.
spec fn is_due(crew: Crew, end: End, picked: Pick, lead: OarNumber, asked: Catch) -> Bool {
  (if picked is :named(named) {
    has_company(crew, lead, asked)
      and any caught: Catch { is_clearly_at(crew, end, lead, asked, named, caught) }
  })
    and every named: OarNumber {
      every caught: Catch {
        if has_company(crew, lead, asked) and is_clearly_at(crew, end, lead, asked, named, caught) {
          picked == :named(named)
        }
      }
    }
}

// Whether `caught` really was nearer to this end than `rival`, whenever the two happened. It
// doesn't rely on the server's estimates.
spec fn really_beats(end: End, caught: Catch, rival: Catch, drift: Drift) -> Bool {
  not caught.is_withdrawn and not rival.is_withdrawn and every time: Int {
    every rival_time: Int {
      if caught.allows(time, drift) and rival.allows(rival_time, drift) {
        end.favors(time, rival_time)
      }
    }
  }
}

// Whether any rower who's named really beat each catch that could be another rower's.
spec fn fits_true_times(crew: Crew, end: End, picked: Pick, lead: OarNumber, asked: Catch) -> Bool {
  if picked is :named(named) {
    any caught: Catch {
      is_sure_of(crew, lead, asked, named, caught) and every number: OarNumber {
        every rival: Catch {
          if number != named and is_in_running(crew, lead, asked, number, rival) {
            really_beats(end, caught, rival, crew.drift)
          }
        }
      }
    }
  }
}

pub spec fn is_borne_out(crew: Crew, found: Call, lead: OarNumber, back: Size) -> Bool {
  crew.oars.get(lead) is some(leader)
    and history.catch_back(leader, back) is some(asked)
    and fits_true_times(crew, :first, found.first, lead, asked)
    and fits_true_times(crew, :last, found.last, lead, asked)
}

spec fn is_any_spoiled(crew: Crew, lead: OarNumber, time: Estimate) -> Bool {
  any number, oar in crew.oars { number != lead and stroke.is_spoiled(time, oar) }
}

// Whether these are the other rowers' entries in the stroke that the lead began at `time`.
spec fn has_entries(crew: Crew, lead: OarNumber, time: Estimate, found: [Entry]) -> Bool {
  (every entry in found {
    entry.oar != lead
      and crew.oars.has(entry.oar)
      and rower_entries(entry.oar, time, crew.oars[entry.oar].catches).has(entry)
  })
    and every number, oar in crew.oars {
      number == lead or every entry in rower_entries(number, time, oar.catches) { found.has(entry) }
    }
}
