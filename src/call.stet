// Names the rower who was first in on a stroke, and the one who was last.
import ./clock { Estimate }
import ./crew { OarNumber }
import ./oar { Catch, Oar }
import ./stroke

pub type End = first | last

// A rower's catch in the stroke or, if it has a problem, one that may be it.
pub data Entry { oar: OarNumber, time: Estimate, problem: Problem? = none }
pub type Problem = several_catches | unsure_of_stroke | clock_fault

pub type Pick = named(OarNumber) | no_other_catch | too_close | blocked_by(OarNumber, Problem)

// Whether `caught` could be the catch in the lead's stroke of a rower who has these `catches`.
pub spec fn is_in_running(lead: Estimate, catches: [Catch], caught: Catch) -> Bool {
  stroke.is_clearly_paired(lead, caught.time)
    or (stroke.may_be_paired(lead, caught.time)
      and not catches.any(other => stroke.is_clearly_paired(lead, other.time)))
}

// A rower has such a catch unless a fault may have hidden it, or a report finds none.
pub proof fn has_runner(lead: Estimate, rower: Oar) {
  claim stroke.is_spoiled(lead, rower)
    or stroke.verdict_on(rower, lead) is :refused(:no_catch | :unsynchronized)
    or any caught in rower.catches { is_in_running(lead, rower.catches, caught) }
}

// Returns an entry for each of a rower's `catches` that could be their catch in the lead's stroke.
// As in a report, a catch that's certainly in the stroke rules out those that only may be.
pub fn entries(oar: OarNumber, lead: Estimate, catches: [Catch]) -> List<Entry> {
  claim every caught in catches {
    if is_in_running(lead, catches, caught) {
      any entry in result {
        entry.time == caught.time and (entry.problem == :clock_fault) == caught.is_withdrawn
      }
    }
  }

  claim every entry in result {
    entry.oar == oar and any caught in catches {
      is_in_running(lead, catches, caught)
        and entry.time == caught.time
        and (entry.problem == :clock_fault) == caught.is_withdrawn
    }
  }

  // An entry has no problem just when a report measures its rower.
  claim result.is_empty() == not catches.any(caught => stroke.may_be_paired(lead, caught.time))
  claim every entry in result {
    (entry.problem is none) == stroke.is_measurable(lead, catches)
  }

  claim if stroke.is_measurable(lead, catches) { result.size == 1 }
  claim every entry in result {
    entry.problem == :clock_fault
      or (entry.problem == :unsure_of_stroke)
        == not catches.any(caught => stroke.is_clearly_paired(lead, caught.time))
  }

  paired = stroke.surely_paired(lead, catches)
  possible = if paired.is_empty() { stroke.possibly_paired(lead, catches) } else { copy paired }
  possible.map(caught => Entry {
    oar,
    time: caught.time,
    problem: problem_with(caught, paired.size),
  })
}

fn problem_with(caught: Catch, paired: Size) -> Problem? {
  if caught.is_withdrawn { return :clock_fault }
  match paired {
    0 => :unsure_of_stroke
    1 => none
    else => :several_catches
  }
}

// The lower a time's rank, the nearer it is to this end of the stroke.
fn End.rank(self, time: Estimate) -> Int {
  if self is :first { time.at } else { -time.at }
}

// Whether `rival` could be as near to this end as `time` is. A faulty clock's catch could be
// anywhere.
fn End.is_contested(self, time: Estimate, rival: Entry) -> Bool {
  rival.problem == :clock_fault
    or @rank(rival.time) - @rank(time) <= rival.time.uncertainty + time.uncertainty
}

// Whether `time` is nearer to this end of the stroke than `other` is.
pub spec fn End.favors(self, time: Int, other: Int) -> Bool {
  if self is :first { time < other } else { time > other }
}

// Whether that's so wherever the two really were within their estimates.
pub spec fn End.surely_favors(self, time: Estimate, other: Estimate) -> Bool {
  match self {
    :first => time.at + time.uncertainty < other.at - other.uncertainty
    :last => time.at - time.uncertainty > other.at + other.uncertainty
  }
}

pub spec fn End.is_taken_by(self, entry: Entry, everyone: [Entry]) -> Bool {
  entry.problem is none and every rival in everyone {
    rival.oar == entry.oar
      or (rival.problem != :clock_fault and @surely_favors(entry.time, rival.time))
  }
}

// Picks the rower who was at this end of the stroke, given the other rowers' entries.
pub fn pick(end: End, lead: OarNumber, lead_time: Estimate, others: [Entry]) -> Pick {
  // A rower whose entry has no problem has no other entry.
  proved require every entry in others {
    entry.oar != lead and every other in others {
      if entry.problem is none and other.oar == entry.oar { other == entry }
    }
  }

  spec field = [Entry { oar: lead, time: lead_time }] + others
  claim if result is :named(oar) {
    any entry in field { entry.oar == oar and end.is_taken_by(entry, field) }
  }

  // The coach is told whenever the clocks can tell, if the lead certainly had company.
  spec has_company = others.any(entry => entry.problem != :unsure_of_stroke)
  claim if result is :named(_) { has_company }
  claim every entry in field {
    if has_company and end.is_taken_by(entry, field) { result == :named(entry.oar) }
  }

  claim (result == :no_other_catch) == others.is_empty()
  claim if result is :blocked_by(oar, problem) {
    any entry in others { entry.oar == oar and entry.problem == problem }
  }

  other = others.first() else return :no_other_catch

  // The lead may be alone in this stroke, and mustn't be ranked against another stroke's catches.
  if others.all(entry => entry.problem == :unsure_of_stroke) {
    return :blocked_by(other.oar, :unsure_of_stroke)
  }

  everyone = [Entry { oar: lead, time: lead_time }] + others
  best =
    everyone.filter(entry => entry.problem is none).min_by(entry => end.rank(entry.time)) else never

  // It isn't enough to beat the runner-up, since a rower further back may have a worse clock.
  rivals = everyone.filter(entry => entry.oar != best.oar and end.is_contested(best.time, entry))
  for rival in rivals {
    if rival.problem is some(problem) { return :blocked_by(rival.oar, problem) }
  }

  if rivals.is_empty() { :named(best.oar) } else { :too_close }
}
