// Names the rower who was first in on a stroke, and the one who was last.
import ./clock { Estimate }
import ./crew { OarNumber }
import ./oar { Catch }
import ./stroke

pub type End = first | last

// A rower's catch in the stroke or, if there's a doubt, one that may be it.
pub data Entry { oar: OarNumber, time: Estimate, doubt: Doubt? = none }
pub type Doubt = several_catches | unsure_of_stroke | clock_fault

pub type Pick = named(OarNumber) | no_other_catch | too_close | in_doubt(OarNumber, Doubt)

// Returns an entry for each of a rower's `catches` that could be their catch in the lead's stroke.
// As in a report, a catch that's certainly in the stroke rules out those that only may be.
pub fn entries(oar: OarNumber, lead: Estimate, catches: [Catch]) -> List<Entry> {
  paired = stroke.surely_paired(lead, catches)
  possible = if paired.is_empty() { stroke.possibly_paired(lead, catches) } else { copy paired }
  possible.map(caught => Entry { oar, time: caught.time, doubt: doubt_about(caught, paired.size) })
}

fn doubt_about(caught: Catch, paired: Size) -> Doubt? {
  if caught.is_discredited { return :clock_fault }
  match paired {
    0 => :unsure_of_stroke
    1 => none
    else => :several_catches
  }
}

// The lower a time's rank, the nearer it is to this end of the stroke.
fn End.rank(self, time: Estimate) -> Int {
  if self is :first { time.at } else { -time.at }
}

// Whether `rival` could be as near to this end as `time` is. A faulty clock's catch could be
// anywhere.
fn End.is_contested(self, time: Estimate, rival: Entry) -> Bool {
  rival.doubt == :clock_fault
    or @rank(rival.time) - @rank(time) <= rival.time.uncertainty + time.uncertainty
}

// Picks the rower who was at this end of the stroke, given the other rowers' entries.
pub fn pick(end: End, lead: OarNumber, lead_time: Estimate, others: [Entry]) -> Pick {
  other = others.first() else return :no_other_catch

  // The lead may be alone in this stroke, and mustn't be ranked against another stroke's catches.
  if others.all(entry => entry.doubt == :unsure_of_stroke) {
    return :in_doubt(other.oar, :unsure_of_stroke)
  }

  everyone = [Entry { oar: lead, time: lead_time }] + others
  best =
    everyone.filter(entry => entry.doubt is none).min_by(entry => end.rank(entry.time)) else never

  // It isn't enough to beat the runner-up, since a rower further back may have a worse clock.
  rivals = everyone.filter(entry => entry.oar != best.oar and end.is_contested(best.time, entry))
  for rival in rivals {
    if rival.doubt is some(doubt) { return :in_doubt(rival.oar, doubt) }
  }

  if rivals.is_empty() { :named(best.oar) } else { :too_close }
}
