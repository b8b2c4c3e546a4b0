// Decides which catches belong to one stroke, and what may be said about their timing. The lead is
// the rower who sets the rhythm.
part proofs/stroke

import ./clock { Drift, Estimate }
import ./history
import ./oar { Catch, Oar }

const shortest_stroke = 1_000_000        // in microseconds, which is 60 strokes a minute
const half_stroke = shortest_stroke / 2  // a catch nearer than this to the lead's is in its stroke

// How much later than the lead a rower was measured to be, and the two clocks' combined
// uncertainty.
pub data Gap { difference: Difference, uncertainty: Spread }
pub type Difference = Int where -(1 << 55) <= it <= 1 << 55
pub type Spread = Int where 0 <= it <= 1 << 54

pub type Verdict = early(Gap) | late(Gap) | refused(Refusal)

pub type Refusal =
  | too_close(Gap)
  | unsure_of_stroke(uncertainty: Spread)
  | several_catches
  | clock_fault
  | no_catch
  | unsynchronized

// Returns none if the stroke wasn't measured.
pub fn Verdict.gap(self) -> Gap? {
  match self {
    :early(gap) | :late(gap) | :refused(:too_close(gap)) => gap
    :refused(_) => none
  }
}

fn gap_between(lead: Estimate, rower: Estimate) -> Gap {
  Gap { difference: rower.at - lead.at, uncertainty: lead.uncertainty + rower.uncertainty }
}

fn Gap.is_surely_under(self, limit: Int) -> Bool { @difference.abs() + @uncertainty < limit }

fn Gap.may_be_under(self, limit: Int) -> Bool { @difference.abs() - @uncertainty < limit }

// Whether `time` is nearer to the lead's catch than to any other that the lead could have made,
// including those that the server never heard of.
spec fn is_same_stroke(lead_time: Int, time: Int) -> Bool {
  every other: Int {
    if (other - lead_time).abs() >= 1_000_000 { (time - lead_time).abs() < (time - other).abs() }
  }
}

// Whether the verdict is true of two catches that really happened at these times.
pub spec fn Verdict.is_true_of(self, lead_time: Int, time: Int) -> Bool {
  spec is_measured = match self {
    :early(gap) | :late(gap) | :refused(:too_close(gap)) => is_same_stroke(lead_time, time)
      and (time - lead_time - gap.difference).abs() <= gap.uncertainty
    :refused(_) => true
  }

  is_measured
    and (if self is :early(_) { time < lead_time })
    and (if self is :late(_) { time > lead_time })
}

// Whether the verdict is true wherever the two catches really were within their estimates.
pub spec fn Verdict.is_fair_to(self, lead: Estimate, rower: Estimate) -> Bool {
  every lead_time: Int {
    every time: Int {
      if lead.covers(lead_time) and rower.covers(time) { @is_true_of(lead_time, time) }
    }
  }
}

pub spec fn Verdict.has_figures(self) -> Bool {
  self is :early(_) | :late(_) | :refused(:too_close(_))
}

// Whether any figures are of two catches that are certainly less than half a second apart.
pub spec fn Verdict.is_within_stroke(self) -> Bool {
  if @gap() is some(gap) { gap.difference.abs() + gap.uncertainty < 500_000 }
}

pub spec fn is_clearly_paired(lead: Estimate, rower: Estimate) -> Bool {
  (rower.at - lead.at).abs() + lead.uncertainty + rower.uncertainty < 500_000
}

pub spec fn may_be_paired(lead: Estimate, rower: Estimate) -> Bool {
  (rower.at - lead.at).abs() - lead.uncertainty - rower.uncertainty < 500_000
}

// Whether just one of a rower's `catches` is clearly from the lead's stroke, and it stands.
pub spec fn is_measurable(lead: Estimate, catches: [Catch]) -> Bool {
  paired = catches.filter(caught => is_clearly_paired(lead, caught.time))
  paired.size == 1 and not paired[0].is_withdrawn
}

// Compares the lead's catch with the rower's catch in the same stroke.
pub fn verdict_on(rower: Oar, lead: Estimate) -> Verdict {
  // Nobody is blamed for clock error, or measured against another stroke.
  claim if result.has_figures() {
    any caught in rower.catches {
      not caught.is_withdrawn and result.is_fair_to(lead, caught.time)
    }
  }

  claim result.is_within_stroke()

  // The coach gets figures whenever the stroke is measurable, and a verdict whenever the difference
  // is greater than the combined uncertainty.
  claim result.has_figures() == is_measurable(lead, rower.catches)
  claim every caught in rower.catches {
    if result.has_figures() and is_clearly_paired(lead, caught.time) {
      difference = caught.time.at - lead.at
      uncertainty = caught.time.uncertainty + lead.uncertainty
      gap = Gap { difference, uncertainty }
      if difference < -uncertainty {
        result == :early(gap)
      } else if difference > uncertainty {
        result == :late(gap)
      } else {
        result == :refused(:too_close(gap))
      }
    }
  }

  // Otherwise the coach is told why not. A fault only ever changes the reason.
  spec paired = rower.catches.filter(caught => is_clearly_paired(lead, caught.time))
  claim if is_spoiled(lead, rower) {
    result == :refused(:clock_fault)
  } else if paired.size > 1 {
    result == :refused(:several_catches)
  } else if paired.size == 1 {
    result.has_figures() or result == :refused(:clock_fault)
  } else if rower.catches.any(caught => may_be_paired(lead, caught.time)) {
    result is :refused(:unsure_of_stroke(_))
  } else {
    result == :refused(if rower.is_synchronized { :no_catch } else { :unsynchronized })
  }

  measure(rower, lead) else :refused(why_unmeasured(rower, lead))
}

// Returns the verdict if it has figures. That takes only the catches near the lead's, so it's
// quick.
pub fn measure(rower: Oar, lead: Estimate) -> Verdict? {
  spec paired = rower.catches.filter(caught => is_clearly_paired(lead, caught.time))
  claim if is_measurable(lead, rower.catches) {
    result == judge(gap_between(lead, paired[0].time))
  } else {
    result is none
  }

  reach = max(half_stroke - lead.uncertainty, 0)
  proof pairs_are_nearby(lead, rower.catches, reach)
  match surely_paired(lead, history.timed_near(rower, lead.at, reach)) {
    [only] if not only.is_withdrawn => judge(gap_between(lead, only.time))
    else => none
  }
}

fn judge(gap: Gap) -> Verdict {
  if gap.difference.abs() <= gap.uncertainty { return :refused(:too_close(gap)) }
  if gap.difference < 0 { :early(gap) } else { :late(gap) }
}

// Searches the whole history for the reason why `measure` gave no verdict. The first one here that
// applies wins.
fn why_unmeasured(rower: Oar, lead: Estimate) -> Refusal {
  if is_spoiled(lead, rower) { return :clock_fault }

  paired = surely_paired(lead, rower.catches)
  if paired.size > 1 { return :several_catches }
  if paired.any(caught => caught.is_withdrawn) { return :clock_fault }

  gaps = possibly_paired(lead, rower.catches).map(caught => gap_between(lead, caught.time))
  if gaps.min_by(gap => gap.difference.abs()) is some(nearest) {
    return :unsure_of_stroke(nearest.uncertainty)
  }

  if rower.is_synchronized { :no_catch } else { :unsynchronized }
}

// Returns the catches that are certainly in the lead's stroke.
pub fn surely_paired(lead: Estimate, catches: [Catch]) -> List<Catch> {
  claim result == catches.filter(caught => is_clearly_paired(lead, caught.time))

  catches.filter(caught => gap_between(lead, caught.time).is_surely_under(half_stroke))
}

// Returns the catches that aren't certainly outside it.
pub fn possibly_paired(lead: Estimate, catches: [Catch]) -> List<Catch> {
  claim result == catches.filter(caught => may_be_paired(lead, caught.time))

  catches.filter(caught => gap_between(lead, caught.time).may_be_under(half_stroke))
}

// Whether a fault may have hidden the rower's catch in this stroke. A clock can jump by any amount,
// so where its withdrawn catches seem to be says nothing about which strokes they were in.
pub fn is_spoiled(lead: Estimate, rower: Oar) -> Bool {
  spec overlaps = any span in rower.doubted_spans {
    span.from - (lead.at + lead.uncertainty) < 500_000
      and (lead.at - lead.uncertainty) - span.to < 500_000
  }

  claim result
    == (overlaps and every caught in rower.catches {
      caught.is_withdrawn or not is_clearly_paired(lead, caught.time)
    })

  reach = half_stroke + lead.uncertainty
  rower.doubted_spans.any(span => span.from < lead.at + reach and lead.at - reach < span.to)
    and surely_paired(lead, rower.catches).all(caught => caught.is_withdrawn)
}

// Returns those of the lead's `catches` that others can be compared with.
pub fn reportable(catches: [Catch], leader: Oar) -> List<Catch> {
  claim result == catches.filter(caught => {
    not caught.is_withdrawn and not is_crowded(caught, leader.catches, leader.drift)
  })

  by_reading = history.by_reading(leader)
  catches.filter(caught => {
    not caught.is_withdrawn and not is_crowded_nearby(caught, leader, by_reading)
  })
}

// Like `is_crowded`, but only looks at the catches that could crowd this one.
fn is_crowded_nearby(lead: Catch, leader: Oar, by_reading: [Catch]) -> Bool {
  proved require is_permutation(by_reading, leader.catches), history.is_by_reading(by_reading)
  claim result == is_crowded(lead, leader.catches, leader.drift)

  is_crowded(lead, history.timed_near(leader, lead.time.at, shortest_stroke), leader.drift)
    or is_crowded(lead, history.read_near(by_reading, lead, shortest_stroke), leader.drift)
}

// Whether another of the lead's own `catches` is too near this one to be a separate stroke. Pairing
// by time is then unsafe. One clock's readings show that however slow its probes were, and only the
// estimates can show it across a restart or a fault.
pub fn is_crowded(lead: Catch, catches: [Catch], drift: Drift) -> Bool {
  claim result == any other in catches {
    apart = (other.time.at - lead.time.at).abs() + other.time.uncertainty + lead.time.uncertainty
    shown = (other.reading.micros - lead.reading.micros).abs()
    other.reading != lead.reading
      and (apart < 1_000_000 or (other.clock() == lead.clock() and shown < 1_000_000 - drift))
  }

  catches.any(other => {
    shown = (other.reading.micros - lead.reading.micros).abs()
    other.reading != lead.reading
      and (gap_between(lead.time, other.time).is_surely_under(shortest_stroke)
        or (other.clock() == lead.clock() and clock.is_under_a_second(shown, drift)))
  })
}
