// Answers the coach's `report`: how early or late each rower was in one stroke.
part proofs/report

import ./clock { Drift, Estimate }
import ./crew { Crew, NoReport, OarNumber }
import ./history
import ./oar { Catch, Oar, estimates_cover }
import ./stroke { Verdict, verdict_on }

// How each of the other oars did on the stroke that the lead began at `time`.
pub data Report { time: Estimate, rows: List<Row> }
pub data Row { oar: OarNumber, verdict: Verdict }

// Reports on the stroke that's `back` strokes before the lead's latest.
pub fn make(crew: Crew, lead: OarNumber, back: Size) -> Report fails NoReport {
  // A rower who's called early or late really was, in this stroke and by the amount that's given.
  claim if succeeds { is_borne_out(crew, result, lead, back) }

  // Nobody is measured against a catch that the lead's own clock shows to be crowded.
  claim if succeeds {
    crew.oars.get(lead) is some(leader)
      and history.catch_back(leader, back) is some(asked)
      and has_room(asked, leader.catches, crew.drift)
  }

  // It's about the stroke that was asked for, and is refused only for these three reasons.
  claim if crew.oars.get(lead) is some(oar) and history.catch_back(oar, back) is some(caught) {
    if caught.is_withdrawn {
      fails NoReport.clock_fault
    } else if stroke.is_crowded(caught, oar.catches, crew.drift) {
      fails NoReport.crowded
    } else {
      succeeds and result.time == caught.time
    }
  } else {
    fails NoReport.no_such_stroke
  }

  // Every other oar is reported on, by its own catches.
  claim if succeeds {
    every number, _ in crew.oars { number == lead or result.rows.any(row => row.oar == number) }
  }

  claim if succeeds {
    every row in result.rows {
      row.oar != lead
        and crew.oars.has(row.oar)
        and row.verdict == verdict_on(crew.oars[row.oar], result.time)
    }
  }

  caught = crew.lead_catch(lead, back)
  proof uncrowded_has_room(caught, crew.oars[lead].catches, crew.drift)
  rows = crew.others(lead).map(number => {
    Row { oar: number, verdict: verdict_on(crew.oars[number], caught.time) }
  })

  prove every row in rows {
    if row.verdict.has_figures() {
      any rower in crew.oars[row.oar].catches {
        fits_true_times(row.verdict, caught, rower, crew.drift)
      }
    }
  } by {
    verdict_fits_true_times(crew.oars[lead], crew.oars[row.oar], caught)
  }

  Report { time: caught.time, rows }
}

// ---- Terms for the claims ----

// Whether each row that has figures is true of one of that oar's own catches, and of the lead's
// catch that the coach asked about.
pub spec fn is_borne_out(crew: Crew, report: Report, lead: OarNumber, back: Size) -> Bool {
  crew.oars.get(lead) is some(leader)
    and history.catch_back(leader, back) is some(asked)
    and every row in report.rows {
      if row.verdict.has_figures() {
        crew.oars.get(row.oar) is some(oar)
          and any caught in oar.catches { fits_true_times(row.verdict, asked, caught, crew.drift) }
      }
    }
}

// Whether the verdict is true of the two catches, whenever they really happened. It doesn't rely
// on the server's estimates.
spec fn fits_true_times(verdict: Verdict, lead: Catch, rower: Catch, drift: Drift) -> Bool {
  not lead.is_withdrawn and not rower.is_withdrawn and every lead_time: Int {
    every time: Int {
      if lead.allows(lead_time, drift) and rower.allows(time, drift) {
        verdict.is_true_of(lead_time, time)
      }
    }
  }
}

// Whether each other catch that the same clock read could really be a second or more from `asked`.
// It doesn't rely on the probes, so it's the same on any link.
spec fn has_room(asked: Catch, catches: [Catch], drift: Drift) -> Bool {
  every other in catches {
    if other.clock() == asked.clock() and other.reading != asked.reading {
      any elapsed: Int {
        elapsed.abs() >= 1_000_000
          and clock.keeps_time(other.reading.micros - asked.reading.micros, elapsed, drift)
      }
    }
  }
}
