// Answers the coach's `summary`: how each rower did on average over a piece.
part proofs/summary

import ./crew { Crew, OarNumber }
import ./history
import ./oar { Catch, Oar, estimates_cover, max_catches }
import ./piece { Piece }
import ./stroke { Verdict, verdict_on }
import ./tally { Tally }

// How each of the other oars did over a piece. There are no rows if there were no strokes.
pub data Summary { strokes: Size, skipped: Size, rows: List<SummaryRow> }
pub data SummaryRow { oar: OarNumber, tally: Tally }

// Sums up the reports on the lead's catches in a piece. Returns none if the piece is too old.
pub fn make(crew: Crew, lead: OarNumber, piece: Piece) -> Summary? {
  // A rower who's called early or late really was on average, by the amount that's given.
  claim if result is some(found) { is_borne_out(crew, found, lead, piece) }

  spec kept = crew.oar(lead).catches
  claim (result is none) == (kept.size == 4096 and kept[0].time.at > piece.start)

  // Each catch in the piece is a stroke or is skipped, and every other oar is summed up over the
  // strokes, by its own catches.
  claim if result is some(found) {
    found.strokes == strokes_in(crew, lead, piece).size
      and found.strokes + found.skipped == catches_in(crew, lead, piece).size
      and found.rows.map(row => row.oar) == if found.strokes == 0 { [] } else { crew.others(lead) }
  }

  claim if result is some(found) {
    every row in found.rows {
      crew.oars.has(row.oar)
        and row.tally.sums_up(verdicts_on(crew.oars[row.oar], strokes_in(crew, lead, piece)))
    }
  }

  leader = crew.oars.get(lead) else return Summary { strokes: 0, skipped: 0, rows: [] }
  catches = leader.catches
  if catches.size == max_catches and catches[0].time.at > piece.start { return none }

  held = history.as_rowed(leader).filter(caught => piece.holds(caught.time.at))
  strokes = stroke.reportable(held, leader)
  prove held == catches_in(crew, lead, piece)
  prove strokes == strokes_in(crew, lead, piece)
  skipped = held.size - strokes.size
  if strokes.is_empty() { return Summary { strokes: 0, skipped, rows: [] } }
  rows = crew.others(lead).map(number => {
    SummaryRow { oar: number, tally: tally_on(crew.oars[number], strokes) }
  })

  prove every caught in held { leader.catches.has(caught) }
  prove every caught in strokes { leader.catches.has(caught) }
  prove every row in rows {
    crew.oars.has(row.oar) and row.tally.sums_up(verdicts_on(crew.oars[row.oar], strokes))
  }

  prove every row in rows {
    is_borne_out_on_average(row.tally, crew.oars[row.oar], strokes)
  } by {
    average_is_borne_out(row.tally, leader, crew.oars[row.oar], strokes)
  }

  Summary { strokes: strokes.size, skipped, rows }
}

// Searching the whole history for every stroke would hold up the server for seconds. That search
// only finds the reason why a stroke is unmeasured, and a tally gives just the latest reason. So
// `no_catch` stands in for the others.
fn tally_on(oar: Oar, strokes: [Catch]) -> Tally {
  proved require 1 <= strokes.size <= max_catches
  claim result.sums_up(verdicts_on(oar, strokes))

  var verdicts = strokes.map(lead => stroke.measure(oar, lead.time) else Verdict.refused(:no_catch))
  if verdicts.find_last_where(verdict => verdict.gap() is none) is some(latest) {
    verdicts[latest] = verdict_on(oar, strokes[latest].time)
  }

  found = tally.sum_up(verdicts)

  spec exact = verdicts_on(oar, strokes)

  // These verdicts differ from the reports' only in why some strokes are unmeasured.
  prove every i in 0..strokes.size {
    verdicts[i] == exact[i] or not (verdicts[i].has_figures() or exact[i].has_figures())
  }

  proof tally.ignores_earlier_reasons(found, verdicts, exact)
  found
}

// ---- Terms for the claims ----

// The lead's catches in a piece, as they were rowed.
spec fn catches_in(crew: Crew, lead: OarNumber, piece: Piece) -> [Catch] {
  history.as_rowed(crew.oar(lead)).filter(caught => {
    caught.time.at >= piece.start and (if piece.stop is some(stop) { caught.time.at < stop })
  })
}

// Those of them that have a report.
spec fn strokes_in(crew: Crew, lead: OarNumber, piece: Piece) -> [Catch] {
  catches_in(crew, lead, piece).filter(caught => {
    not caught.is_withdrawn and not stroke.is_crowded(caught, crew.oar(lead).catches, crew.drift)
  })
}

// What those reports say of one oar.
spec fn verdicts_on(oar: Oar, strokes: [Catch]) -> [Verdict] {
  strokes.map(lead => verdict_on(oar, lead.time))
}

// Whether the rower could really have been `lag` behind the lead's catch, going by the readings and
// the probes that timed them.
spec fn allows_lag(oar: Oar, lead: Catch, lag: Int) -> Bool {
  any caught in oar.catches {
    stroke.is_clearly_paired(lead.time, caught.time) and any lead_time: Int {
      any time: Int {
        lead.allows(lead_time, oar.drift)
          and caught.allows(time, oar.drift)
          and lag == time - lead_time
      }
    }
  }
}

// Whether these could be the real lags in the measured strokes. The others are left out, as zeros.
spec fn allows_lags(oar: Oar, strokes: [Catch], lags: [Int]) -> Bool {
  lags.size == strokes.size and every i in 0..lags.size {
    if verdict_on(oar, strokes[i].time).has_figures() {
      allows_lag(oar, strokes[i], lags[i])
    } else {
      lags[i] == 0
    }
  }
}

// Whether the average is true of the measured strokes, whenever their catches really were.
spec fn is_borne_out_on_average(found: Tally, oar: Oar, strokes: [Catch]) -> Bool {
  opaque
  every lags: List<Int> {
    if allows_lags(oar, strokes, lags) {
      found.average.is_true_of(lags.sum(), strokes.size - found.counts.unmeasured)
    }
  }
}

// Whether that holds of every row.
pub spec fn is_borne_out(crew: Crew, found: Summary, lead: OarNumber, piece: Piece) -> Bool {
  every row in found.rows {
    crew.oars.has(row.oar)
      and is_borne_out_on_average(row.tally, crew.oars[row.oar], strokes_in(crew, lead, piece))
  }
}
