part of summary

proof fn average_is_borne_out(found: Tally, leader: Oar, oar: Oar, strokes: [Catch]) {
  require leader.drift == oar.drift, every lead in strokes { leader.catches.has(lead) }
  require found.sums_up(verdicts_on(oar, strokes))
  claim is_borne_out_on_average(found, oar, strokes)

  verdicts = verdicts_on(oar, strokes)
  prove every lags: List<Int> {
    if allows_lags(oar, strokes, lags) {
      found.average.is_true_of(lags.sum(), strokes.size - found.counts.unmeasured)
    }
  } by {
    prove every i in 0..lags.size {
      if verdicts[i].gap() is some(gap) { (lags[i] - gap.difference).abs() <= gap.uncertainty }
    } by {
      lag_is_covered(leader, oar, strokes[i], lags[i])
    }

    tally.is_fair(found, verdicts, lags)
  }
}

proof fn lag_is_covered(leader: Oar, oar: Oar, lead: Catch, lag: Int) {
  require leader.drift == oar.drift, leader.catches.has(lead), allows_lag(oar, lead, lag)
  claim if verdict_on(oar, lead.time).gap() is some(gap) {
    (lag - gap.difference).abs() <= gap.uncertainty
  }

  if verdict_on(oar, lead.time).gap() is some(gap) {
    prove every caught in oar.catches {
      if stroke.is_clearly_paired(lead.time, caught.time) {
        gap.difference == caught.time.at - lead.time.at
          and gap.uncertainty == caught.time.uncertainty + lead.time.uncertainty
      }
    }

    estimates_cover(leader)
    estimates_cover(oar)
  }
}
