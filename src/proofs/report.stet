part of report

proof fn uncrowded_has_room(asked: Catch, catches: [Catch], drift: Drift) {
  require not stroke.is_crowded(asked, catches, drift)
  claim has_room(asked, catches, drift)

  prove every other in catches {
    shown = other.reading.micros - asked.reading.micros
    elapsed = if shown < 0 { min(shown, -1_000_000) } else { max(shown, 1_000_000) }
    if other.clock() == asked.clock() and other.reading != asked.reading {
      clock.keeps_time(shown, elapsed, drift)
    }
  }
}

proof fn verdict_fits_true_times(leader: Oar, oar: Oar, lead: Catch) {
  require leader.drift == oar.drift, leader.catches.has(lead), not lead.is_withdrawn
  claim if verdict_on(oar, lead.time).has_figures() {
    any caught in oar.catches {
      fits_true_times(verdict_on(oar, lead.time), lead, caught, oar.drift)
    }
  }

  // Each estimate covers its catch's true time, so a verdict that's fair to the estimates is true.
  estimates_cover(leader)

  // The same goes for the rower's.
  estimates_cover(oar)
}
