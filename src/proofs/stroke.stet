part of stroke

proof fn pairs_are_nearby(lead: Estimate, catches: [Catch], reach: Int) {
  require reach >= 500_000 - lead.uncertainty
  claim catches
      .filter(caught => (caught.time.at - lead.at).abs() < reach)
      .filter(caught => is_clearly_paired(lead, caught.time))
    == catches.filter(caught => is_clearly_paired(lead, caught.time))
}
