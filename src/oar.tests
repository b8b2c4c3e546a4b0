test "only the newest probes are kept" {
  var oar = Oar()
  for token in 0..=max_probes { oar.record_probe(Probe { token, sent_at: 0 }) }
  expect oar.probes.size == max_probes and oar.probes[0].token == 1
}
