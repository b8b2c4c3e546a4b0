const second = 1_000_000

fn reading(micros: Int, boot: Int = 1) -> Reading { Reading { boot, micros } }

// Probes a sensor whose clock is 100 s ahead of the server's.
fn Oar.synchronize(edit self, sent_at: ServerTime, round_trip: Int, boot: Int = 1) {
  @record_probe(Probe { token: sent_at, sent_at })
  answer = reading(100 * second + sent_at + round_trip / 2, boot)
  expect @record_echo(sent_at, answer, sent_at + round_trip)
}

test "only the newest probes and syncs are kept" {
  var oar = Oar(100)
  for token in 0..=max_probes { oar.record_probe(Probe { token, sent_at: 0 }) }
  expect oar.probes.size == max_probes and oar.probes[0].token == 1

  for round in 0..=max_syncs { oar.synchronize(round * second, 2000) }
  expect oar.syncs.size == max_syncs and oar.syncs[0].sent_at == second
}

test "an echo counts only if it answers an open probe" {
  var oar = Oar(100)
  for token in 1..=3 { oar.record_probe(Probe { token, sent_at: token * 1000 }) }
  expect not oar.record_echo(9, reading(0), 5000)
  expect oar.record_echo(2, reading(0), 5000)
  expect not oar.record_echo(2, reading(0), 6000)  // repeated
  expect not oar.record_echo(1, reading(0), 6000)  // overtaken
  expect oar.syncs == [Sync { sent_at: 2000, reading: reading(0), received_at: 5000 }]
  expect oar.record_echo(3, reading(2000), 7000)
}

test "a quick probe is preferred to a slow one, until drift has cost it more" {
  var oar = Oar(100)
  oar.synchronize(0, 2000)
  oar.synchronize(second, 8000)
  expect oar.best_sync(reading(102 * second))?.sent_at == 0

  oar.synchronize(60 * second, 8000)
  expect oar.best_sync(reading(161 * second))?.sent_at == 60 * second
}

test "a sync is no use to another boot" {
  var oar = Oar(100)
  oar.synchronize(0, 2000, boot: 1)
  expect oar.best_sync(reading(101 * second, boot: 2)) is none
}
