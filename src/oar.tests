import random
import ./history

const second = 1_000_000

fn reading(micros: Int, boot: Int = 1) -> Reading { Reading { boot, micros } }

// Probes a sensor whose clock began 100 s ahead of the server's, and has jumped by `jump` in all.
fn Oar.synchronize(
  edit self,
  sent_at: ServerTime,
  round_trip: Int = 2000,
  boot: Int = 1,
  jump: Int = 0,
) {
  @record_probe(Probe { token: sent_at, sent_at })
  answer = reading(100 * second + sent_at + round_trip / 2 + jump, boot)
  expect @record_echo(sent_at, answer, sent_at + round_trip)
}

fn Oar.catch_times(self) -> List<Int> { @catches.map(caught => caught.time.at) }

fn Oar.withdrawals(self) -> List<Bool> { @catches.map(caught => caught.is_withdrawn) }

test "only the newest probes and syncs are kept" {
  var oar = Oar(100)
  for token in 0..=max_probes { oar.record_probe(Probe { token, sent_at: 0 }) }
  expect oar.probes.size == max_probes and oar.probes[0].token == 1

  for round in 0..=max_syncs { oar.synchronize(round * second, 2000) }
  expect oar.syncs.size == max_syncs and oar.syncs[0].sent_at == second
}

test "an echo counts only if it answers an open probe" {
  var oar = Oar(100)
  for token in 1..=3 { oar.record_probe(Probe { token, sent_at: token * 1000 }) }
  expect not oar.record_echo(9, reading(0), 5000)
  expect oar.record_echo(2, reading(0), 5000)
  expect not oar.record_echo(2, reading(0), 6000)  // repeated
  expect not oar.record_echo(1, reading(0), 6000)  // overtaken
  expect oar.syncs == [Sync { sent_at: 2000, reading: reading(0), received_at: 5000 }]
  expect oar.record_echo(3, reading(2000), 7000)
}

test "a quick probe is preferred to a slow one, until drift has cost it more" {
  var oar = Oar(100)
  oar.synchronize(0, 2000)
  oar.synchronize(second, 8000)
  expect oar.best_sync(reading(102 * second))?.sent_at == 0

  oar.synchronize(60 * second, 8000)
  expect oar.best_sync(reading(161 * second))?.sent_at == 60 * second
}

test "a sync is no use to another boot" {
  var oar = Oar(100)
  oar.synchronize(0, 2000, boot: 1)
  expect oar.best_sync(reading(101 * second, boot: 2)) is none
}

test "catches are kept in order of time, and once each, however they arrive" {
  var oar = Oar(100)
  oar.synchronize(0, 2000)
  for at in [103, 101, 103, 102, 101] {
    expect oar.record_catch(reading(at * second), 5 * second) == :counted
  }

  expect oar.catch_times() == [second, 2 * second, 3 * second]
}

test "after a restart, a catch counts only once the new boot is synchronized" {
  var oar = Oar(100)
  oar.synchronize(0, 2000, boot: 1)
  expect oar.record_catch(reading(102 * second, boot: 2), 3 * second) == :unsynchronized
  expect oar.catches.is_empty()

  oar.synchronize(4 * second, 2000, boot: 2)
  expect oar.record_catch(reading(102 * second, boot: 2), 5 * second) == :counted

  // A late frame from before the restart is still timed by its own boot.
  expect oar.record_catch(reading(101 * second, boot: 1), 5 * second) == :counted
  expect oar.catches.map(caught => caught.sync.sent_at) == [0, 4 * second]
}

test "a catch can't have happened after it arrived" {
  var oar = Oar(0)
  oar.synchronize(0, 2000)
  expect oar.record_catch(reading(101 * second + 1001), second) == :in_future
  expect oar.record_catch(reading(101 * second + 1000), second) == :counted
}

test "a full history drops its oldest catch" {
  var oar = Oar(0)
  oar.synchronize(0, 0)
  now = (max_catches + 1) * second
  for at in 0..=max_catches {
    expect oar.record_catch(reading((100 + at) * second), now) == :counted
  }

  // A late repeat of the dropped catch doesn't push out a newer one.
  expect oar.record_catch(reading(100 * second), now) == :counted
  expect oar.catch_times() == List.filled_by(max_catches, at => (at + 1) * second)
}

test "a late catch takes its place in a full history, and only the oldest makes way" {
  var oar = Oar(0)
  oar.synchronize(0, 0)
  now = 2 * max_catches * second
  for at in 0..max_catches { _ = oar.record_catch(reading((100 + 2 * at) * second), now) }

  earlier = oar.catch_times()
  expect oar.record_catch(reading(105 * second), now) == :counted
  expect oar.catch_times() == earlier[1..3] + [5 * second] + earlier[3..]
}

test "a clock that jumps loses its recent syncs, and the catches that they timed" {
  var oar = Oar(100)
  oar.synchronize(0, 2000)
  expect oar.record_catch(reading(101 * second - 1), second - 1) == :counted
  for round in 1..=max_syncs { oar.synchronize(round * second, 2000) }
  expect oar.record_catch(reading(117 * second), 17 * second) == :counted
  expect not oar.catches.any(caught => caught.is_withdrawn)

  // The clock is now 50 ms out, one way or the other.
  jump = each(-50_000, 50_000)
  oar.record_probe(Probe { token: 1, sent_at: 18 * second })
  expect oar.record_echo(1, reading(118 * second + 1000 + jump), 18 * second + 2000)
  expect oar.record_catch(reading(119 * second + jump), 19 * second) == :counted

  // A repeat doesn't bring a withdrawn catch back.
  expect oar.record_catch(reading(117 * second), 19 * second) == :counted
  expect oar.syncs.size == 1
  expect oar.catch_times() == [second - 1, 17 * second, 19 * second]
  expect oar.catches.map(caught => caught.is_withdrawn) == [false, true, false]
}

test "a wild reading from the future withdraws none of the sensor's other catches" {
  var oar = Oar(100)
  oar.synchronize(0, 2000)
  expect oar.record_catch(reading(101 * second), second) == :counted
  expect oar.record_catch(reading(1 << 53), second) == :in_future
  expect oar.record_catch(reading(103 * second), 3 * second) == :counted
  expect oar.withdrawals() == [false, false]
}

test "a withdrawn catch stays withdrawn, whatever the clock does next" {
  var oar = Oar(100)
  oar.synchronize(0, 2000)
  expect oar.record_catch(reading(101 * second), second) == :counted
  oar.synchronize(2 * second, jump: 50_000)
  expect oar.record_catch(reading(103 * second + 50_000), 3 * second) == :counted
  expect oar.withdrawals() == [true, false]

  // It jumps back to where it was, keeps time, or jumps on.
  jump = each(0, 50_000, 100_000)
  oar.synchronize(4 * second, jump: jump)
  expect oar.withdrawals() == [true, jump != 50_000]
}

test "a contradiction drops all of its own boot's syncs, and spares those of another" {
  var oar = Oar(100)
  oar.synchronize(0, 2000, boot: 2)
  oar.synchronize(second, 2000)
  oar.synchronize(2 * second, 200_000)  // This is too slow to show a jump of 50 ms.
  expect oar.record_catch(reading(100 * second, boot: 2), 3 * second) == :counted

  oar.synchronize(4 * second, jump: 50_000)
  expect oar.syncs.map(sync => sync.sent_at) == [0, 4 * second]
  expect oar.record_catch(reading(100 * second + 500_000, boot: 2), 5 * second) == :counted
  expect oar.withdrawals() == [false, false]
}

test "a fault casts doubt from the oldest probe that it drops to the one that showed it" {
  var oar = Oar(100)
  oar.synchronize(0, 2000, boot: 2)
  for round in 1..=3 { oar.synchronize(round * second, 2000) }
  expect oar.doubted_spans.is_empty()

  oar.synchronize(4 * second, jump: 50_000)
  expect oar.doubted_spans == [Span { from: second, to: 4 * second + 2000 }]
}

test "a fault that has no probe left to drop casts doubt from the oldest that's kept" {
  var oar = Oar(100)
  oar.synchronize(0, 2000)
  for round in 1..max_syncs { oar.synchronize(round * second, 2000, boot: 2) }
  expect oar.record_catch(reading(115 * second), 15 * second + 500_000) == :counted
  oar.synchronize(16 * second, 2000, boot: 2)
  oar.synchronize(17 * second, jump: 50_000)
  expect oar.doubted_spans == [Span { from: second, to: 17 * second + 2000 }]
}

test "a clock that's at fault on every probe fills no more than the list, and stays doubted" {
  var oar = Oar(100)
  for round in 0..=max_spans + 2 { oar.synchronize(round * second, jump: round * 50_000) }
  expect oar.doubted_spans.size == max_spans
  expect oar.doubted_spans[0] == Span { from: 0, to: 3 * second + 2000 }
}

test "a recent catch is withdrawn even if the sync that timed it has just been pushed out" {
  var oar = Oar(100)
  oar.synchronize(0, 2000)
  round_trip = each(8000, 200_000)
  for round in 1..max_syncs { oar.synchronize(round * second, round_trip) }

  // The clock jumps. The oldest sync is the quickest, so it times the catch.
  expect oar.record_catch(reading(115 * second + 550_000), 16 * second) == :counted
  expect oar.catches[0].sync.sent_at == 0

  // The next echo is too slow to show the jump, and takes that sync's place.
  oar.synchronize(16 * second, round_trip: 200_000, jump: 50_000)
  expect oar.withdrawals() == [false]
  oar.synchronize(17 * second, jump: 50_000)
  expect oar.withdrawals() == [true]
}

test "a catch that seems old is recent if it first arrived since the oldest kept probe was sent" {
  (arrived_at, is_withdrawn) = each((2 * second - 1, false), (2 * second, true))
  var oar = Oar(100)
  oar.synchronize(0, 2000)
  expect oar.record_catch(reading(101 * second), arrived_at) == :counted
  for round in 2..2 + max_syncs { oar.synchronize(round * second, 2000) }
  expect oar.record_catch(reading(101 * second), 18 * second) == :counted
  oar.synchronize(18 * second, jump: 50_000)
  expect oar.withdrawals() == [is_withdrawn]
}

test "the probe that timed such a catch can show a fault that the kept ones are too slow to" {
  var oar = Oar(100)
  oar.synchronize(0, 2000)
  for round in 1..max_syncs { oar.synchronize(round * second, 200_000) }
  expect oar.record_catch(reading(100 * second + 500_000), 16 * second) == :counted
  oar.synchronize(16 * second, 200_000)
  oar.synchronize(17 * second, jump: 50_000)
  expect oar.withdrawals() == [true]
}

test "a catch that arrives after a contradiction is withdrawn only if it was read before it" {
  var oar = Oar(100)
  oar.synchronize(0, 2000)
  oar.synchronize(2 * second, jump: 50_000)
  oar.synchronize(3 * second, jump: 50_000)
  oar.synchronize(4 * second, 2000, boot: 2)

  (micros, boot, is_withdrawn) = each(
    (102_050_999, 1, true),
    (102_051_000, 1, false),  // This is what the clock showed for the probe at 2 s.
    (102_050_999, 2, false),
  )
  expect oar.record_catch(reading(micros, boot), 5 * second) == :counted
  expect oar.withdrawals() == [is_withdrawn]
}

test "a later fault doesn't clear the distrust that an earlier one left" {
  var oar = Oar(100)
  oar.synchronize(0, 2000)
  oar.synchronize(2 * second, jump: 50_000)

  // The sensor restarts, and its new clock jumps too.
  oar.synchronize(3 * second, 2000, boot: 2)
  oar.record_probe(Probe { token: 1, sent_at: 4 * second })
  expect oar.record_echo(1, reading(105 * second, boot: 2), 4 * second + 2000)

  expect oar.record_catch(reading(101 * second), 5 * second) == :counted
  expect oar.withdrawals() == [true]
}

test "a clock that's set back is distrusted until it shows new times, or for a minute at most" {
  // By the second echo, the old clock could have shown 102.003_200 s.
  (jump, first_trusted) = each((-1_500_000, 102_003_201), (-100 * second, 62_001_000))
  var oar = Oar(100)
  oar.synchronize(0, 2000)
  for round in 2..70 { oar.synchronize(round * second, jump: jump) }
  for micros in [first_trusted - 1, first_trusted] {
    expect oar.record_catch(reading(micros), 70 * second) == :counted
  }

  expect oar.withdrawals() == [true, false]
}

test "a second jump doesn't shorten the distrust that the first one left" {
  var oar = Oar(100)
  oar.synchronize(0, 2000)
  oar.synchronize(2 * second, jump: -5 * second)
  oar.synchronize(3 * second, jump: -5 * second + each(-50_000, 50_000))
  expect oar.record_catch(reading(101 * second), 10 * second) == :counted
  expect oar.withdrawals() == [true]
}

// Rows for two minutes with a clock that keeps jumping forward, and returns how many catches stand.
// Catches arrive up to five seconds late, and some probes are too slow to show a jump.
fn row_with_jumps(seed: Int) -> Int {
  var rng = random.new(seed), oar = Oar(100), jump = 0
  var true_times = Map<Reading, Int>(), arrivals = Map<Int, List<Reading>>()
  for round in 0..120 {
    start = round * second
    if round % 3 == 0 or rng.below(2) == 0 {
      oar.synchronize(start, round_trip: 1000 + rng.below(20_000), jump: jump)
      for caught in oar.catches {
        error = (caught.time.at - true_times[caught.reading]).abs()
        expect caught.is_withdrawn or error <= caught.time.uncertainty
      }
    } else {
      oar.synchronize(start, round_trip: 400_000, jump: jump)
    }

    if rng.below(20) == 0 { jump += 50_000 }
    taken = reading(100 * second + start + 500_000 + jump)
    true_times[taken] = start + 500_000
    arrivals.get_or_insert(round + rng.below(6), []).push(taken)
    for arrived in arrivals.swap_remove(round) else [] {
      expect oar.record_catch(arrived, start + 900_000) == :counted
    }
  }

  oar.catches.count(caught => not caught.is_withdrawn)
}

test "after a quick probe, no catch that a jump mistimed is left standing" (seed: u32) {
  _ = row_with_jumps(seed)
}

test "a clock that jumps now and then still has catches that stand" {
  expect row_with_jumps(each(0..5)) > 0
}

// A sensor whose clock jumps once in each boot, either way and by up to 20 s. Its probes are
// lopsided, and half of those after a jump are lost. Each of its catches arrives up to three times,
// as much as five seconds late.
type FaultySensor {
  rng: random.Rng,
  oar: Oar = Oar(100),
  boot: Int = 1,
  jump: Int = 0,
  arrivals: Map<Int, List<Reading>> = Map(),  // by round
  first_arrivals: Map<Reading, Int> = Map(),
  true_times: Map<Reading, Int> = Map(),
  exposed_boots: Set<Int> = Set(),     // those whose jump a probe has shown
  out_of_reach: Set<Reading> = Set(),  // the catches that were by then older than every kept probe
}

fn FaultySensor.read(self, time: Int) -> Reading { reading(100 * second + time + @jump, @boot) }

fn FaultySensor.delay(edit self) -> Int {
  longest = [1000, 20_000, 200_000][@rng.below(3)]
  @rng.below(longest)
}

fn FaultySensor.answer_probe(edit self, sent_at: ServerTime) {
  answered_at = sent_at + @delay()
  sync = Sync { sent_at, reading: @read(answered_at), received_at: answered_at + @delay() }
  @note_exposure(sync)
  @oar.record_probe(Probe { token: sent_at, sent_at })
  expect @oar.record_echo(sent_at, sync.reading, sync.received_at)
}

fn FaultySensor.is_older(self, caught: Catch, since: ServerTime) -> Bool {
  caught.time.at <= since and @first_arrivals[caught.reading] < since
}

fn FaultySensor.note_exposure(edit self, latest: Sync) {
  since = @oar.syncs.first()?.sent_at else return
  recent = @oar.catches.filter(caught => not @is_older(caught, since) and not caught.is_withdrawn)
  evidence = @oar.syncs + recent.map(caught => caught.sync)
  if evidence.any(sync => sync.contradicts(latest, @oar.drift)) and @exposed_boots.add(@boot) {
    for caught in @oar.catches {
      if @is_older(caught, since) and not @oar.syncs.has(caught.sync) {
        @out_of_reach.add(caught.reading)
      }
    }
  }
}

fn FaultySensor.jump_or_restart(edit self) {
  if @jump == 0 {
    largest = [5000, 100_000, 3 * second, 20 * second][@rng.below(4)]
    @jump = (1 + @rng.below(largest)) * [-1, 1][@rng.below(2)]
  } else {
    @boot += 1
    @jump = 0
  }
}

fn FaultySensor.take_catch(edit self, round: Int) {
  time = round * second + 500_000
  taken = @read(time)

  // A clock that's set back by whole seconds shows an earlier catch's reading again. No server
  // could tell the two frames apart.
  if @true_times.has(taken) { return }
  @true_times[taken] = time
  for _ in 0..@rng.below(4) {
    @arrivals.get_or_insert(round + @rng.below(6), []).push(taken)
  }
}

fn FaultySensor.deliver_catches(edit self, round: Int) {
  now = round * second + 900_000
  for arrived in @arrivals.swap_remove(round) else [] {
    _ = @first_arrivals.get_or_insert(arrived, now)
    expect @oar.record_catch(arrived, now) != :unsynchronized
  }
}

// Rows for 100 rounds of a second each, and checks every catch that's kept after each of them.
fn row_with_faults(seed: Int, check: fn(FaultySensor, Catch)) {
  var sensor = FaultySensor { rng: random.new(seed) }
  rounds_per_fault = [3, 20][sensor.rng.below(2)]
  for round in 0..100 {
    is_probe_lost = sensor.jump != 0 and sensor.rng.below(2) == 0
    if not is_probe_lost { sensor.answer_probe(round * second) }
    sensor.take_catch(round)
    sensor.deliver_catches(round)
    for caught in sensor.oar.catches { check(sensor, caught) }
    if sensor.rng.below(rounds_per_fault) == 0 { sensor.jump_or_restart() }
  }
}

test "no catch stands that's timed after its first copy arrived" (seed: u32) {
  row_with_faults(seed, (sensor, caught) => {
    earliest = caught.time.at - caught.time.uncertainty
    expect caught.is_withdrawn or earliest <= sensor.first_arrivals[caught.reading]
  })
}

// Whether the catch would blame its rower for a jump that the server has seen.
fn FaultySensor.is_wronged_by(self, caught: Catch) -> Bool {
  not caught.is_withdrawn
    and (caught.time.at - @true_times[caught.reading]).abs() > caught.time.uncertainty
    and @exposed_boots.has(caught.reading.boot)
    and not @out_of_reach.has(caught.reading)
}

test "once a jump is seen, no mistimed catch stands, from either side of it" (seed: u32) {
  row_with_faults(seed, (sensor, caught) => { expect not sensor.is_wronged_by(caught) })
}

test "two sensors with one number have their catches counted in turn, where the clocks can tell" {
  var oar = Oar(100)
  for boot in [1, 2] { oar.synchronize(boot, 2000, boot) }
  for (at, boot) in [(7, 1), (5, 2), (3, 1), (1, 2)] {
    expect oar.record_catch(reading((100 + at) * second, boot), 8 * second) == :counted
  }

  expect history.as_rowed(oar).map(caught => caught.reading.boot) == [2, 1, 2, 1]
}
