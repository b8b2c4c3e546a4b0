// These tests run the real main on a simulated network and clock.
import server/scenarios {
  checkpoint, kill, run_command, send_sigterm, start, udp_connect_to, wait, write_bytes_until,
}

with scenarios

fn with_server(drift_ppm: Str = "100", scenario: fn()) {
  scenarios.run(main, settings: ["--listen", "127.0.0.1:8090", "--drift-ppm", drift_ppm], scenario)
}

// Sends a frame, unless it's empty, and returns the next one that arrives within the time limit.
fn send(peer: Str, frame: Str, limit: Duration = 1ms) -> Text {
  udp_connect_to(peer, 8090)
  write_bytes_until(peer, frame, limit, reply => not reply.bytes().is_empty()).bytes().utf8_lossy()
}

// Waits until the server's clock shows `time`.
fn wait_for(time: Int) { wait(1us * (time - Clock.monotonic_micros())) }

// Each sensor's clock is ahead of the server's by an amount that depends on its oar and its boot.
type Sensor { oar: Int, boot: Int = 1, jump: Int = 0, address: Int = 1 }

fn Sensor.clock(self) -> Int {
  Clock.monotonic_micros() + @oar * 77_000_000 + @boot * 5_000_000 + @jump
}

fn Sensor.send(self, frame: Str, limit: Duration = 1ms) -> Text {
  send("oar-{@oar}-at-{@address}", frame, limit)
}

// The probe seems to take `outward` to arrive, and its echo takes `back`. The simulated network
// adds another 3 ms to the round trip.
fn Sensor.answer(self, probe: Str, outward: Duration = 1ms, back: Duration = 1ms) {
  token = probe.strip_prefix("probe ") else panic("that isn't a probe")
  wait(outward)
  time = @clock()
  wait(back)
  expect @send("echo {@oar} {@boot} {time} {token}") == ""
}

fn Sensor.synchronize(self, outward: Duration = 1ms, back: Duration = 1ms) {
  @answer(@send("hello {@oar}"), outward, back)
}

// Returns the receipt, and leaves unanswered any probes that come before it.
fn Sensor.send_catch(self, time: Int) -> Text {
  var reply = @send("catch {@oar} {@boot} {time}")
  while reply.starts_with("probe ") { reply = @send("") }
  reply
}

// Reports a catch that really happened at `time` on the server's clock.
fn Sensor.row(self, time: Int) {
  expect @send_catch(time + @clock() - Clock.monotonic_micros()).starts_with("ack ")
}

// Reports a catch for each offset, that far behind the matching one of the lead's `times`.
fn Sensor.follow(self, times: [Int], offsets_ms: [Int]) {
  for index, offset in offsets_ms { @row(times[index] + offset * 1000) }
}

// Answers one probe, with a round trip of 4 ms.
fn synchronized(oar: Int) -> Sensor {
  sensor = Sensor { oar }
  sensor.synchronize(outward: 1ms, back: 0s)
  sensor
}

// Sets the oar's clock forward by 0.1 s, and answers a probe that shows it.
fn show_jump(oar: Int) {
  jumped = Sensor { oar, jump: 100_000 }

  // The probes that have gone unanswered are discarded, so that the next reply is to the hello.
  while jumped.send("") != "" {}
  jumped.synchronize()
}

// Rows the given number of strokes, 2 s apart, with just the lead, and returns their times.
fn row_strokes(lead: Sensor, count: Int) -> List<Int> {
  first = Clock.monotonic_micros() + 1_000_000
  times = List.filled_by(count, index => first + index * 2_000_000)
  wait(2s * count)
  for time in times { lead.row(time) }
  times
}

fn start_piece() {
  expect send("coach", "start a") == "piece a started 0.000 s ago\n"
}

fn stop_piece() {
  expect send("coach", "stop a").starts_with("piece a stopped, ")
}

// Returns the lines of the reply to the coach.
fn ask(query: Str) -> List<Text> { send("coach", query).lines().map(line => "{line}") }

// Returns the lines of a report or a call that follow its heading.
fn ask_stroke(query: Str) -> List<Text> {
  lines = ask(query)
  expect lines[0].starts_with("stroke of ")
  copy lines[1..]
}

// ---- Reports ----

test "the coach sees who was early or late, and why the others can't be judged" {
  with_server(drift_ppm: "0", () => {
    for oar in [4, 1, 2] { Sensor { oar }.synchronize() }

    // This probe is slow in one direction, which makes oar 3 seem 19 ms early.
    Sensor { oar: 3 }.synchronize(outward: 39ms, back: 1ms)
    time = Clock.monotonic_micros()
    wait(100ms)
    for (oar, lag) in [(1, -30_000), (2, 45_000), (3, 0), (4, 0)] { Sensor { oar }.row(time + lag) }

    expect ask_stroke("report 4") == [
      "oar 1 early by 30.000 ms, uncertainty 5.000 ms",
      "oar 2 late by 45.000 ms, uncertainty 5.000 ms",
      "oar 3 refused: difference 19.000 ms is within uncertainty 24.000 ms",
    ]
  })
}

test "a report lists the oars by number, whichever was heard from first" {
  with_server(() => {
    for oar in [10, 3, 9, 1] { Sensor { oar }.synchronize() }
    Sensor { oar: 3 }.row(Clock.monotonic_micros())
    expect ask_stroke("report 3")
      == [1, 9, 10].map(oar => "oar {oar} refused: no catch in this stroke")
  })
}

test "the uncertainty grows with age at the coach's drift rate" {
  with_server(drift_ppm: "100", () => {
    sensors = [Sensor { oar: 1 }, Sensor { oar: 2 }]
    var synchronized_at = List<Int>()
    for sensor in sensors {
      probe = sensor.send("hello {sensor.oar}")
      synchronized_at.push(Clock.monotonic_micros())
      sensor.answer(probe, outward: 0s, back: 0s)
    }

    // Each clock may be 10 ms out by now, on top of half its 3 ms round trip.
    wait(100s)
    for index, sensor in sensors { sensor.row(synchronized_at[index] + 99_990_000) }
    expect ask_stroke("report 2")[0].ends_with("uncertainty 23.000 ms")
  })
}

test "lost, repeated and reordered catches stay with their own strokes" {
  with_server(() => {
    lead = Sensor { oar: 2 }
    bow = Sensor { oar: 1 }
    lead.synchronize()
    bow.synchronize()
    time = Clock.monotonic_micros()
    wait(4s)

    // Bow is 10 ms later on each stroke. The lead's stroke 1 is lost, and so is bow's stroke 2.
    for index in [3, 0, 2, 0] { lead.row(time + index * 1_200_000) }
    for index in [1, 3, 3, 0] { bow.row(time + 10_000 + index * 1_210_000) }

    expect ask_stroke("report 2")[0].starts_with("oar 1 late by 40.000 ms")
    expect ask_stroke("report 2 1") == ["oar 1 refused: no catch in this stroke"]
    expect ask_stroke("report 2 2")[0].starts_with("oar 1 late by 10.000 ms")
    expect send("coach", "report 2 3") == "refused: oar 2 has no stroke 3 back\n"
  })
}

test "the coach is told why there's no report" {
  with_server(() => {
    expect send("coach", "report 8") == "refused: oar 8 has no stroke 0 back\n"
    expect send("coach", "report eight") == "error: usage: report OAR [STROKES_BACK]\n"

    lead = Sensor { oar: 8 }
    lead.synchronize()
    for ago in [300_000, 0] { lead.row(Clock.monotonic_micros() - ago) }
    expect send("coach", "report 8") == "refused: oar 8 has two catches less than a second apart\n"
  })
}

test "a hello gets an oar a line though its probe is lost, and a stray echo doesn't" {
  with_server(drift_ppm: "0", () => {
    began = Clock.monotonic_micros()
    lead = synchronized(8)
    rower = synchronized(2)
    bow = Sensor { oar: 1 }
    expect bow.send("hello 1").starts_with("probe ")
    expect Sensor { oar: 3 }.send("echo 3 1 0 12345") == ""

    wait_for(began + 1_400_000)
    lead.row(began + 1_300_000)
    rower.row(began + 1_330_000)
    late = "oar 2 late by 30.000 ms, uncertainty 4.000 ms"
    names: List<Text> = ["first in: oar 8", "last in: oar 2", "left out: oar 1"]

    wait_for(began + 1_800_000)
    expect ask_stroke("report 8") == ["oar 1 refused: sensor isn't synchronized", late]
    expect ask_stroke("call 8") == names

    wait_for(began + 2_000_000)
    bow.synchronize()
    wait_for(began + 2_500_000)
    expect ask_stroke("report 8") == ["oar 1 refused: no catch in this stroke", late]
    expect ask_stroke("call 8") == names
  })
}

// ---- Calls ----

test "a call names who was first in and who was last, under the report's heading" {
  with_server(drift_ppm: "0", () => {
    crew = [8, 1, 2, 3].map(oar => synchronized(oar))
    time = Clock.monotonic_micros()
    wait(100ms)
    for index, offset in [0, -40, 55, 20] { crew[index].follow([time], [offset]) }

    // The request takes 2 ms to arrive.
    wait_for(time + 410_000)
    expect send("coach", "call 8") == """
      stroke of oar 8, 0 back, 0.412 s ago
      first in: oar 1
      last in: oar 2

      """
  })
}

test "a call can name the lead, and be about an earlier stroke" {
  with_server(drift_ppm: "0", () => {
    rowers = [1, 2, 3].map(oar => synchronized(oar))
    times = row_strokes(synchronized(8), 2)
    for index, offset in [30, 90, 60] { rowers[index].follow(times, [offset, -offset]) }
    expect ask_stroke("call 8") == ["first in: oar 2", "last in: oar 8"]
    expect ask_stroke("call 8 1") == ["first in: oar 8", "last in: oar 2"]
    expect send("coach", "call 8 1").starts_with("stroke of oar 8, 1 back, ")
  })
}

test "a call uses the catches that have arrived by the time that it's asked" {
  with_server(drift_ppm: "0", () => {
    rowers = [1, 2, 3].map(oar => synchronized(oar))
    times = row_strokes(synchronized(8), 1)
    rowers[1].follow(times, [35])
    rowers[2].follow(times, [-30])
    expect ask_stroke("call 8") == ["first in: oar 3", "last in: oar 2", "left out: oar 1"]

    for _ in 0..2 { rowers[0].follow(times, [-70]) }
    expect ask_stroke("call 8") == ["first in: oar 1", "last in: oar 2"]
  })
}

test "a call names nobody if only the lead has a catch" {
  with_server(drift_ppm: "0", () => {
    rowers = [1, 2].map(oar => synchronized(oar))
    times = row_strokes(synchronized(8), 2)
    for rower in rowers { rower.follow(times, [30]) }
    expect ask_stroke("call 8") == [
      "first in: refused: no other catch in this stroke",
      "last in: refused: no other catch in this stroke",
      "left out: oar 1, oar 2",
    ]
  })
}

test "a call is refused whole when its report would be, in the same words" {
  with_server(drift_ppm: "0", () => {
    lead = synchronized(8)
    times = row_strokes(lead, 1)
    expect send("coach", "call 8 1") == "refused: oar 8 has no stroke 1 back\n"
    expect send("coach", "call 9") == "refused: oar 9 has no stroke 0 back\n"

    lead.follow(times, [300])
    expect send("coach", "call 8") == "refused: oar 8 has two catches less than a second apart\n"

    show_jump(oar: 8)
    expect send("coach", "call 8")
      == "refused: oar 8's clock moved by more than the drift rate allows\n"
  })
}

test "a call says why it can't name a rower" {
  with_server(drift_ppm: "0", () => {
    rowers = [1, 2].map(oar => synchronized(oar))
    times = row_strokes(synchronized(8), 2)
    rowers[0].follow(times, [-40, -40])
    rowers[1].follow(times, [-44, 499])
    expect ask_stroke("call 8 1")
      == ["first in: refused: too close for the clocks to tell", "last in: oar 8"]
    expect ask_stroke("call 8")
      == ["first in: oar 1", "last in: refused: can't tell which stroke oar 2's catch is in"]

    rowers[1].follow(times, [-20])
    expect ask_stroke("call 8 1")
      == ["first in: refused: oar 2 has several catches in this stroke", "last in: oar 8"]

    show_jump(oar: 1)
    why = "refused: oar 1's clock moved by more than the drift rate allows"
    expect ask_stroke("call 8") == ["first in: {why}", "last in: {why}"]
  })
}

test "coaches who call at the same time get the same names, and change no report" {
  with_server(drift_ppm: "0", () => {
    rower = synchronized(1)
    rower.follow(row_strokes(synchronized(8), 1), [30])
    before = ask_stroke("report 8")
    replies = tasks.map_index(4, index => send("coach-{index}", "call 8", 1s))
    expect replies.all(reply => reply.ends_with(" ago\nfirst in: oar 8\nlast in: oar 1\n"))
    expect send("coach", "call 9") == "refused: oar 9 has no stroke 0 back\n"
    expect ask_stroke("report 8") == before
  })
}

// ---- Pieces and their summaries ----

test "the coach marks a piece on a server that has only just started" {
  with_server(() => {
    started = Clock.monotonic()
    expect send("coach", "start b 30") == "piece b started 30.000 s ago\n"
    wait(started + 5s - Clock.monotonic())
    expect send("coach", "stop b 40") == "refused: piece b would stop before it starts\n"
    wait(started + 6s - Clock.monotonic())
    expect send("coach", "start b") == "piece b started 36.000 s ago\n"
    wait(started + 7s - Clock.monotonic())
    for request in ["stop b 7", "stop b", "stop b 900"] {
      expect send("coach", request) == "piece b stopped, 30.000 s long\n"
    }

    expect send("coach", "start b") == "refused: piece b has already stopped\n"
  })
}

test "a 65th piece pushes out the first, even if its start was repeated" {
  with_server(() => {
    for number in 1..=64 {
      expect send("coach", "start p{number}") == "piece p{number} started 0.000 s ago\n"
    }

    for request in ["start p1", "start p65"] { expect send("coach", request).starts_with("piece ") }
    for request in ["summary 8 p1", "stop p1"] {
      expect send("coach", request) == "refused: no piece p1\n"
    }

    expect send("coach", "stop p2").starts_with("piece p2 stopped, ")
  })
}

test "coaches who mark one piece at the same time are all told of the same marks" {
  with_server(() => {
    starts = tasks.map_index(4, index => send("coach-{index}", "start a {10 * index + 10}", 1s))
    expect Set.of(starts.map(reply => reply.cut('.').0)).size == 1
    stops = tasks.map_index(4, index => send("coach-{index}", "stop a {index}", 1s))
    expect stops[0].starts_with("piece a stopped, ") and stops.all(reply => reply == stops[0])
  })
}

test "a summary averages just the piece's strokes, until a clock is found to have jumped" {
  with_server(drift_ppm: "0", () => {
    crew = [8, 2, 1].map(oar => synchronized(oar))
    for sensor in crew { sensor.row(Clock.monotonic_micros()) }
    wait(1s)
    start_piece()
    times = row_strokes(crew[0], 4)
    crew[2].follow(times, [10, 2, 3, 9])
    crew[1].follow(times, [-30, 30, -30, 14])
    stop_piece()
    wait(1s)
    for sensor in crew { sensor.row(Clock.monotonic_micros()) }

    expect send("coach", "summary 8 a") == """
      piece a of oar 8, stopped, strokes 4, skipped 0
      oar 1 late by 6.000 ms on average, uncertainty 4.000 ms (0 early, 2 late, 2 close, 0 unmeasured)
      oar 2 refused: average difference 4.000 ms is within uncertainty 4.000 ms (2 early, 2 late, 0 close, 0 unmeasured)

      """

    show_jump(oar: 1)
    expect ask("summary 8 a")[1]
      == "oar 1 refused: too few strokes measured, last reason: clock moved by more than the drift "
        + "rate allows (0 early, 0 late, 0 close, 4 unmeasured)"
  })
}

test "a catch that arrives after the stop counts, and only once" {
  with_server(drift_ppm: "0", () => {
    rower = synchronized(4)
    start_piece()
    times = row_strokes(synchronized(8), 4)
    rower.follow(times, [-50])
    stop_piece()
    expect ask("summary 8 a")[1]
      == "oar 4 refused: too few strokes measured, last reason: no catch in this stroke "
        + "(1 early, 0 late, 0 close, 3 unmeasured)"

    for _ in 0..2 { rower.follow(times[1..], [-40]) }
    expect ask("summary 8 a")[1]
      == "oar 4 early by 45.000 ms on average, uncertainty 4.000 ms "
        + "(2 early, 0 late, 0 close, 2 unmeasured)"
  })
}

test "a summary skips the catches that have no report" {
  with_server(drift_ppm: "0", () => {
    lead = synchronized(8)
    rower = synchronized(1)
    start_piece()
    times = row_strokes(lead, 4)
    lead.follow(times[1..], [300])
    rower.follow(times, [10, 2, 3, 9])
    expect ask("summary 8 a") == [
      "piece a of oar 8, running, strokes 3, skipped 2",
      "oar 1 late by 7.333 ms on average, uncertainty 4.001 ms "
        + "(0 early, 2 late, 1 close, 0 unmeasured)",
    ]

    expect send("coach", "summary 9 a") == "piece a of oar 9, running, strokes 0, skipped 0\n"
    expect ask_stroke("report 8").size == 1

    show_jump(oar: 8)
    expect send("coach", "summary 8 a") == "piece a of oar 8, running, strokes 0, skipped 5\n"
  })
}

// ---- Restarts ----

test "a restarted sensor is left out until it's synchronized, and its earlier strokes stand" {
  with_server(() => {
    lead = Sensor { oar: 2 }
    before = Sensor { oar: 1, boot: 1 }
    after = Sensor { oar: 1, boot: 2 }
    lead.synchronize()
    before.synchronize()
    time = Clock.monotonic_micros()
    wait(2s)
    for at in [time, time + 1_500_000] { lead.row(at) }
    before.row(time + 20_000)

    reading = time + 1_470_000 + after.clock() - Clock.monotonic_micros()
    expect after.send_catch(reading).ends_with("unsynchronized\n")
    expect ask_stroke("report 2") == ["oar 1 refused: sensor isn't synchronized"]

    after.synchronize()
    expect after.send_catch(reading).starts_with("ack ")
    expect ask_stroke("report 2")[0].starts_with("oar 1 early by 30.000 ms")
    expect ask_stroke("report 2 1")[0].starts_with("oar 1 late by 20.000 ms")
  })
}

test "a catch is acknowledged only while its own boot is synchronized" {
  with_server(() => {
    for boot in 1..=2 {
      sensor = Sensor { oar: 1, boot }
      time = sensor.clock()
      expect sensor.send_catch(time) == "retry {boot} {time} unsynchronized\n"
      sensor.synchronize()
      expect sensor.send_catch(time) == "ack {boot} {time}\n"
      expect sensor.send_catch(time) == "ack {boot} {time}\n"

      later = sensor.clock() + 1_000_000
      expect sensor.send_catch(later) == "retry {boot} {later} future\n"
    }
  })
}

test "an echo of a probe from before the server restarted synchronizes nothing" {
  with_server(() => {
    sensor = Sensor { oar: 1 }
    old_probe = sensor.send("hello 1")
    kill()
    start(["--listen", "127.0.0.1:8090", "--drift-ppm", "100"])
    expect sensor.send("hello 1").starts_with("probe ")
    sensor.answer(old_probe)
    expect sensor.send_catch(sensor.clock()).ends_with("unsynchronized\n")
  })
}

test "a call leaves out a restarted sensor until it's synchronized" {
  with_server(drift_ppm: "0", () => {
    rowers = [1, 2].map(oar => synchronized(oar))
    times = row_strokes(synchronized(8), 1)
    rowers[1].follow(times, [35])
    restarted = Sensor { oar: 1, boot: 2, address: 2 }
    reading = times[0] - 70_000 + restarted.clock() - Clock.monotonic_micros()
    expect restarted.send_catch(reading).ends_with("unsynchronized\n")
    expect ask_stroke("call 8") == ["first in: oar 8", "last in: oar 2", "left out: oar 1"]

    restarted.synchronize()
    expect restarted.send_catch(reading).starts_with("ack ")
    expect ask_stroke("call 8") == ["first in: oar 1", "last in: oar 2"]
  })
}

test "a summary spans a sensor's restart, with each stroke's own uncertainty" {
  with_server(drift_ppm: "0", () => {
    before = synchronized(5)
    start_piece()
    times = row_strokes(synchronized(8), 4)
    before.follow(times, [10, 10])
    after = Sensor { oar: 5, boot: 2, address: 2 }
    after.synchronize(outward: 5ms, back: 4ms)
    after.follow(times[2..], [21])
    stop_piece()
    expect ask("summary 8 a")[1]
      == "oar 5 late by 13.666 ms on average, uncertainty 5.335 ms "
        + "(0 early, 3 late, 0 close, 1 unmeasured)"
  })
}

// ---- Clocks that jump ----

test "a verdict is withdrawn when the next probe shows that the clock had jumped" {
  with_server(() => {
    lead = Sensor { oar: 2 }
    lead.synchronize()
    Sensor { oar: 1 }.synchronize()
    jumped = Sensor { oar: 1, jump: -60_000 }
    lead.row(Clock.monotonic_micros())
    expect jumped.send_catch(jumped.clock()).starts_with("ack ")
    expect ask_stroke("report 2")[0].starts_with("oar 1 early by ")

    jumped.synchronize()
    why = "clock moved by more than the drift rate allows"
    expect ask_stroke("report 2") == ["oar 1 refused: {why}"]
    expect send("coach", "report 1") == "refused: oar 1's {why}\n"
  })
}

test "a catch from before a jump isn't judged by the clock after it, however late it arrives" {
  with_server(() => {
    lead = Sensor { oar: 2 }
    bow = Sensor { oar: 1 }
    lead.synchronize()
    bow.synchronize()

    // The blades go in together, but bow's frame is lost until its clock has jumped.
    time = Clock.monotonic_micros()
    lead.row(time)
    wait(100ms)
    jumped = Sensor { oar: 1, jump: each(-60_000, 60_000) }
    jumped.synchronize()
    bow.row(time)
    expect ask_stroke("report 2")
      == ["oar 1 refused: clock moved by more than the drift rate allows"]

    // Its next stroke is judged as usual.
    wait(2s)
    lead.row(time + 1_500_000)
    jumped.row(time + 1_530_000)
    expect ask_stroke("report 2")[0].starts_with("oar 1 late by 30.000 ms")
  })
}

test "a catch that was in the future isn't paired with a later stroke when it's sent again" {
  with_server(() => {
    lead = Sensor { oar: 2 }
    lead.synchronize()
    Sensor { oar: 1 }.synchronize()

    // The blades go in together, but bow's clock has jumped ahead by about a stroke.
    jumped = Sensor { oar: 1, jump: 1_600_000 }
    time = Clock.monotonic_micros()
    reading = jumped.clock()
    lead.row(time)
    expect jumped.send_catch(reading).ends_with("future\n")

    wait(2s)
    lead.row(time + 1_500_000)
    expect jumped.send_catch(reading).starts_with("ack ")
    expect ask_stroke("report 2")
      == ["oar 1 refused: clock moved by more than the drift rate allows"]
  })
}

test "once a jump is seen, no probe from before it is believed, even one that isn't contradicted" {
  with_server(() => {
    lead = Sensor { oar: 2 }
    lead.synchronize()
    Sensor { oar: 1 }.synchronize(outward: 30ms, back: 0s)
    Sensor { oar: 1 }.synchronize(outward: 0s, back: 20ms)

    // The blades go in together, before or after the probe that shows the jump. That probe
    // contradicts the first one, but is too slow to contradict the second.
    jumped = Sensor { oar: 1, jump: -100_000 }
    is_seen_first = each(true, false)
    if is_seen_first { jumped.synchronize(outward: 90ms, back: 0s) }
    wait(200ms)
    time = Clock.monotonic_micros()
    for sensor in [lead, jumped] { sensor.row(time) }
    if not is_seen_first { jumped.synchronize(outward: 90ms, back: 0s) }

    expect ask_stroke("report 2")[0].starts_with(
      if is_seen_first { "oar 1 refused: difference 45.000 ms" } else { "oar 1 refused: clock" }
    )
  })
}

test "a late catch from before a clock was set back isn't paired with a later stroke" {
  with_server(() => {
    lead = Sensor { oar: 2 }
    bow = Sensor { oar: 1 }
    lead.synchronize()
    bow.synchronize()

    // The blades go in together, but bow's frame is lost until after the next stroke.
    time = Clock.monotonic_micros()
    lead.row(time)
    set_back = Sensor { oar: 1, jump: -1_600_000 }
    set_back.synchronize()
    wait(4s)
    lead.row(time + 1_500_000)
    bow.row(time)
    expect ask_stroke("report 2")
      == ["oar 1 refused: clock moved by more than the drift rate allows"]

    // It's judged as usual once its clock shows times that it hasn't shown before.
    lead.row(time + 3_000_000)
    set_back.row(time + 3_030_000)
    expect ask_stroke("report 2")[0].starts_with("oar 1 late by 30.000 ms")
  })
}

// ---- Probing ----

test "a sensor is probed every second, until it has been silent for ten" {
  with_server(() => {
    sensor = Sensor { oar: 1 }
    sensor.synchronize()
    since = checkpoint()
    for _ in 0..15 { sensor.answer(sensor.send("", limit: 2s)) }
    expect 14_500 < checkpoint().at - since.at < 15_500

    // The last echo came just after a probe, so ten more are sent before it's ten seconds old.
    for _ in 0..10 { expect sensor.send("", limit: 2s).starts_with("probe ") }
    expect sensor.send("", limit: 5s) == ""
  })
}

test "a sensor that restarts at a new address is probed there, and no longer at the old one" {
  with_server(() => {
    before = Sensor { oar: 1 }
    after = Sensor { oar: 1, boot: 2, address: 2 }
    before.synchronize()
    after.synchronize()
    for _ in 0..15 { after.answer(after.send("", limit: 2s)) }
    expect before.send("") == ""
  })
}

test "another address can't take a sensor's probes away without answering one" {
  with_server(() => {
    sensor = Sensor { oar: 1 }
    sensor.synchronize()
    _ = send("stranger", each("hello 1", "echo 1 1 0 12345", "echo 2 1 0 12345", "catch 1 2 0"))
    for _ in 0..3 { sensor.answer(sensor.send("", limit: 2s)) }
    expect send("stranger", "") == ""
  })
}

test "a sensor that fell silent is probed again once it says hello and echoes" {
  with_server(() => {
    sensor = Sensor { oar: 1 }
    sensor.synchronize()
    while sensor.send("", limit: 2s) != "" {}
    sensor.synchronize()
    for _ in 0..15 { sensor.answer(sensor.send("", limit: 2s)) }
  })
}

test "every sensor is probed each second, while the coach keeps the server busy" {
  with_server(() => {
    sensors = [Sensor { oar: 1 }, Sensor { oar: 7 }, Sensor { oar: 16 }]
    for sensor in sensors { sensor.synchronize() }
    until = Clock.monotonic() + 5s
    tasks.all(
      () => {
        while Clock.monotonic() < until { expect send("coach", "report 1") != "" }
      },
      () => {
        _ = tasks.map(sensors, sensor => {
          for _ in 0..5 { sensor.answer(sensor.send("", limit: 1100ms)) }
        })
      },
    )
  })
}

test "each oar's echo of a scheduled probe synchronizes that oar" {
  with_server(() => {
    for oar in 1..=16 { Sensor { oar }.synchronize() }
    _ = tasks.map_index(16, index => {
      restarted = Sensor { oar: index + 1, boot: 2 }
      restarted.answer(restarted.send("", limit: 2s))
      expect restarted.send_catch(restarted.clock()).starts_with("ack ")
    })
  })
}

test "an address that hasn't echoed gets just the one probe" {
  with_server(() => {
    expect send("victim", "hello 1").starts_with("probe ")
    expect send("victim", "echo 1 1 0 12345", limit: 5s) == ""
  })
}

test "each hello gets a new probe" {
  with_server(() => {
    first = send("bow", "hello 1")
    second = send("bow", "hello 1")
    expect first.starts_with("probe ") and second.starts_with("probe ") and first != second
  })
}

test "tokens come from so wide a range that a stale echo won't match a new probe" {
  with_server(() => {
    tokens = List.filled_by(8, _ => send("bow", "hello 1").trim_prefix("probe ").trim().to_int())
    expect tokens.any(token => token is some(number) and number > 1 << 60)
  })
}

// ---- Malformed requests ----

test "a datagram that isn't a request gets no reply" {
  with_server(() => {
    expect send("stranger", "probe 1") == ""
    expect send("stranger", "hello 1".pad_end(257)) == ""
    expect send("bow", "hello 1".pad_end(256)).starts_with("probe ")
  })
}

test "the coach is shown the form of a request that's malformed" {
  with_server(() => {
    for request in ["start", "start Big", "start c 86401"] {
      expect send("coach", request) == "error: usage: start PIECE [SECONDS_AGO]\n"
    }

    expect send("coach", "stop c -1") == "error: usage: stop PIECE [SECONDS_AGO]\n"
    expect send("coach", "summary 17 p2") == "error: usage: summary OAR PIECE\n"
  })
}

test "a malformed call gets its usage line" {
  with_server(() => {
    for request in ["call", "call 17", "call 8 -1", "call 8 0 0"] {
      expect send("coach", request) == "error: usage: call OAR [STROKES_BACK]\n"
    }
  })
}

// ---- Starting and stopping the server ----

test "the server stops promptly when it's told to" {
  with_server(() => {
    since = checkpoint()
    send_sigterm()
    expect since.exit_codes() == [0] and checkpoint().at - since.at < 1000
  })
}

test "a bad option exits with 2" {
  scenarios.run(main, autostart: false, () => {
    drift = each("", "--drift-ppm=-1", "--drift-ppm 100001", "--drift-ppm fast")
    expect run_command("--listen 127.0.0.1:8090 {drift}").exit_code == 2
  })
}

test "a port that's taken exits with 1" {
  with_server(() => {
    expect run_command("--listen 127.0.0.1:8090 --drift-ppm 100").exit_code == 1
  })
}

test "a socket that fails once the server has started exits with 1" {
  scenarios.run(main, autostart: false, () => {
    Udp.receive.answer_next(each(:closed, :malformed))
    expect run_command("--listen 127.0.0.1:8090 --drift-ppm 100").exit_code == 1
  })
}
