// These tests run the real main on a simulated network and clock.
import server/scenarios {
  checkpoint, kill, send_sigterm, start, udp_connect_to, wait, write_bytes_until,
}

with scenarios

fn with_server(scenario: fn()) {
  scenarios.run(main, settings: ["--listen", "127.0.0.1:8090", "--drift-ppm", "100"], scenario)
}

// Sends a frame, unless it's empty, and returns the next one that arrives within the time limit.
fn send(peer: Str, frame: Str, limit: Duration = 1ms) -> Text {
  udp_connect_to(peer, 8090)
  write_bytes_until(peer, frame, limit, reply => not reply.bytes().is_empty()).bytes().utf8_lossy()
}

// Each sensor's clock is ahead of the server's by an amount that depends on its oar and its boot.
type Sensor { oar: Int, boot: Int = 1 }

fn Sensor.clock(self) -> Int {
  Clock.monotonic_micros() + @oar * 77_000_000 + @boot * 5_000_000
}

fn Sensor.send(self, frame: Str, limit: Duration = 1ms) -> Text { send("oar-{@oar}", frame, limit) }

// The probe seems to take `outward` to arrive, and its echo takes `back`.
fn Sensor.answer(self, probe: Str, outward: Duration = 1ms, back: Duration = 1ms) {
  token = probe.strip_prefix("probe ") else panic("that isn't a probe")
  wait(outward)
  time = @clock()
  wait(back)
  expect @send("echo {@oar} {@boot} {time} {token}") == ""
}

fn Sensor.synchronize(self, outward: Duration = 1ms, back: Duration = 1ms) {
  @answer(@send("hello {@oar}"), outward, back)
}

fn Sensor.send_catch(self, time: Int) -> Text { @send("catch {@oar} {@boot} {time}") }

test "a catch is acknowledged only while its own boot is synchronized" {
  with_server(() => {
    for boot in 1..=2 {
      sensor = Sensor { oar: 1, boot }
      time = sensor.clock()
      expect sensor.send_catch(time) == "retry {boot} {time} unsynchronized\n"
      sensor.synchronize()
      expect sensor.send_catch(time) == "ack {boot} {time}\n"
      expect sensor.send_catch(time) == "ack {boot} {time}\n"

      later = sensor.clock() + 1_000_000
      expect sensor.send_catch(later) == "retry {boot} {later} future\n"
    }
  })
}

test "an echo of a probe from before the server restarted synchronizes nothing" {
  with_server(() => {
    sensor = Sensor { oar: 1 }
    old_probe = sensor.send("hello 1")
    kill()
    start(["--listen", "127.0.0.1:8090", "--drift-ppm", "100"])
    expect sensor.send("hello 1").starts_with("probe ")
    sensor.answer(old_probe)
    expect sensor.send_catch(sensor.clock()).ends_with("unsynchronized\n")
  })
}

test "each hello gets a new probe" {
  with_server(() => {
    first = send("bow", "hello 1")
    second = send("bow", "hello 1")
    expect first.starts_with("probe ") and second.starts_with("probe ") and first != second
  })
}

test "a datagram that isn't a request gets no reply" {
  with_server(() => {
    expect send("stranger", "probe 1") == ""
    expect send("stranger", "hello 1".pad_end(257)) == ""
    expect send("bow", "hello 1".pad_end(256)).starts_with("probe ")
  })
}

test "the server stops promptly when it's told to" {
  with_server(() => {
    since = checkpoint()
    send_sigterm()
    expect since.exit_codes() == [0] and checkpoint().at - since.at < 1000
  })
}
