// These tests run the real main on a simulated network and clock.
import server/scenarios { checkpoint, send_sigterm, udp_connect_to, write_bytes_until }

with scenarios

fn with_server(scenario: fn()) {
  scenarios.run(main, settings: ["--listen", "127.0.0.1:8090", "--drift-ppm", "100"], scenario)
}

// Sends a frame, unless it's empty, and returns the next one that arrives within the time limit.
fn send(peer: Str, frame: Str, limit: Duration = 1ms) -> Text {
  udp_connect_to(peer, 8090)
  write_bytes_until(peer, frame, limit, reply => not reply.bytes().is_empty()).bytes().utf8_lossy()
}

test "each hello gets a new probe" {
  with_server(() => {
    first = send("bow", "hello 1")
    second = send("bow", "hello 1")
    expect first.starts_with("probe ") and second.starts_with("probe ") and first != second
  })
}

test "a datagram that isn't a request gets no reply" {
  with_server(() => {
    expect send("stranger", "probe 1") == ""
    expect send("stranger", "hello 1".pad_end(257)) == ""
    expect send("bow", "hello 1".pad_end(256)).starts_with("probe ")
  })
}

test "the server stops promptly when it's told to" {
  with_server(() => {
    since = checkpoint()
    send_sigterm()
    expect since.exit_codes() == [0] and checkpoint().at - since.at < 1000
  })
}
