// Runs the built server over real sockets, with the largest crew and more strokes than it keeps.
// Its path is in PROGRAM, and a free port is in PORT.
import exec
import net
import settings
import tasks

const oars = 16
const lead = oars
const kept = 4096
const strokes = kept + 10
const period = 1_500_000

type Milliseconds = Decimal(3)

fn connect(port: net.Port) -> net.Socket {
  :ok(socket) = Udp.connect("127.0.0.1", port) else panic("couldn't open a socket")
  socket
}

fn send(socket: net.Socket, frame: Str) {
  if Udp.write(socket, frame) is not :sent { panic("couldn't send {frame}") }
}

fn receive(socket: net.Socket) -> Text {
  var datagram = List<u8>()
  outcome = tasks.limit_waits(10s, () => Udp.receive(socket, edit datagram, 65_536))
  if outcome is not :ok(_, _) { panic("the server sent nothing") }
  datagram.utf8_lossy()
}

// Each sensor's clock is ahead of this machine's by its own number of days.
fn sensor_time(oar: Int, time: Int) -> Int { time + oar * 86_400_000_000 }

fn true_lag(oar: Int) -> Int {
  if oar == lead { 0 } else { [0, -200_000, 200_000][oar % 3] }
}

// Several probes are answered, so that one is quick even on a busy machine.
fn synchronize(sensor: net.Socket, oar: Int) {
  for _ in 0..10 {
    send(sensor, "hello {oar}")
    probe = receive(sensor)
    token = probe.strip_prefix("probe ") else panic("expected a probe, but got {probe}")
    send(sensor, "echo {oar} 1 {sensor_time(oar, Clock.monotonic_micros())} {token}")
  }
}

fn send_catch(sensor: net.Socket, oar: Int, time: Int) {
  reading = sensor_time(oar, time)
  send(sensor, "catch {oar} 1 {reading}")
  var reply = receive(sensor)
  while reply.starts_with("probe ") { reply = receive(sensor) }
  if reply != "ack 1 {reading}\n" { panic("expected an ack, but got {reply}") }
}

fn micros(ms: Str) -> Int {
  (Milliseconds.read(ms) else panic("{ms} isn't a number")).units
}

fn check_row(oar: Int, line: Str) {
  lag = true_lag(oar)
  is_right = line.starts_with("oar {oar} ") and match line.words().list() {
    [_, _, "early", "by", gap, _, _, uncertainty, _] =>
      lag < 0 and (lag + micros(gap)).abs() <= micros(uncertainty)
    [_, _, "late", "by", gap, _, _, uncertainty, _] =>
      lag > 0 and (lag - micros(gap)).abs() <= micros(uncertainty)
    [_, _, "refused:", "difference", ..] => lag == 0
    else => false
  }

  if not is_right {
    panic("oar {oar} lagged by {lag} microseconds, but the report says {line}")
  }
}

fn check_report(coach: net.Socket, back: Int) {
  report = ask(coach, "report {lead} {back}")
  lines = report.lines()
  if lines.size != oars { panic("the report isn't whole: {report}") }
  for oar in 1..lead { check_row(oar, lines[oar]) }
}

// Five rowers tie for first and five for last, so nobody can be named.
fn check_call(coach: net.Socket, back: Int) {
  call = ask(coach, "call {lead} {back}")
  why = "refused: too close for the clocks to tell"
  is_right = call.starts_with("stroke of oar {lead}, {back} back, ")
    and call.cut('\n').1 == "first in: {why}\nlast in: {why}\n"
  if not is_right { panic("both ends were tied, but the call says {call}") }
}

// Rows one more stroke, in which each oar is 25 ms behind the one before it.
fn check_ripple(coach: net.Socket, port: net.Port, time: Int) {
  for oar in 1..=oars { send_catch(connect(port), oar, time - (lead - oar) * 25_000) }
  call = ask(coach, "call {lead}")
  if call.cut('\n').1 != "first in: oar 1\nlast in: oar {lead}\n" {
    panic("the oars went in by number, but the call says {call}")
  }
}

// Rows a stroke with just the lead, so every other oar's whole history is searched in vain.
fn check_left_out(coach: net.Socket, port: net.Port, time: Int) {
  send_catch(connect(port), lead, time)
  call = ask(coach, "call {lead}")
  everyone = List.filled_by(oars - 1, index => "oar {index + 1}").join(", ")
  if not call.ends_with("\nleft out: {everyone}\n") {
    panic("only the lead rowed, but the call says {call}")
  }
}

fn ask(coach: net.Socket, request: Str) -> Text {
  send(coach, request)
  receive(coach)
}

// Every stroke has the same lag and nearly the same uncertainty, so the averages are like a report.
fn check_summary(coach: net.Socket, name: Str) {
  summary = ask(coach, "summary {lead} {name}")
  lines = summary.lines()
  if lines.size != oars { panic("the summary isn't whole: {summary}") }
  if lines[0] != "piece {name} of oar {lead}, running, strokes {kept - 1}, skipped 0" {
    panic("the heading is {lines[0]}")
  }

  for oar in 1..lead {
    (average, counts) = lines[oar].cut_text(" (")
    check_row(oar, average.replace(" on average", "").replace("average ", ""))
    due = [-1, 1, 0].map(sign => if true_lag(oar).sign() == sign { kept - 1 } else { 0 })
    if counts != "{due[0]} early, {due[1]} late, {due[2]} close, 0 unmeasured)" {
      panic("the counts are wrong in {lines[oar]}")
    }
  }
}

// Starts a piece between the two oldest strokes that are kept, and another before both.
fn check_pieces(coach: net.Socket, oldest: Int) {
  ago = (Clock.monotonic_micros() - oldest - 100_000) / 1_000_000
  name = "x".repeat(20)
  _ = ask(coach, "start {name} {ago}")
  _ = ask(coach, "start old {ago + 2}")
  if ask(coach, "summary {lead} old") != "refused: piece old is too old\n" {
    panic("a piece was summed up without its first strokes")
  }

  // Probes and echoes wait while a summary is worked out. It takes about 10 ms, where making
  // each stroke's report would take half a second.
  began = Clock.monotonic()
  for _ in 0..50 { check_summary(coach, name) }
  if Clock.monotonic() - began > 10s { panic("summaries hold up the server") }
}

fn main() {
  program = Env.get("PROGRAM") else panic("PROGRAM isn't set")
  port = settings.port("PORT") else panic("PORT isn't set")
  command = exec.any_program(program, ["--listen", "127.0.0.1:{port}", "--drift-ppm", "1"])
  :started(server) = exec.start(command, exec.Start { output: :pipe, error: :inherit })
    else panic("the server didn't start")
  if Exec.stream(server, :output)?.next() is none { panic("the server didn't start") }

  first_stroke = Clock.monotonic_micros() - (strokes + 1) * period
  for oar in 1..=oars {
    sensor = connect(port)
    synchronize(sensor, oar)
    for index in 0..strokes {
      send_catch(sensor, oar, first_stroke + index * period + true_lag(oar))
    }
  }

  coach = connect(port)
  send(coach, "x".repeat(65_000))  // This is too long, and gets no reply.
  for back in 0..kept {
    check_report(coach, back)
    check_call(coach, back)
  }

  send(coach, "report {lead} {kept}")
  if receive(coach) != "refused: oar {lead} has no stroke {kept} back\n" {
    panic("the history is too long")
  }

  check_pieces(coach, oldest: first_stroke + (strokes - kept) * period)
  check_ripple(coach, port, time: first_stroke + strokes * period)
  check_left_out(coach, port, time: first_stroke + (strokes + 1) * period)
  if exec.stop(server, :term, 10s) is not :exited(0) { panic("the server didn't stop cleanly") }
}
