// Runs the built server over real sockets. Its path is in PROGRAM, and a free port is in PORT.
import exec
import net
import settings
import tasks

fn connect(port: net.Port) -> net.Socket {
  :ok(socket) = Udp.connect("127.0.0.1", port) else panic("couldn't open a socket")
  socket
}

fn send(socket: net.Socket, frame: Str) {
  if Udp.write(socket, frame) is not :sent { panic("couldn't send {frame}") }
}

fn receive(socket: net.Socket) -> Text {
  var datagram = List<u8>()
  outcome = tasks.limit_waits(10s, () => Udp.receive(socket, edit datagram, 65_536))
  if outcome is not :ok(_, _) { panic("the server sent nothing") }
  datagram.utf8_lossy()
}

fn main() {
  program = Env.get("PROGRAM") else panic("PROGRAM isn't set")
  port = settings.port("PORT") else panic("PORT isn't set")
  command = exec.any_program(program, ["--listen", "127.0.0.1:{port}", "--drift-ppm", "100"])
  :started(server) = exec.start(command, exec.Start { output: :pipe, error: :inherit })
    else panic("the server didn't start")
  if Exec.stream(server, :output)?.next() is none { panic("the server didn't start") }

  sensor = connect(port)
  send(sensor, "hello 1")
  if not receive(sensor).starts_with("probe ") { panic("the sensor wasn't probed") }

  if exec.stop(server, :term, 10s) is not :exited(0) { panic("the server didn't stop cleanly") }
}
