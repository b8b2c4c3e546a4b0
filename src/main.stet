// crew-sync --listen HOST:PORT
//
// Aligns the clocks of a crew's oar sensors, and tells the coach who was early or late.

import cli
import io
import net
import serving
import tasks
import ./server

data Options is cli.Cli {
  listen: net.Address,  // where the sensors and the coach send their datagrams
}

fn main() -> u8 {
  Options { listen: address } = cli.read<Options>("crew-sync") catch e { return cli.report(e) }
  _serving = serving.begin()
  socket = net.listen_udp(address.host, address.port) catch e {
    return io.report(1, "crew-sync: {e}")
  }

  Console.line("listening on {address}")
  was_told_to_stop = tasks.cancel_when(
    () => {
      server.serve(socket)
      tasks.is_canceled()
    },
    () => { _ = Signal.wait_for_term() },
  )
  if was_told_to_stop { 0 } else { io.report(1, "crew-sync: the socket failed") }
}
