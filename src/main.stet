// crew-sync --listen HOST:PORT --drift-ppm N
//
// Aligns the clocks of a crew's oar sensors, and tells the coach who was early or late.

must not panic

import cli
import io
import net
import serving
import tasks
import ./clock { Drift }
import ./server

data Options is cli.Cli {
  listen: net.Address,  // where the sensors and the coach send their datagrams
  drift_ppm: Drift,     // the most that a sensor's clock gains or loses, in parts per million
}

fn main() -> u8 {
  Options { listen: address, drift_ppm } = cli.read<Options>("crew-sync") catch e {
    return cli.report(e)
  }

  _serving = serving.begin()
  socket = net.listen_udp(address.host, address.port) catch e {
    return io.report(1, "crew-sync: {e}")
  }

  Console.line("listening on {address}")
  was_told_to_stop = tasks.cancel_when(
    () => {
      server.serve(socket, drift_ppm)
      tasks.is_canceled()
    },
    () => { _ = Signal.wait_for_term() },
  )
  if was_told_to_stop { 0 } else { io.report(1, "crew-sync: the socket failed") }
}
