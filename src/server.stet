// The one task that owns the socket and the state, and handles datagrams in turn.
import net
import ./clock { Drift, ServerTime }
import ./crew { Crew, OarNumber }
import ./oar { Probe }
import ./protocol

type Server { socket: read net.Socket, crew: Crew }

// Runs until it's canceled or the socket fails.
pub fn serve(socket: net.Socket, drift: Drift) {
  var server = Server { socket, crew: Crew(drift) }
  loop {
    var datagram = List<u8>()
    match Udp.receive(server.socket, edit datagram, protocol.max_request_size) {
      :ok(_, sender) => server.handle(datagram, sender)
      :refused | :timed_out => {}
      :closed | :canceled | :malformed => return
    }
  }
}

fn Server.handle(edit self, datagram: [u8], sender: net.Peer) {
  // Two servers that answered each other's replies would never stop.
  request = protocol.parse(datagram) else return
  now = Clock.monotonic_micros()
  match request {
    :hello(number) => @probe(number, sender)
    :echo(number, reading, token) => _ = @crew.record_echo(number, token, reading, now)
    :caught(number, reading) => {
      receipt = @crew.record_catch(number, reading, now)
      @send(sender, protocol.receipt(reading, receipt))
    }
    :report(lead, back) => @send(sender, @report(lead, back, now))
    :bad_report => @send(sender, protocol.report_usage)
  }
}

fn Server.report(self, lead: OarNumber, back: Size, now: ServerTime) -> Text {
  found = @crew.report(lead, back) catch reason { return protocol.no_report(lead, back, reason) }
  protocol.report(lead, back, found, now)
}

fn Server.probe(edit self, number: OarNumber, sensor: net.Peer) {
  token = Random.below(Int.max_value())
  @crew.record_probe(number, Probe { token, sent_at: Clock.monotonic_micros() })
  @send(sensor, protocol.probe(token))
}

// A frame that can't be sent is as good as lost, which the protocol allows for.
fn Server.send(self, peer: net.Peer, frame: Str) { _ = Udp.reply(@socket, peer, frame) }
