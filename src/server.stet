// The one task that owns the socket and the state, and handles datagrams in turn.
import net
import tasks
import ./clock { Drift }
import ./crew { Crew, OarNumber }
import ./oar { Probe }
import ./piece { Pieces }
import ./protocol

const probe_interval = 1s
const max_silence = 10s

// Where an oar's last echo came from. An echo shows that the address isn't forged, so no other
// address is ever probed unasked.
data Contact { address: net.Peer, heard_at: MonotonicTime }

type Server {
  socket: read net.Socket,
  crew: Crew,
  contacts: Map<OarNumber, Contact> = Map(),
  pieces: Pieces = Pieces(),
}

// Runs until it's canceled or the socket fails.
pub fn serve(socket: net.Socket, drift: Drift) {
  // Nothing is recorded except by the two functions that claim to record it truly.
  claim never uses Crew.record_probe except [Server.probe]
  claim never uses Crew.record_echo except [Server.handle]
  claim never uses Crew.record_catch except [Server.handle]

  var server = Server { socket, crew: Crew(drift) }
  var next_round = Clock.monotonic() + probe_interval
  while not tasks.is_canceled() {
    time_left = next_round - Clock.monotonic()
    if time_left <= 0s {
      server.probe_all()
      next_round = Clock.monotonic() + probe_interval
      continue
    }

    var datagram = List<u8>()
    received = tasks.limit_waits(time_left, () => {
      Udp.receive(socket, edit datagram, protocol.max_request_size)
    })

    match received {
      :ok(_, sender) => server.handle(datagram, sender)
      :refused | :timed_out | :canceled => {}
      :closed | :malformed => return
    }
  }
}

fn Server.handle(edit self, datagram: [u8], sender: net.Peer) {
  // An echo or a catch is recorded as it was sent, at a time that's read after it has arrived.
  claim before Crew.record_echo(_, number, token, reading, at) {
    protocol.parse(datagram) == :echo(number, reading, token)
      and last Clock.monotonic_micros returned time
      and time == at
  }

  claim before Crew.record_catch(_, number, reading, at) {
    protocol.parse(datagram) == :caught(number, reading)
      and last Clock.monotonic_micros returned time
      and time == at
  }

  // The coach is sent the answer to the question that was asked, and nothing else.
  claim before Udp.reply(_, to, frame) {
    if protocol.parse(datagram) is some(:report(lead, back)) {
      any protocol.answer_report(asked, asked_lead, asked_back, _) returned text {
        identical(asked, old @crew)
          and (asked_lead, asked_back) == (lead, back)
          and (to, frame) == (sender, text)
      }
    }
  }

  claim before Udp.reply(_, to, frame) {
    if protocol.parse(datagram) is some(:call(lead, back)) {
      any protocol.answer_call(asked, asked_lead, asked_back, _) returned text {
        identical(asked, old @crew)
          and (asked_lead, asked_back) == (lead, back)
          and (to, frame) == (sender, text)
      }
    }
  }

  claim before Udp.reply(_, to, frame) {
    if protocol.parse(datagram) is some(:summary(lead, name)) {
      any protocol.answer_summary(asked, pieces, asked_lead, asked_name) returned text {
        identical((asked, pieces), (old @crew, old @pieces))
          and (asked_lead, asked_name) == (lead, name)
          and (to, frame) == (sender, text)
      }
    }
  }

  claim if protocol.parse(datagram) is some(:report(_, _) | :call(_, _) | :summary(_, _)) {
    Udp.reply called
  }

  // Asking for a call changes nothing.
  claim if protocol.parse(datagram) is some(:call(_, _) | :malformed(:call)) {
    identical((@crew, @contacts, @pieces), old (@crew, @contacts, @pieces))
  }

  // A mark is the moment of its request's arrival, less the seconds that it gave.
  claim before Pieces.start(_, name, at) {
    protocol.parse(datagram) is some(:start(asked, ago))
      and asked == name
      and last Clock.monotonic_micros returned time
      and at == time - ago * 1_000_000
  }

  claim before Pieces.stop(_, name, at) {
    protocol.parse(datagram) is some(:stop(asked, ago))
      and asked == name
      and last Clock.monotonic_micros returned time
      and at == time - ago * 1_000_000
  }

  claim protocol.parse(datagram) is some(:start(_, _) | :stop(_, _))
    or @pieces.kept == old @pieces.kept

  // A sensor is probed at the address of its latest good echo, and nothing else sets one.
  claim every number: OarNumber {
    if any Crew.record_echo(_, echoed, _, _, _) returned is_good { is_good and echoed == number } {
      @contacts.get(number)?.address == sender
    } else {
      @contacts.get(number) == (old @contacts).get(number)
    }
  }

  // Two servers that answered each other's replies would never stop.
  request = protocol.parse(datagram) else return
  now = Clock.monotonic_micros()
  match request {
    :hello(number) => @probe(number, sender)
    :echo(number, reading, token) => {
      if @crew.record_echo(number, token, reading, now) {
        @contacts[number] = Contact { address: sender, heard_at: Clock.monotonic() }
      }
    }
    :caught(number, reading) => {
      receipt = @crew.record_catch(number, reading, now)
      @send(sender, protocol.receipt(reading, receipt))
    }
    :report(lead, back) => @send(sender, protocol.answer_report(@crew, lead, back, now))
    :call(lead, back) => @send(sender, protocol.answer_call(@crew, lead, back, now))
    :start(name, ago) => {
      reply = protocol.start(edit @pieces, name, ago, now)
      @send(sender, reply)
    }
    :stop(name, ago) => {
      reply = protocol.stop(edit @pieces, name, ago, now)
      @send(sender, reply)
    }
    :summary(lead, name) => @send(sender, protocol.answer_summary(@crew, @pieces, lead, name))
    :malformed(command) => @send(sender, protocol.usage(command))
  }
}

fn Server.probe_all(edit self) {
  now = Clock.monotonic()
  @contacts.retain((_, contact) => now - contact.heard_at < max_silence)
  for number, contact in copy @contacts { @probe(number, contact.address) }
}

fn Server.probe(edit self, number: OarNumber, sensor: net.Peer) {
  // A probe's time is read before it's sent, or the round trip might not cover its answer.
  claim before Udp.reply(_, to, frame) {
    any Crew.record_probe(_, recorded, probe) returned _ {
      to == sensor
        and recorded == number
        and frame == protocol.probe(probe.token)
        and last Clock.monotonic_micros returned time
        and time == probe.sent_at
    }
  }

  token = Random.below(Int.max_value())
  @crew.record_probe(number, Probe { token, sent_at: Clock.monotonic_micros() })
  @send(sensor, protocol.probe(token))
}

// A frame that can't be sent is as good as lost, which the protocol allows for.
fn Server.send(self, peer: net.Peer, frame: Str) { _ = Udp.reply(@socket, peer, frame) }
