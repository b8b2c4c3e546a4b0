// A crew whose frames take as long as a test says, with the coach's requests answered as the server
// answers them. Times are in milliseconds.
import random { Rng }
import ./clock { Drift, Reading }
import ./crew { Crew, OarNumber }
import ./oar { Probe, Receipt, Token }
import ./piece { Pieces }
import ./protocol

type Event =
  | send_probe(outward: Int, back: Int)
  | probe_arrives(Token, back: Int)
  | echo_arrives(Token, Reading)
  | blade_enters(delay: Int)
  | catch_arrives(Reading, rowed_at: Int)
  | jump(Int)
  | restart(Sensor)

// A sensor's clock shows `offset` at 0, and gains `gain` microseconds each millisecond, so its
// readings are always exact.
pub data Sensor { boot: Int, offset: Int, gain: Int = 0 }

// A clock that keeps perfect time, and is set differently for each oar and boot.
fn steady_sensor(oar: OarNumber, boot: Int) -> Sensor {
  Sensor { boot, offset: (oar * 77 + boot * 500) * 1_000_000 }
}

// A network that delivers from none to three copies of each frame. It holds each copy up for less
// than one of `delays`.
pub data BadNetwork { rng: Rng, delays: [Int; 4] }

// A copy of a catch that has reached the server.
pub data Arrival { oar: OarNumber, reading: Reading, rowed_at: Int, at: Int, receipt: Receipt }

pub type Boat {
  pub readonly crew: Crew,
  pieces: Pieces,
  network: BadNetwork?,
  tokens: Rng = random.new(0),
  now: Int = 0,
  agenda: Map<Int, List<(OarNumber, Event)>> = Map(),
  sensors: Map<OarNumber, Sensor> = Map(),
}

// The coach has marked one piece, p, as starting at `piece_start`.
pub fn Boat.new(drift: Drift = 50, take network: BadNetwork? = none, piece_start: Int = 0) -> Boat {
  var pieces = Pieces()
  _ = pieces.start("p", piece_start * 1000)
  Boat { crew: Crew(drift), pieces, network }
}

// The probe takes `outward` to reach the sensor, and its echo takes `back`.
pub fn Boat.probe(edit self, oar: OarNumber, at: Int, outward: Int = 2, back: Int = 2) {
  @plan(at, oar, :send_probe(outward, back))
}

// The sensor answers a probe on each whole second of the first minute.
pub fn Boat.join(edit self, oar: OarNumber, outward: Int = 2, back: Int = 2) {
  for second in 0..60 { @probe(oar, second * 1000, outward, back) }
}

// The frame takes `delay` to arrive, and is sent every half second until it's acknowledged. On a
// bad network, its copies are all that's sent.
pub fn Boat.row(edit self, oar: OarNumber, at: Int, delay: Int = 2) {
  @plan(at, oar, :blade_enters(delay))
}

// The lead catches at `at`, and oars 1, 2 and so on are `offsets` behind.
pub fn Boat.row_together(edit self, at: Int, offsets: [Int]) {
  @row(8, at)
  for index, offset in offsets { @row(index + 1, at + offset) }
}

pub fn Boat.jump(edit self, oar: OarNumber, at: Int, amount: Int) { @plan(at, oar, :jump(amount)) }

// The sensor begins its second boot.
pub fn Boat.restart(edit self, oar: OarNumber, at: Int) {
  @restart_as(oar, at, steady_sensor(oar, boot: 2))
}

pub fn Boat.restart_as(edit self, oar: OarNumber, at: Int, sensor: Sensor) {
  @plan(at, oar, :restart(sensor))
}

// Rows on until a catch reaches the server. Returns none if `until` comes first.
pub fn Boat.next_arrival(edit self, until: Int) -> Arrival? {
  while @next_event(until) is some((oar, event)) {
    if @handle(oar, event) is some(arrival) { return arrival }
  }

  none
}

// Rows on until `at`, and returns the lines of the reply.
pub fn Boat.ask(edit self, at: Int, request: Str) -> List<Text> {
  while @next_arrival(at) is not none {}

  reply = match protocol.parse(request) else panic("that isn't a request") {
    :report(lead, back) => protocol.answer_report(@crew, lead, back, at * 1000)
    :call(lead, back) => protocol.answer_call(@crew, lead, back, at * 1000)
    :summary(lead, name) => protocol.answer_summary(@crew, @pieces, lead, name)
    :stop(name, ago) => protocol.stop(edit @pieces, name, ago, at * 1000)
    else => panic("a boat doesn't take that request")
  }

  reply.lines().map(line => "{line}")
}

fn Boat.plan(edit self, at: Int, oar: OarNumber, event: Event) {
  @agenda.get_or_insert(at, []).push((oar, event))
}

fn Boat.transmit(edit self, delay: Int, oar: OarNumber, event: Event) {
  for held in @draw_copies() { @plan(@now + delay + held, oar, event) }
}

// Returns how long the network holds up each copy of a frame.
fn Boat.draw_copies(edit self) -> List<Int> {
  edit network = @network else return [0]
  copies = network.rng.below(4)
  List.filled_by(copies, _ => {
    longest = network.delays[network.rng.below(4)]
    network.rng.below(longest)
  })
}

fn Boat.next_event(edit self, until: Int) -> (OarNumber, Event)? {
  while @now < until {
    if edit @agenda.get(@now) is some(events) and not events.is_empty() { return events.remove(0) }
    @now += 1
  }

  none
}

fn Boat.handle(edit self, oar: OarNumber, event: Event) -> Arrival? {
  now = @now * 1000
  Sensor { boot, offset, gain } = @sensors.get_or_insert(oar, steady_sensor(oar, boot: 1))
  reading = Reading { boot, micros: offset + now + gain * @now }
  match event {
    :send_probe(outward, back) => {
      token = @tokens.below(1 << 60)
      @crew.record_probe(oar, Probe { token, sent_at: now })
      @transmit(outward, oar, :probe_arrives(token, back))
    }
    :probe_arrives(token, back) => @transmit(back, oar, :echo_arrives(token, reading))
    :echo_arrives(token, answer) => _ = @crew.record_echo(oar, token, answer, now)
    :blade_enters(delay) => @transmit(delay, oar, :catch_arrives(reading, @now))
    :catch_arrives(caught, rowed_at) => {
      receipt = @crew.record_catch(oar, caught, now)
      if receipt != :counted and @network is none { @plan(@now + 500, oar, event) }
      return Arrival { oar, reading: caught, rowed_at, at: @now, receipt }
    }
    :jump(amount) => @sensors[oar].offset += amount * 1000
    :restart(sensor) => @sensors[oar] = sensor
  }

  none
}

// A frame's delay on a link that may stall for several seconds.
pub fn any_delay(edit rng: Rng) -> Int {
  longest = [5, 300, 2000, 8000][rng.below(4)]
  1 + rng.below(longest)
}
