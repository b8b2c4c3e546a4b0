// A crew whose frames take as long as a test says, with the coach's requests answered as the server
// answers them. Times are in milliseconds, and piece p starts at 0.
import random { Rng }
import ./clock { Drift, Reading }
import ./crew { Crew, OarNumber }
import ./oar { Probe, Token }
import ./piece { Pieces }
import ./protocol

type Event =
  | send_probe(outward: Int, back: Int)
  | probe_arrives(Token, back: Int)
  | echo_arrives(Token, Reading)
  | blade_enters(delay: Int)
  | catch_arrives(Reading)
  | jump(Int)
  | restart

data Sensor { boot: Int = 1, jump: Int = 0 }

pub type Boat {
  crew: Crew,
  now: Int = 0,
  agenda: Map<Int, List<(OarNumber, Event)>> = Map(),
  sensors: Map<OarNumber, Sensor> = Map(),
}

pub fn Boat.new(drift: Drift = 50) -> Boat { Boat { crew: Crew(drift) } }

// The probe takes `outward` to reach the sensor, and its echo takes `back`.
pub fn Boat.probe(edit self, oar: OarNumber, at: Int, outward: Int = 2, back: Int = 2) {
  @plan(at, oar, :send_probe(outward, back))
}

// The sensor answers a probe on each whole second of the first minute.
pub fn Boat.join(edit self, oar: OarNumber, outward: Int = 2, back: Int = 2) {
  for second in 0..60 { @probe(oar, second * 1000, outward, back) }
}

// The frame takes `delay` to arrive, and is sent every half second until it's acknowledged.
pub fn Boat.row(edit self, oar: OarNumber, at: Int, delay: Int = 2) {
  @plan(at, oar, :blade_enters(delay))
}

// The lead catches at `at`, and oars 1, 2 and so on are `offsets` behind.
pub fn Boat.row_together(edit self, at: Int, offsets: [Int]) {
  @row(8, at)
  for index, offset in offsets { @row(index + 1, at + offset) }
}

pub fn Boat.jump(edit self, oar: OarNumber, at: Int, amount: Int) { @plan(at, oar, :jump(amount)) }

pub fn Boat.restart(edit self, oar: OarNumber, at: Int) { @plan(at, oar, :restart) }

// Rows on until `at`, and returns the lines of the reply.
pub fn Boat.ask(edit self, at: Int, request: Str) -> List<Text> {
  while @now < at {
    while @agenda.swap_remove(@now) is some(events) {
      for (oar, event) in events { @handle(oar, event) }
    }

    @now += 1
  }

  var pieces = Pieces()
  _ = pieces.start("p", 0)
  reply = match protocol.parse(request) else panic("that isn't a request") {
    :report(lead, back) => protocol.answer(@crew, lead, back, at * 1000)
    :call(lead, back) => protocol.call_out(@crew, lead, back, at * 1000)
    :summary(lead, name) => protocol.sum_up(@crew, pieces, lead, name)
    else => panic("that isn't a question")
  }

  reply.lines().map(line => "{line}")
}

fn Boat.plan(edit self, at: Int, oar: OarNumber, event: Event) {
  @agenda.get_or_insert(at, []).push((oar, event))
}

fn Boat.handle(edit self, oar: OarNumber, event: Event) {
  now = @now * 1000
  Sensor { boot, jump } = @sensors.get_or_insert(oar, Sensor {})
  reading = Reading { boot, micros: now + jump * 1000 + (oar * 77 + boot * 500) * 1_000_000 }
  match event {
    :send_probe(outward, back) => {
      @crew.record_probe(oar, Probe { token: now, sent_at: now })
      @plan(@now + outward, oar, :probe_arrives(now, back))
    }
    :probe_arrives(token, back) => @plan(@now + back, oar, :echo_arrives(token, reading))
    :echo_arrives(token, answer) => _ = @crew.record_echo(oar, token, answer, now)
    :blade_enters(delay) => @plan(@now + delay, oar, :catch_arrives(reading))
    :catch_arrives(caught) => if @crew.record_catch(oar, caught, now) != :counted {
      @plan(@now + 500, oar, event)
    }
    :jump(amount) => @sensors[oar].jump += amount
    :restart => @sensors[oar].boot += 1
  }
}

// A frame's delay on a link that may stall for several seconds.
pub fn any_delay(edit rng: Rng) -> Int {
  longest = [5, 300, 2000, 8000][rng.below(4)]
  1 + rng.below(longest)
}
