// Rows a crew over a network that loses, repeats and reorders frames, with sensors that drift and
// restart, and checks every report against what really happened.
import random { Rng }

const drift = 2000
const oars = 4
const lead = oars
const strokes = 20

type Event =
  | send_probe
  | probe_arrives(Token)
  | echo_arrives(Token, Reading)
  | blade_enters(index: Int)
  | catch_arrives(Reading)
  | restart

// `gain` is in microseconds each millisecond, so a clock's reading is always exact.
data Sensor { boot: Int, started_ms: Int, gain: Int }

fn Sensor.read(self, ms: Int) -> Reading {
  Reading { boot: @boot, micros: (ms - @started_ms) * (1000 + @gain) }
}

type Outing {
  rng: Rng,
  crew: Crew = Crew(drift),
  agenda: Map<Int, List<(OarNumber, Event)>> = Map(),  // by millisecond
  sensors: Map<OarNumber, Sensor> = Map(),
  true_times: Map<(OarNumber, Int), Int> = Map(),  // by oar and stroke
  lead_strokes: Map<Reading, Int> = Map(),
  verdicts: Int = 0,
}

fn Outing.plan(edit self, ms: Int, oar: OarNumber, event: Event) {
  @agenda.get_or_insert(ms, []).push((oar, event))
}

// Delivers up to three copies. Most are quick, but some take longer than a stroke.
fn Outing.transmit(edit self, ms: Int, oar: OarNumber, event: Event) {
  for _ in 0..@rng.below(4) {
    longest = [3, 30, 300, 3000][@rng.below(4)]
    @plan(ms + 1 + @rng.below(longest), oar, event)
  }
}

fn Outing.start_sensor(edit self, ms: Int, oar: OarNumber) {
  @sensors[oar] = Sensor { boot: @rng.below(1 << 60), started_ms: ms, gain: @rng.below(5) - 2 }
}

fn Outing.handle(edit self, ms: Int, oar: OarNumber, event: Event) {
  now = ms * 1000
  reading = @sensors[oar].read(ms)
  match event {
    :send_probe => {
      token = @rng.below(1 << 60)
      @crew.record_probe(oar, Probe { token, sent_at: now })
      @transmit(ms, oar, :probe_arrives(token))
    }
    :probe_arrives(token) => @transmit(ms, oar, :echo_arrives(token, reading))
    :echo_arrives(token, answer) => _ = @crew.record_echo(oar, token, answer, now)
    :blade_enters(index) => {
      @true_times[(oar, index)] = now
      if oar == lead { @lead_strokes[reading] = index }
      @transmit(ms, oar, :catch_arrives(reading))
    }
    :catch_arrives(caught) => {
      expect @crew.record_catch(oar, caught, now) != :in_future
      @check_reports()
    }
    :restart => @start_sensor(ms, oar)
  }
}

fn Outing.check_reports(edit self) {
  catches = @crew.oars.get(lead)?.catches else return
  readings = catches.map(caught => caught.reading)
  for back, reading in readings.reversed() {
    index = @lead_strokes[reading]
    for row in @crew.report(lead, back).rows {
      match row.verdict {
        :early(gap) | :late(gap) | :refused(:too_close(gap)) => {
          lag = @true_times[(row.oar, index)] - @true_times[(lead, index)]
          expect (lag - gap.difference).abs() <= gap.uncertainty
          if row.verdict is :early(_) { expect lag < 0 }
          if row.verdict is :late(_) { expect lag > 0 }
          if row.verdict is not :refused(_) { @verdicts += 1 }
        }
        :refused(why) => expect why is :no_catch | :unsynchronized | :unsure_of_stroke(_)
      }
    }
  }
}

// Returns how many times a report called someone early or late.
fn row_outing(seed: Int) -> Int {
  var outing = Outing { rng: random.new(seed) }

  // The rate is up to 60 a minute, and a rower is anything from perfect to nearly half a second
  // off.
  var start = 1000
  for index in 0..strokes {
    outing.plan(start, lead, :blade_enters(index))
    for oar in 1..lead {
      worst = [0, 10, 100, 499][outing.rng.below(4)]
      outing.plan(start - worst + outing.rng.below(2 * worst + 1), oar, :blade_enters(index))
    }

    start += 1000 + 250 * outing.rng.below(3)
  }

  for oar in 1..=oars {
    outing.start_sensor(0, oar)
    for ms in 0..start by 1000 { outing.plan(ms, oar, :send_probe) }
    for _ in 0..outing.rng.below(4) { outing.plan(outing.rng.below(start), oar, :restart) }
  }

  for ms in 0..start + 6000 {
    events = outing.agenda.swap_remove(ms) else continue
    for (oar, event) in events { outing.handle(ms, oar, event) }
  }

  outing.verdicts
}

test "on a bad network, every report is true of the stroke that it's about" (seed: u32) {
  _ = row_outing(seed)
}

test "on a bad network, the coach still gets verdicts" { expect row_outing(each(0..5)) > 0 }
