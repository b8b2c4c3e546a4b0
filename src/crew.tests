// Rows a crew over a network that loses, repeats and reorders frames, with sensors that drift and
// restart, and checks every report, call and summary against what really happened. Then checks that
// the three agree with each other, even when the sensors are faulty.
import random { Rng }
import ./boat { Arrival, BadNetwork, Boat, Sensor }
import ./call
import ./piece { Piece }
import ./protocol
import ./report { Report }
import ./stroke { Gap, Refusal, Verdict }
import ./summary { Summary, SummaryRow }
import ./tally { Average, Counts, Tally }

const drift = 2000
const oars = 4
const lead = oars
const strokes = 20

// A boat, and what really happened in it.
type Outing {
  boat: Boat,
  true_times: Map<(OarNumber, Int), Int> = Map(),    // by oar and stroke
  readings: Map<(OarNumber, Int), Reading> = Map(),  // likewise, once the catch has arrived
  stroke_at: Map<(OarNumber, Int), Int> = Map(),     // by oar and the millisecond of its catch
  lead_strokes: Map<Reading, Int> = Map(),
  counted_at: Map<Reading, Int> = Map(),
  verdicts: Int = 0,
  names: Int = 0,
}

fn Outing.row(edit self, oar: OarNumber, index: Int, ms: Int) {
  @boat.row(oar, ms, delay: 1)
  @true_times[(oar, index)] = ms * 1000
  @stroke_at[(oar, ms)] = index
}

// The sensor's new clock starts from zero, and may drift as much as the coach allows.
fn Outing.start_sensor(edit self, edit rng: Rng, oar: OarNumber, ms: Int) {
  gain = rng.below(5) - 2
  @boat.restart_as(oar, ms, Sensor { boot: rng.below(1 << 60), offset: -ms * (1000 + gain), gain })
}

fn Outing.check_arrival(edit self, arrival: Arrival) {
  Arrival { oar, reading, rowed_at, at, receipt } = arrival
  index = @stroke_at[(oar, rowed_at)]
  @readings[(oar, index)] = reading
  if oar == lead { @lead_strokes[reading] = index }
  if receipt == :counted { _ = @counted_at.get_or_insert(reading, at * 1000) }

  expect receipt != :in_future
  @check_reports()
}

// The lead's catches as the coach counts them, latest first.
fn Outing.counted_back(self) -> List<Catch> {
  List.filled_by(
    @boat.crew.oars.get(lead)?.catches.size else 0,
    back => @boat.crew.lead_catch(lead, back),
  )
}

// A stroke is counted as later than one that followed it only if there was a restart between them,
// and neither its estimate nor its arrival rules that out.
fn Outing.check_order(self) {
  catches = @counted_back()
  expect Set.of(catches.map(caught => caught.reading)).size == catches.size
  for back, caught in catches {
    for further in catches[back + 1..] {
      time = @true_times[(lead, @lead_strokes[further.reading])]
      if time < @true_times[(lead, @lead_strokes[caught.reading])] { continue }
      expect caught.reading.boot != further.reading.boot
      expect caught.time.at + caught.time.uncertainty >= time
      expect @counted_at[caught.reading] >= time
    }
  }
}

fn Outing.check_reports(edit self) {
  for back, caught in @counted_back() {
    index = @lead_strokes[caught.reading]
    @check_call(back, index)
    for row in report.make(@boat.crew, lead, back).rows {
      match row.verdict {
        :early(gap) | :late(gap) | :refused(:too_close(gap)) => {
          lag = @true_times[(row.oar, index)] - @true_times[(lead, index)]
          expect (lag - gap.difference).abs() <= gap.uncertainty
          if row.verdict is :early(_) { expect lag < 0 }
          if row.verdict is :late(_) { expect lag > 0 }
          if row.verdict is not :refused(_) { @verdicts += 1 }
        }
        :refused(why) => expect why is :no_catch | :unsynchronized | :unsure_of_stroke(_)
      }
    }
  }
}

// Whoever is named really beat every other rower whose catch in that stroke has been counted.
fn Outing.check_call(edit self, back: Size, index: Int) {
  found = call.make(@boat.crew, lead, back)
  for (pick, sign) in [(found.first, 1), (found.last, -1)] {
    :named(named) = pick else continue
    @names += 1
    for number, oar in @boat.crew.oars {
      reading = @readings.get((number, index))
      is_counted = oar.catches.any(caught => caught.reading == reading)
      if number == named {
        expect is_counted
      } else if is_counted {
        expect sign * @true_times[(named, index)] < sign * @true_times[(number, index)]
      }
    }
  }
}

// Checks the summary of a piece against the true lags, and returns how many rowers it called early
// or late.
fn Outing.check_summary(self, piece: Piece) -> Int {
  found = summary.make(@boat.crew, lead, piece) else panic("the history isn't full")
  expect found == summary_by_hand(@boat.crew, lead, piece)
  for row in found.rows {
    var lags = List<Int>()
    for back, caught in @counted_back() {
      if not piece.holds(caught.time.at) { continue }
      index = @lead_strokes[caught.reading]
      if report.make(@boat.crew, lead, back).rows
          .any(it => it.oar == row.oar and it.verdict.gap() is not none) {
        lags.push(@true_times[(row.oar, index)] - @true_times[(lead, index)])
      }
    }

    if row.tally.average is :early(gap) | :late(gap) | :too_close(gap) {
      expect (lags.sum() - lags.size * gap.difference).abs() <= lags.size * gap.uncertainty
    }

    if row.tally.average is :early(_) { expect lags.sum() < 0 }
    if row.tally.average is :late(_) { expect lags.sum() > 0 }
  }

  found.rows.count(row => row.tally.average is :early(_) | :late(_))
}

// Most frames are usually quick, but some take longer than a stroke.
fn row_outing(seed: Int, delays: [Int; 4] = [3, 30, 300, 3000]) -> Outing {
  var rng = random.new(seed)
  network = BadNetwork { rng: random.new(rng.below(1 << 60)), delays }
  var outing = Outing { boat: Boat(drift, network) }

  // The rate is up to 60 a minute, and a rower is anything from perfect to nearly half a second
  // off.
  var start = 1000
  for index in 0..strokes {
    outing.row(lead, index, start)
    for oar in 1..lead {
      worst = [0, 10, 100, 499][rng.below(4)]
      outing.row(oar, index, start - worst + rng.below(2 * worst + 1))
    }

    start += 1000 + 250 * rng.below(3)
  }

  for oar in 1..=oars {
    outing.start_sensor(edit rng, oar, 0)
    for ms in 0..start by 1000 { outing.boat.probe(oar, ms, outward: 1, back: 1) }
    for _ in 0..rng.below(4) {
      ms = rng.below(start)
      outing.start_sensor(edit rng, oar, ms)
    }
  }

  while outing.boat.next_arrival(start + 6000) is some(arrival) { outing.check_arrival(arrival) }
  outing
}

test "on a bad network, every report and call is true of the stroke that it's about" (seed: u32) {
  _ = row_outing(seed)
}

test "on a stalling link, strokes are counted back in the order that they were rowed" (seed: u32) {
  row_outing(seed, delays: [3, 6000, 12_000, 24_000]).check_order()
}

test "on a bad network, the coach still gets verdicts and names" {
  outing = row_outing(each(0..5))
  expect outing.verdicts > 0 and outing.names > 0
}

// Pieces of every length from two seconds to the whole outing.
fn pieces() -> List<Piece> {
  List.filled_by(15, index => {
    Piece { name: "a", start: (14 - index) * 1_000_000, stop: (16 + index) * 1_000_000 }
  })
}

test "on a bad network, every summary is true of the strokes that it measured" (seed: u32) {
  outing = row_outing(seed)
  for piece in pieces() { _ = outing.check_summary(piece) }
}

test "on a bad network, summaries still call rowers early or late" {
  outing = row_outing(each(0..5))
  expect pieces().any(piece => outing.check_summary(piece) > 0)
}

// Works out a summary as a coach would, from one report for each stroke. The history isn't full.
fn summary_by_hand(crew: Crew, leader: OarNumber, piece: Piece) -> Summary {
  var reports = List<Report>(), skipped = 0
  catches: List<Catch> = crew.oars.get(leader).map(oar => history.as_rowed(oar)) else []
  for index, caught in catches {
    if caught.time.at < piece.start { continue }
    if piece.stop is some(stop) and caught.time.at >= stop { continue }
    reported = report.make(crew, leader, catches.size - 1 - index) catch _ {
      skipped += 1
      continue
    }

    reports.push(reported)
  }

  rows = List.filled_by(reports.first()?.rows.size else 0, index => {
    verdicts = reports.map(reported => reported.rows[index].verdict)
    SummaryRow { oar: reports[0].rows[index].oar, tally: tally_by_hand(verdicts) }
  })

  Summary { strokes: reports.size, skipped, rows }
}

fn tally_by_hand(verdicts: [Verdict]) -> Tally {
  var counts = Counts { early: 0, late: 0, close: 0, unmeasured: 0 }
  var difference = 0, uncertainty = 0, reason = Refusal.no_catch
  for verdict in verdicts {
    match verdict {
      :early(_) => counts.early += 1
      :late(_) => counts.late += 1
      :refused(:too_close(_)) => counts.close += 1
      :refused(why) => {
        counts.unmeasured += 1
        reason = why
      }
    }

    if verdict is :early(gap) | :late(gap) | :refused(:too_close(gap)) {
      difference += gap.difference
      uncertainty += gap.uncertainty
    }
  }

  measured = verdicts.size - counts.unmeasured
  if measured < counts.unmeasured { return Tally { average: :too_few(reason), counts } }

  size = difference.abs() / measured
  margin = (uncertainty + measured - 1) / measured + min(difference.abs() - size * measured, 1)
  gap = Gap { difference: size * difference.sign(), uncertainty: margin }
  average: Average = if size <= margin {
    :too_close(gap)
  } else if difference > 0 {
    :late(gap)
  } else {
    :early(gap)
  }

  Tally { average, counts }
}

// Times fall within a microsecond of a quarter second, to meet the edges of strokes and pieces.
fn near_quarter(edit rng: Rng, quarters: Int) -> Int {
  max(rng.below(quarters) * 250_000 + rng.below(3) - 1, 0)
}

// A crew whose sensors fire at any time, jump, restart and answer probes very slowly.
fn faulty_crew(edit rng: Rng) -> Crew {
  var crew = Crew(0)
  for _ in 0..rng.below(80) {
    oar = 1 + rng.below(oars)
    boot = rng.below(2)
    if rng.below(4) > 0 {
      _ = crew.record_catch(oar, Reading { boot, micros: near_quarter(edit rng, 40) }, 1 << 40)
      continue
    }

    half_trip = [0, 1, 250_000, 2_000_000][rng.below(4)]
    jump = if rng.below(8) == 0 { 750_000 } else { 0 }
    crew.record_probe(oar, Probe { token: 1, sent_at: 0 })
    expect crew.record_echo(oar, 1, Reading { boot, micros: half_trip + jump }, 2 * half_trip)
  }

  crew
}

test "whatever the sensors do, a summary agrees with the reports on its strokes" (seed: u32) {
  var rng = random.new(seed)
  crew = faulty_crew(edit rng)
  for leader in 1..=oars {
    start = near_quarter(edit rng, 20)
    for stop in [none, some(start + near_quarter(edit rng, 20))] {
      piece = Piece { name: "a", start, stop }
      expect summary.make(crew, leader, piece) == summary_by_hand(crew, leader, piece)
    }
  }
}

test "whatever the sensors do, a call agrees with the report on its stroke" (seed: u32) {
  var rng = random.new(seed)
  crew = faulty_crew(edit rng)
  for leader in 1..=oars {
    for back in 0..20 {
      reported = report.make(crew, leader, back) catch reason {
        expect call.make(crew, leader, back) fails reason
        continue
      }

      found = call.make(crew, leader, back)
      expect found.time == reported.time

      is_alone = reported.rows.all(row => row.verdict is :refused(:no_catch | :unsynchronized))
      for pick in [found.first, found.last] { expect (pick == :no_other_catch) == is_alone }
      if found.first is :named(named) and named != leader {
        expect reported.rows.any(row => row.oar == named and row.verdict is :early(_))
      }

      if found.last is :named(named) and named != leader {
        expect reported.rows.any(row => row.oar == named and row.verdict is :late(_))
      }

      for row in reported.rows {
        if row.verdict is :early(_) | :refused(:too_close(_) | :clock_fault) {
          expect found.first != :named(leader)
        }

        if row.verdict is :late(_) | :refused(:too_close(_) | :clock_fault) {
          expect found.last != :named(leader)
        }
      }
    }
  }
}

test "whatever the sensors do, a call's text lists just whom the report's has missing" (seed: u32) {
  var rng = random.new(seed)
  crew = faulty_crew(edit rng)
  reasons = ["no catch in this stroke", "sensor isn't synchronized"]
  for leader in 1..=oars {
    for back in 0..20 {
      report = protocol.answer_report(crew, leader, back, 0)
      missing = List.filled_by(oars, index => "oar {index + 1}").filter(oar => {
        reasons.any(reason => report.contains("\n{oar} refused: {reason}\n"))
      })

      text = protocol.answer_call(crew, leader, back, 0)
      if missing.is_empty() {
        expect not text.contains("left out")
      } else {
        expect text.ends_with("\nleft out: {missing.join(", ")}\n")
      }
    }
  }
}
