// The frames on the wire. Each is one datagram of text, and README.md lists them.
import ./call { Call, Pick }
import ./clock { Estimate, Reading, SensorTime, ServerTime }
import ./crew { Crew, NoReport, OarNumber }
import ./oar { Receipt, Token }
import ./piece { Name, Piece, Pieces, SecondsAgo }
import ./report { Report, Row }
import ./stroke { Refusal, Verdict }
import ./summary { Summary, SummaryRow }
import ./tally { Average, Counts }

pub const max_request_size = 256

pub type Request =
  | hello(oar: OarNumber)
  | echo(oar: OarNumber, reading: Reading, token: Token)
  | caught(oar: OarNumber, reading: Reading)
  | report(lead: OarNumber, back: Size)
  | call(lead: OarNumber, back: Size)
  | start(name: Name, ago: SecondsAgo)
  | stop(name: Name, ago: SecondsAgo)
  | summary(lead: OarNumber, name: Name)
  | malformed(Command)

// What the coach can ask.
pub table Command | form: Str {
  report          | "report OAR [STROKES_BACK]"
  call            | "call OAR [STROKES_BACK]"
  start           | "start PIECE [SECONDS_AGO]"
  stop            | "stop PIECE [SECONDS_AGO]"
  summary         | "summary OAR PIECE"
}

// Returns none for anything that isn't a request.
pub fn parse(datagram: [u8]) -> Request? {
  match (try datagram.utf8()).words().list() {
    ["hello", oar] => :hello(try parse_oar(oar))
    ["echo", oar, boot, time, token] =>
      :echo(try parse_oar(oar), try parse_reading(boot, time), try token.parse_digits(10))
    ["catch", oar, boot, time] => :caught(try parse_oar(oar), try parse_reading(boot, time))
    ["report", lead] => parse_report(lead, "0") else :malformed(:report)
    ["report", lead, back] => parse_report(lead, back) else :malformed(:report)
    ["call", lead] => parse_call(lead, "0") else :malformed(:call)
    ["call", lead, back] => parse_call(lead, back) else :malformed(:call)
    ["start", name] => parse_start(name, "0") else :malformed(:start)
    ["start", name, ago] => parse_start(name, ago) else :malformed(:start)
    ["stop", name] => parse_stop(name, "0") else :malformed(:stop)
    ["stop", name, ago] => parse_stop(name, ago) else :malformed(:stop)
    ["summary", lead, name] => parse_summary(lead, name) else :malformed(:summary)
    [word, ..] => :malformed(try Command.from_name(word))
    [] => none
  }
}

fn parse_report(lead: Str, back: Str) -> Request? {
  :report(try parse_oar(lead), try parse_back(back))
}

fn parse_call(lead: Str, back: Str) -> Request? { :call(try parse_oar(lead), try parse_back(back)) }

fn parse_start(name: Str, ago: Str) -> Request? { :start(try Name.of(name), try parse_ago(ago)) }

fn parse_stop(name: Str, ago: Str) -> Request? { :stop(try Name.of(name), try parse_ago(ago)) }

fn parse_summary(lead: Str, name: Str) -> Request? {
  :summary(try parse_oar(lead), try Name.of(name))
}

fn parse_back(word: Str) -> Size? { Size.of(try word.parse_digits(10)) }

fn parse_ago(word: Str) -> SecondsAgo? { SecondsAgo.of(try word.parse_digits(10)) }

fn parse_oar(word: Str) -> OarNumber? { OarNumber.of(try word.parse_digits(10)) }

fn parse_reading(boot: Str, time: Str) -> Reading? {
  Reading { boot: try boot.parse_digits(10), micros: try SensorTime.of(try time.parse_digits(10)) }
}

pub fn probe(token: Token) -> Text { "probe {token}\n" }

pub fn receipt(reading: Reading, outcome: Receipt) -> Text {
  Reading { boot, micros } = reading
  match outcome {
    :counted => "ack {boot} {micros}\n"
    :unsynchronized => "retry {boot} {micros} unsynchronized\n"
    :in_future => "retry {boot} {micros} future\n"
  }
}

pub fn usage(command: Command) -> Text { "error: usage: {command.form}\n" }

// Carries out the coach's `start NAME AGO`, and returns the reply.
pub fn start(edit pieces: Pieces, name: Name, ago: SecondsAgo, now: ServerTime) -> Text {
  at = pieces.start(name, piece.mark(now, ago)) catch reason { return refuse_piece(name, reason) }
  "piece {name} started {seconds(now - at)} ago\n"
}

// Carries out the coach's `stop NAME AGO`, and returns the reply.
pub fn stop(edit pieces: Pieces, name: Name, ago: SecondsAgo, now: ServerTime) -> Text {
  length = pieces.stop(name, piece.mark(now, ago)) catch reason {
    return refuse_piece(name, reason)
  }

  "piece {name} stopped, {seconds(length)} long\n"
}

fn refuse_piece(name: Name, reason: piece.Refusal) -> Text {
  match reason {
    :no_piece => "refused: no piece {name}\n"
    :already_stopped => "refused: piece {name} has already stopped\n"
    :stops_before_start => "refused: piece {name} would stop before it starts\n"
    :too_old => "refused: piece {name} is too old\n"
  }
}

// The reply to the coach's `report LEAD BACK`.
pub fn answer_report(crew: Crew, lead: OarNumber, back: Size, now: ServerTime) -> Text {
  // What the coach reads is true of the real catch times, or else is one line of refusal.
  claim if report.make(crew, lead, back) returns found {
    report.is_borne_out(crew, found, lead, back) and shows_report(result, found.rows)
  } else {
    result.starts_with("refused: ") and result.bytes.count_of('\n') == 1
  }

  found = report.make(crew, lead, back) catch reason { return no_report(lead, back, reason) }
  report_text(lead, back, found, now)
}

// Whether the text is a heading, then a line for each row in turn, and nothing more.
spec fn shows_report(text: [u8], rows: [Row]) -> Bool {
  lines = text.parts('\n')
  lines.size == rows.size + 2
    and lines[0].starts_with("stroke of oar ")
    and (every i, row in rows { shows_verdict(lines[i + 1], row) })
    and lines[rows.size + 1] == ""
}

spec fn shows_verdict(line: [u8], row: Row) -> Bool {
  oar = "oar " + signed_decimal(row.oar)
  match row.verdict {
    :early(gap) => line == oar + " early by " + figures(-gap.difference, gap.uncertainty)
    :late(gap) => line == oar + " late by " + figures(gap.difference, gap.uncertainty)
    :refused(_) => line.starts_with(oar + " refused: ")
  }
}

spec fn figures(micros: Int, uncertainty: Int) -> [u8] {
  fixed_point_text(micros, 3) + " ms, uncertainty " + fixed_point_text(uncertainty, 3) + " ms"
}

fn report_text(lead: OarNumber, back: Size, found: Report, now: ServerTime) -> Text {
  claim shows_report(result, found.rows)
  claim result.parts('\n')[0] == heading(lead, back, found.time, now)

  var text = "{heading(lead, back, found.time, now)}\n"
  for at, row in found.rows {
    invariant shows_report(text, found.rows[..at])

    line = report_line(row)
    proof add_line(text, line)
    text.add("{line}\n")
  }

  text
}

fn heading(lead: OarNumber, back: Size, time: Estimate, now: ServerTime) -> Text {
  "stroke of oar {lead}, {back} back, {seconds(now - time.at)} ago"
}

proof fn add_line(text: [u8], line: [u8]) {
  require text.ends_with("\n"), not line.has('\n')
  claim (text + line + "\n").parts('\n')
    == text.parts('\n')[..text.parts('\n').size - 1] + [line, ""]
}

fn report_line(row: Row) -> Text {
  claim shows_verdict(result, row)
  claim not result.has('\n')

  "oar {row.oar} {describe_verdict(row.verdict)}"
}

fn no_report(lead: OarNumber, back: Size, reason: NoReport) -> Text {
  match reason {
    :no_such_stroke => "refused: oar {lead} has no stroke {back} back\n"
    :clock_fault => "refused: oar {lead}'s clock moved by more than the drift rate allows\n"
    :crowded => "refused: oar {lead} has two catches less than a second apart\n"
  }
}

// The reply to the coach's `call LEAD BACK`.
pub fn answer_call(crew: Crew, lead: OarNumber, back: Size, now: ServerTime) -> Text {
  // What the coach reads is true of the real catch times, or else is the report's refusal.
  claim if call.make(crew, lead, back) returns found {
    call.is_borne_out(crew, found, lead, back) and shows_call(result, found)
  } else {
    result == answer_report(crew, lead, back, now)
  }

  // It has the report's heading.
  claim result.parts('\n')[0] == answer_report(crew, lead, back, now).parts('\n')[0]

  found = call.make(crew, lead, back) catch reason { return no_report(lead, back, reason) }
  call_text(lead, back, found, now)
}

// Whether the text is a heading, then a line for each end of the stroke, then one for any oars that
// were left out, and nothing more.
spec fn shows_call(text: [u8], found: Call) -> Bool {
  lines = text.parts('\n')
  lines.size == (if found.left_out.is_empty() { 4 } else { 5 })
    and shows_pick(lines[1], "first in: ", found.first)
    and shows_pick(lines[2], "last in: ", found.last)
    and (found.left_out.is_empty() or lines[3] == "left out: " + oar_list(found.left_out))
    and lines[lines.size - 1] == ""
}

spec fn oar_list(oars: [OarNumber]) -> [u8] {
  claim not result.has('\n')

  last = oars.last() else return []
  earlier = if oars.size == 1 { "" } else { oar_list(oars[..oars.size - 1]) + ", " }
  earlier + "oar " + signed_decimal(last)
}

spec fn shows_pick(line: [u8], label: [u8], pick: Pick) -> Bool {
  if pick is :named(oar) {
    line == label + "oar " + signed_decimal(oar)
  } else {
    line.starts_with(label + "refused: ")
  }
}

fn call_text(lead: OarNumber, back: Size, found: Call, now: ServerTime) -> Text {
  claim shows_call(result, found)
  claim result.parts('\n')[0] == heading(lead, back, found.time, now)

  var text = "{heading(lead, back, found.time, now)}\n"
  first = "first in: {describe_pick(found.first)}"
  proof add_line(text, first)
  text.add("{first}\n")

  last = "last in: {describe_pick(found.last)}"
  proof add_line(text, last)
  text.add("{last}\n")
  if found.left_out.is_empty() { return text }

  left_out = "left out: {describe_oars(found.left_out)}"
  proof add_line(text, left_out)
  text.add("{left_out}\n")
  text
}

fn describe_oars(oars: [OarNumber]) -> Text {
  claim result == oar_list(oars)

  var text = ""
  for at, oar in oars {
    if at > 0 { text.add(", ") }
    text.add("oar {oar}")
  }

  text
}

fn describe_pick(pick: Pick) -> Text {
  claim shows_pick(result, "", pick)
  claim not result.has('\n')

  match pick {
    :named(oar) => "oar {oar}"
    :no_other_catch => "refused: no other catch in this stroke"
    :too_close => "refused: too close for the clocks to tell"
    :blocked_by(oar, :several_catches) => "refused: oar {oar} has several catches in this stroke"
    :blocked_by(oar, :unsure_of_stroke) =>
      "refused: can't tell which stroke oar {oar}'s catch is in"
    :blocked_by(oar, :clock_fault) =>
      "refused: oar {oar}'s clock moved by more than the drift rate allows"
  }
}

// The reply to the coach's `summary LEAD NAME`.
pub fn answer_summary(crew: Crew, pieces: Pieces, lead: OarNumber, name: Name) -> Text {
  // What the coach reads is true of the real catch times, or else is one line of refusal.
  claim if pieces.get(name) is some(marked) and summary.make(crew, lead, marked) is some(found) {
    summary.is_borne_out(crew, found, lead, marked) and shows_summary(result, found.rows)
  } else {
    result.starts_with("refused: ") and result.bytes.count_of('\n') == 1
  }

  marked = pieces.get(name) else return refuse_piece(name, :no_piece)
  found = summary.make(crew, lead, marked) else return refuse_piece(name, :too_old)
  summary_text(lead, marked, found)
}

// Whether the text is a heading, then a line for each row in turn, and nothing more.
spec fn shows_summary(text: [u8], rows: [SummaryRow]) -> Bool {
  lines = text.parts('\n')
  lines.size == rows.size + 2
    and lines[0].starts_with("piece ")
    and (every i, row in rows { shows_tally(lines[i + 1], row) })
    and lines[rows.size + 1] == ""
}

spec fn shows_tally(line: [u8], row: SummaryRow) -> Bool {
  oar = "oar " + signed_decimal(row.oar)
  counts = counts_text(row.tally.counts)
  match row.tally.average {
    :early(gap) => line == oar + " early by " + averages(-gap.difference, gap.uncertainty) + counts
    :late(gap) => line == oar + " late by " + averages(gap.difference, gap.uncertainty) + counts
    :too_close(_) | :too_few(_) => line.starts_with(oar + " refused: ") and line.ends_with(counts)
  }
}

spec fn averages(micros: Int, uncertainty: Int) -> [u8] {
  fixed_point_text(micros, 3)
    + " ms on average, uncertainty "
    + fixed_point_text(uncertainty, 3)
    + " ms"
}

spec fn counts_text(counts: Counts) -> [u8] {
  " ("
    + signed_decimal(counts.early)
    + " early, "
    + signed_decimal(counts.late)
    + " late, "
    + signed_decimal(counts.close)
    + " close, "
    + signed_decimal(counts.unmeasured)
    + " unmeasured)"
}

fn summary_text(lead: OarNumber, marked: Piece, found: Summary) -> Text {
  claim shows_summary(result, found.rows)

  state = if marked.stop is none { "running" } else { "stopped" }
  var text = "piece {marked.name} of oar {lead}, {state}, "
  text.add("strokes {found.strokes}, skipped {found.skipped}\n")
  for at, row in found.rows {
    invariant shows_summary(text, found.rows[..at])

    line = summary_line(row)
    proof add_line(text, line)
    text.add("{line}\n")
  }

  text
}

fn summary_line(row: SummaryRow) -> Text {
  claim shows_tally(result, row)
  claim not result.has('\n')

  Counts { early, late, close, unmeasured } = row.tally.counts
  counts = "{early} early, {late} late, {close} close, {unmeasured} unmeasured"
  "oar {row.oar} {describe_average(row.tally.average)} ({counts})"
}

type Seconds = Decimal(3)
type Milliseconds = Decimal(3)

fn seconds(micros: Int) -> Text { "{Seconds.units(micros / 1000)} s" }

fn ms(micros: Int) -> Text { "{Milliseconds.units(micros)} ms" }

fn describe_verdict(verdict: Verdict) -> Text {
  match verdict {
    :early(gap) => "early by {ms(-gap.difference)}, uncertainty {ms(gap.uncertainty)}"
    :late(gap) => "late by {ms(gap.difference)}, uncertainty {ms(gap.uncertainty)}"
    :refused(refusal) => "refused: {explain(refusal)}"
  }
}

fn describe_average(average: Average) -> Text {
  match average {
    :early(gap) => "early by {ms(-gap.difference)} on average, uncertainty {ms(gap.uncertainty)}"
    :late(gap) => "late by {ms(gap.difference)} on average, uncertainty {ms(gap.uncertainty)}"
    :too_close(gap) => "refused: average {explain(:too_close(gap))}"
    :too_few(reason) => "refused: too few strokes measured, last reason: {explain(reason)}"
  }
}

fn explain(refusal: Refusal) -> Text {
  match refusal {
    // The difference has no sign here, since even that would point at someone.
    :too_close(gap) =>
      "difference {ms(gap.difference.abs())} is within uncertainty {ms(gap.uncertainty)}"
    :unsure_of_stroke(uncertainty) => "can't tell which stroke, with uncertainty {ms(uncertainty)}"
    :several_catches => "several catches in this stroke"
    :clock_fault => "clock moved by more than the drift rate allows"
    :no_catch => "no catch in this stroke"
    :unsynchronized => "sensor isn't synchronized"
  }
}
