import ./boat { Boat }
import ./clock { Estimate }
import ./samples { crew_after }
import ./stroke { Gap }

expect parse("hello 1") == :hello(1)
expect parse("hello 16\r\n") == :hello(16)
expect parse("echo 2 7 1500 99") == :echo(2, Reading { boot: 7, micros: 1500 }, 99)
expect parse("catch 2 7 1500") == :caught(2, Reading { boot: 7, micros: 1500 })
expect parse("report 8") == :report(8, 0)
expect parse("report 8 12\n") == :report(8, 12)
expect parse(each("report", "report 17", "report 8 -1", "report 8 1 1")) == :malformed(:report)
expect parse("call 8") == :call(8, 0)
expect parse("call 16 12\r\n") == :call(16, 12)
expect parse(each("call 0", "call eight", "call 8 1.5", "call 8 {1 << 57}")) == :malformed(:call)
expect parse(each("start a", "start a 0\n")) == :start("a", 0)
expect parse("start 0123456789-abcdefxyz 86400") == :start("0123456789-abcdefxyz", 86_400)
expect parse("stop 30") == :stop("30", 0)
expect parse("stop a 86400\r\n") == :stop("a", 86_400)
expect parse("summary 16 a-1\n") == :summary(16, "a-1")

expect parse("summary {each("", "8", "a 8", "0 a", "17 a", "8 Big", "8 a 1")}")
  == :malformed(:summary)

test "a malformed mark gets its own usage line" {
  command = each(Command.start, Command.stop)
  rest = each("", "Big", "a_b", "é", "a".repeat(21), "c 86401", "c -1", "c +1", "c 1.5", "c 1 1")
  expect parse("{command.name} {rest}") == :malformed(command)
}

test "a piece can start before the server's clock did, and its marks never move" {
  var pieces = Pieces()
  expect start(edit pieces, "b", 30, 0) == "piece b started 30.000 s ago\n"

  now = 5_000_000
  expect start(edit pieces, "b", 0, now) == "piece b started 35.000 s ago\n"
  expect stop(edit pieces, "b", 40, now) == "refused: piece b would stop before it starts\n"
  expect stop(edit pieces, "b", 5, now) == "piece b stopped, 30.000 s long\n"

  later = 60_000_000
  for ago in [0, 900] {
    expect stop(edit pieces, "b", ago, later) == "piece b stopped, 30.000 s long\n"
  }

  expect start(edit pieces, "b", 0, later) == "refused: piece b has already stopped\n"
}

test "a malformed frame isn't a request" {
  expect parse(each("", "hello", "hello 0", "hello 17", "hello -1", "hello 1 2")) is none
  expect parse(each("echo 1 7 1500", "echo 1 7 1.5 99", "echo 1 7 {(1 << 53) + 1} 99")) is none
  expect parse([0xff]) is none
}

test "a report words each verdict" {
  verdicts: List<Verdict> = [
    :early(Gap { difference: -42_005, uncertainty: 3100 }),
    :late(Gap { difference: 900, uncertainty: 80 }),
    :refused(:too_close(Gap { difference: -1200, uncertainty: 3100 })),
    :refused(:unsure_of_stroke(600_000)),
    :refused(:several_catches),
    :refused(:no_catch),
  ]
  rows = List.filled_by(verdicts.size, index => Row { oar: index + 1, verdict: verdicts[index] })
  found = Report { time: Estimate { at: 5_000_000, uncertainty: 40 }, rows }
  expect report_text(16, 2, found, 9_250_000).lines() == [
    "stroke of oar 16, 2 back, 4.250 s ago",
    "oar 1 early by 42.005 ms, uncertainty 3.100 ms",
    "oar 2 late by 0.900 ms, uncertainty 0.080 ms",
    "oar 3 refused: difference 1.200 ms is within uncertainty 3.100 ms",
    "oar 4 refused: can't tell which stroke, with uncertainty 600.000 ms",
    "oar 5 refused: several catches in this stroke",
    "oar 6 refused: no catch in this stroke",
  ]
}

test "a heading's age can be below zero, and quicker probes don't correct it" {
  var boat = Boat(drift: 0)
  boat.probe(8, 0, back: 398)
  for at in [1000, 2000] { boat.probe(8, at) }
  boat.row(8, 500)
  expect boat.ask(600, "report 8") == ["stroke of oar 8, 0 back, -0.098 s ago"]
  expect boat.ask(2500, "report 8") == ["stroke of oar 8, 0 back, 1.802 s ago"]
}

test "any sensor's frame reads back as it was written" (
  oar: OarNumber,
  reading: Reading,
  token: Token,
) {
  Reading { boot, micros } = reading
  expect parse("hello {oar}") == :hello(oar)
  expect parse("echo {oar} {boot} {micros} {token}") == :echo(oar, reading, token)
  expect parse("catch {oar} {boot} {micros}") == :caught(oar, reading)
}

test "the largest numbers are read exactly, and larger ones don't wrap into another boot" {
  expect parse("echo 16 9223372036854775807 9007199254740992 9223372036854775807")
    == :echo(16, Reading { boot: Int.max_value(), micros: 1 << 53 }, Int.max_value())

  too_large = each("9223372036854775808", "18446744073709551617")
  expect parse(each("catch 1 {too_large} 0", "catch 1 1 {too_large}", "echo 1 1 0 {too_large}"))
    is none
}

test "no reply is itself a request, so two servers can't keep each other talking" {
  reading = Reading { boot: 1, micros: 1 }
  found = Report { time: Estimate { at: 0, uncertainty: 0 }, rows: [] }
  expect parse(each(probe(1), usage(each(Command.all)), report_text(1, 0, found, 0))) is none
  expect parse(receipt(reading, each(Receipt.all))) is none
  expect parse(no_report(1, 0, each(NoReport.all))) is none
  expect parse(answer_call(crew_after(1, 5_000_000), 8, 0, 5_000_000)) is none

  var pieces = Pieces()
  expect parse(start(edit pieces, "a", 0, 0)) is none
  expect parse(stop(edit pieces, "a", 0, 0)) is none
  expect parse(answer_summary(Crew(0), pieces, 1, "a")) is none
  expect parse(refuse_piece("a", each(piece.Refusal.all))) is none
}
