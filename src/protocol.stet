// The frames on the wire. Each is one datagram of text, and README.md lists them.
import ./clock { Reading, SensorTime }
import ./crew { OarNumber }
import ./oar { Receipt, Token }

pub const max_request_size = 256

pub type Request =
  | hello(oar: OarNumber)
  | echo(oar: OarNumber, reading: Reading, token: Token)
  | caught(oar: OarNumber, reading: Reading)

// Returns none for anything that isn't a request.
pub fn parse(datagram: [u8]) -> Request? {
  match (try datagram.utf8()).words().list() {
    ["hello", oar] => :hello(try parse_oar(oar))
    ["echo", oar, boot, time, token] =>
      :echo(try parse_oar(oar), try parse_reading(boot, time), try token.parse_digits(10))
    ["catch", oar, boot, time] => :caught(try parse_oar(oar), try parse_reading(boot, time))
    else => none
  }
}

fn parse_oar(word: Str) -> OarNumber? { OarNumber.of(try word.parse_digits(10)) }

fn parse_reading(boot: Str, time: Str) -> Reading? {
  Reading { boot: try boot.parse_digits(10), micros: try SensorTime.of(try time.parse_digits(10)) }
}

pub fn probe(token: Token) -> Text { "probe {token}\n" }

pub fn receipt(reading: Reading, outcome: Receipt) -> Text {
  Reading { boot, micros } = reading
  match outcome {
    :counted => "ack {boot} {micros}\n"
    :unsynchronized => "retry {boot} {micros} unsynchronized\n"
    :in_future => "retry {boot} {micros} future\n"
  }
}
