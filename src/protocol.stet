// The frames on the wire. Each is one datagram of text, and README.md lists them.
import ./clock { Reading, SensorTime }
import ./oar { Token }

pub const max_request_size = 256
pub const max_oars = 16  // as many as an eight would have if everyone sculled

pub type OarNumber = Int where 1 <= it <= max_oars

pub type Request = hello(oar: OarNumber) | echo(oar: OarNumber, reading: Reading, token: Token)

// Returns none for anything that isn't a request.
pub fn parse(datagram: [u8]) -> Request? {
  match (try datagram.utf8()).words().list() {
    ["hello", oar] => :hello(try parse_oar(oar))
    ["echo", oar, boot, time, token] =>
      :echo(try parse_oar(oar), try parse_reading(boot, time), try token.parse_digits(10))
    else => none
  }
}

fn parse_oar(word: Str) -> OarNumber? { OarNumber.of(try word.parse_digits(10)) }

fn parse_reading(boot: Str, time: Str) -> Reading? {
  Reading { boot: try boot.parse_digits(10), micros: try SensorTime.of(try time.parse_digits(10)) }
}

pub fn probe(token: Token) -> Text { "probe {token}\n" }
