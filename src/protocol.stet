// The frames on the wire. Each is one datagram of text, and README.md lists them.
import ./oar { Token }

pub const max_request_size = 256
pub const max_oars = 16  // as many as an eight would have if everyone sculled

pub type OarNumber = Int where 1 <= it <= max_oars

pub type Request = hello(oar: OarNumber)

// Returns none for anything that isn't a request.
pub fn parse(datagram: [u8]) -> Request? {
  match (try datagram.utf8()).words().list() {
    ["hello", oar] => :hello(try OarNumber.of(try oar.parse_digits(10)))
    else => none
  }
}

pub fn probe(token: Token) -> Text { "probe {token}\n" }
