// The pieces of rowing that the coach has marked.
import ./clock { ServerTime }

const max_pieces = 64
const name_characters = ascii_set("abcdefghijklmnopqrstuvwxyz0123456789-")

pub type Name = Text where 1 <= it.size <= 20 and it.bytes.all(byte => name_characters.has(byte))
pub type SecondsAgo = Int where 0 <= it <= 86_400

// A time on the server's clock, which is negative if it's from before that clock began.
pub type Mark = Int where -86_400_000_000 <= it <= 1 << 53

pub fn mark(now: ServerTime, ago: SecondsAgo) -> Mark { now - ago * 1_000_000 }

// A piece is running until it has a `stop`.
pub data Piece { name: Name, start: Mark, stop: Mark? = none }

pub fn Piece.holds(self, time: Int) -> Bool {
  time >= @start and if @stop is some(stop) { time < stop } else { true }
}

pub type Refusal = no_piece | already_stopped | stops_before_start | too_old

pub type Pieces { pub readonly kept: List<Piece> = [] }  // in the order that they were created

pub fn Pieces.new() -> Pieces { Pieces {} }

pub fn Pieces.get(self, name: Name) -> read Piece? {
  @kept.first_where(piece => piece.name == name)
}

// Returns the piece's start, which is `at` only if the piece is new.
pub fn Pieces.start(edit self, name: Name, at: Mark) -> Mark fails Refusal {
  if @get(name) is some(piece) {
    if piece.stop is not none { fail Refusal.already_stopped }
    return piece.start
  }

  if @kept.size == max_pieces { _ = @kept.remove(0) }
  @kept.push(Piece { name, start: at })
  at
}

// Stops the piece unless it has already stopped, and returns its length in microseconds.
pub fn Pieces.stop(edit self, name: Name, at: Mark) -> Int fails Refusal {
  edit piece = @kept.first_where(piece => piece.name == name) else fail Refusal.no_piece
  stop = piece.stop else at
  if stop < piece.start { fail Refusal.stops_before_start }
  piece.stop = stop
  stop - piece.start
}
