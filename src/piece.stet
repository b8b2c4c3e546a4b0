// The pieces of rowing that the coach has marked.
import ./clock { ServerTime }

const max_pieces = 64
const name_characters = ascii_set("abcdefghijklmnopqrstuvwxyz0123456789-")

pub type Name = Text where 1 <= it.size <= 20 and it.bytes.all(byte => name_characters.has(byte))
pub type SecondsAgo = Int where 0 <= it <= 86_400

// A time on the server's clock, which is negative if it's from before that clock began.
pub type Mark = Int where -86_400_000_000 <= it <= 1 << 53

pub fn mark(now: ServerTime, ago: SecondsAgo) -> Mark { now - ago * 1_000_000 }

// A piece is running until it has a `stop`.
pub data Piece { name: Name, start: Mark, stop: Mark? = none }

pub fn Piece.holds(self, time: Int) -> Bool {
  time >= @start and if @stop is some(stop) { time < stop } else { true }
}

pub type Refusal = no_piece | already_stopped | stops_before_start | too_old

pub type Pieces { pub readonly kept: List<Piece> = [] }  // in the order that they were created
  claim @kept.size <= max_pieces
  claim every i in 0..@kept.size {
    every j in 0..i { @kept[i].name != @kept[j].name }
  }

  claim every piece in @kept {
    if piece.stop is some(stop) { piece.start <= stop }
  }

  // A mark never moves, for as long as its piece is kept.
  claim every method {
    every earlier in old @kept {
      every piece in @kept {
        if piece.name == earlier.name {
          piece.start == earlier.start and (earlier.stop is none or piece.stop == earlier.stop)
        }
      }
    }
  }

pub fn Pieces.new() -> Pieces { Pieces {} }

pub fn Pieces.get(self, name: Name) -> read Piece? {
  @kept.first_where(piece => piece.name == name)
}

// Returns the piece's start, which is `at` only if the piece is new.
pub fn Pieces.start(edit self, name: Name, at: Mark) -> Mark fails Refusal {
  // A new piece pushes out only the one that was created first, and only if there's no room.
  claim if (old self).get(name) is some(piece) {
    @kept == old @kept
      and if piece.stop is none {
        succeeds and result == piece.start
      } else {
        fails Refusal.already_stopped
      }
  } else {
    succeeds and result == at and @kept == (old @kept).last_items(63) + [Piece { name, start: at }]
  }

  if @get(name) is some(piece) {
    if piece.stop is not none { fail Refusal.already_stopped }
    return piece.start
  }

  if @kept.size == max_pieces { _ = @kept.remove(0) }
  @kept.push(Piece { name, start: at })
  at
}

// Stops the piece unless it has already stopped, and returns its length in microseconds.
pub fn Pieces.stop(edit self, name: Name, at: Mark) -> Int fails Refusal {
  claim match (old @kept).find_where(piece => piece.name == name) {
    some(index) => {
      piece = (old @kept)[index]
      if piece.stop is some(stop) {
        succeeds and result == stop - piece.start and @kept == old @kept
      } else if at < piece.start {
        fails Refusal.stops_before_start and @kept == old @kept
      } else {
        succeeds
          and result == at - piece.start
          and @kept == (old @kept).with_item_at(index, Piece { ..piece, stop: at })
      }
    }
    none => fails Refusal.no_piece and @kept == old @kept
  }

  edit piece = @kept.first_where(piece => piece.name == name) else fail Refusal.no_piece
  stop = piece.stop else at
  if stop < piece.start { fail Refusal.stops_before_start }
  piece.stop = stop
  stop - piece.start
}
