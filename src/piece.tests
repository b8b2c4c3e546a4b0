test "a mark never moves, and a refusal changes nothing" {
  var pieces = Pieces()
  expect pieces.stop("a", 50) fails :no_piece
  expect pieces.start("a", 100) == 100
  expect pieces.start("a", each(0, 100, 200)) == 100
  expect pieces.stop("a", 99) fails :stops_before_start
  expect pieces.kept == [Piece { name: "a", start: 100 }]

  expect pieces.stop("a", 130) == 30
  expect pieces.stop("a", each(0, 110, 200)) == 30
  expect pieces.start("a", 300) fails :already_stopped
  expect pieces.kept == [Piece { name: "a", start: 100, stop: 130 }]
}

test "pieces may overlap, or have no length" {
  var pieces = Pieces()
  for name in ["a", "b", "c"] { _ = pieces.start(name, 100) }
  expect pieces.stop("b", 100) == 0
  expect pieces.stop("a", 150) == 50
  expect pieces.kept.map(piece => piece.stop) == [150, 100, none]
}

test "the piece that was created first is forgotten, whenever it started or was last used" {
  var pieces = Pieces()
  for number in 1..=64 { _ = pieces.start("p{number}", -number) }
  _ = pieces.stop(each("p1", "p2"), 0)
  for number in 65..=66 { _ = pieces.start("p{number}", 0) }
  expect pieces.kept.map(piece => piece.name) == List.filled_by(64, index => "p{index + 3}")

  // Its name is then free.
  expect pieces.start("p1", 7) == 7
}
