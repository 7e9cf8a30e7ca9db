import /tests/helpers/outlines { outline_of, rectangle }
import ./helpers { cut_along, moves }

test "a scrap is under the least area, and isn't whole" {
  piece = Piece {
    face: Face { outline: rectangle(0.0, 0.0, 2.0, 1.0) },
    source: 0,
    is_whole: false,
  }

  expect is_scrap(piece, 2.001) and not is_scrap(piece, 2.0)
  expect not is_scrap(Piece { ..piece, is_whole: true }, 100.0)
}

test "a scrap's holes aren't part of its area" {
  cut = cut_along([rectangle(1.0, 1.0, 9.0, 9.0)], [rectangle(0.0, 0.0, 10.0, 10.0)])
  expect moves(cut, piece => is_scrap(piece, 37.0)) == [(36.0, 64.0), (64.0, 64.0)]
}

test "a slot that has closed up along a line leaves no slit in the joined piece" {
  island = outline_of([(1.0, 1.0), (4.0, 1.0), (6.0, 1.0), (9.0, 1.0), (9.0, 3.0), (1.0, 3.0)])
  slot = rectangle(2.0, 0.99993, 8.0, 1.00007)
  cut = cut_along([island], [rectangle(0.5, 0.5, 9.5, 3.5), slot])
  [piece] = join(cut.pieces, cut.layout, 12.0, 1e-4) else panic("there should be one")
  expect piece.face.area() == 27.0 and piece.face.outline.size == 4 and piece.face.holes.is_empty()
}

test "an opening that a joined piece's outline touches is part of that outline, and not a hole" {
  // Both the frame's edge and the opening give way to the peak's tip, and so they touch there.
  peak = outline_of([(5.0, 0.0), (7.0, 4.0), (3.0, 4.0)])
  opening = outline_of([(5.0, 0.00009), (5.5, 2.0), (4.5, 2.0)])
  cut = cut_along([peak], [rectangle(0.0, -0.00009, 10.0, 10.0), opening])
  [piece] = join(cut.pieces, cut.layout, 8.0, 1e-4) else panic("there should be one")
  expect piece.face.area().is_near(99.0, 1e-3) and piece.face.holes.is_empty()
  expect piece.face.outline.count(corner => corner == peak[0]) == 2
}
