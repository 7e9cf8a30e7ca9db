import ./cutout { Cutout }
import ./faces { Face }
import ./geometry { Point, edges }
import /tests/helpers/outlines { outline_of, rectangle }

// Cuts a frame along some loops, which mustn't cross or touch each other.
fn cut_along(loops: [List<Point>], rings: [List<Point>]) -> Cutout {
  traced = faces.trace(loops.flat_map(edges), 1e-4)
  cutout.cut_out(traced.layout, traced.faces, rings, 1e-4)
}

// Returns the area of each piece and of the one that it goes to, smallest first.
fn moves(cut: Cutout, least_area: F64) -> List<(F64, F64)> {
  areas = cut.pieces.map(piece => piece.face.area().round_to(9))
  takers = takers_of(cut.pieces.map(piece => is_scrap(piece, least_area)), cut.layout)
  List.filled_by(areas.size, at => (areas[at], areas[takers[at]])).sorted_by(it => it)
}

test "a scrap is under the least area, and isn't whole" {
  piece = Piece {
    face: Face { outline: rectangle(0.0, 0.0, 2.0, 1.0) },
    source: 0,
    is_whole: false,
  }

  expect is_scrap(piece, 2.001) and not is_scrap(piece, 2.0)
  expect not is_scrap(Piece { ..piece, is_whole: true }, 100.0)
}

test "a scrap's holes aren't part of its area" {
  cut = cut_along([rectangle(1.0, 1.0, 9.0, 9.0)], [rectangle(0.0, 0.0, 10.0, 10.0)])
  expect moves(cut, 37.0) == [(36.0, 64.0), (64.0, 64.0)]
}

test "all the stretches that a scrap shares with a neighbor add up" {
  // The scrap has a side of 2 on its left, and two sides of 1.25 on its right.
  arrow = outline_of([(4.0, -1.0), (4.5, -1.0), (4.5, 0.0), (5.25, 1.0), (4.5, 2.0), (4.0, 3.0)])
  cut = cut_along([arrow], [rectangle(0.0, 0.0, 7.0, 2.0)])
  expect moves(cut, 2.0) == [(1.75, 4.25), (4.25, 4.25), (8.0, 8.0)]
}

test "a scrap never goes to another scrap, but follows it to the piece that takes it" {
  bands = [rectangle(1.0, -1.0, 3.0, 3.0)]
  cut = cut_along(bands, [rectangle(0.0, 0.0, 9.0, 1.0)])
  expect moves(cut, 3.0) == [(1.0, 6.0), (2.0, 6.0), (6.0, 6.0)]
}

// Returns where each piece goes, given the length that each two share. The first two aren't scraps.
fn takers_by(count: Size, shared: [(Size, Size, F64)]) -> List<Size> {
  segments = shared.map(it => Segment { start: Point.zero(), end: Point { x: it.2, y: 0.0 } })
  on_left = shared.flat_map(((left, right, _)) => [some(left), some(right)])
  takers_of(List.filled_by(count, at => at >= 2), Layout(segments, on_left, count))
}

test "a scrap doesn't wait for a better neighbor, or count one that comes in the same round" {
  expect takers_by(4, [(0, 2, 1.0), (1, 3, 1.0), (2, 3, 9.0)]) == [0, 1, 0, 1]
  expect takers_by(6, [(0, 2, 1.0), (1, 3, 1.0), (2, 4, 1.0), (3, 5, 1.0), (4, 5, 9.0)])
    == [0, 1, 0, 1, 0, 1]
}

test "what a waiting scrap shares with the scraps of one piece adds up" {
  first_round: List<(Size, Size, F64)> = [(0, 2, 1.0), (1, 3, 1.0), (1, 4, 1.0)]
  expect takers_by(6, first_round + [(5, 2, 3.0), (5, 3, 2.0), (5, 4, 2.0)]) == [0, 1, 0, 1, 1, 1]
}

test "a slot that has closed up along a line leaves no slit in the joined piece" {
  island = outline_of([(1.0, 1.0), (4.0, 1.0), (6.0, 1.0), (9.0, 1.0), (9.0, 3.0), (1.0, 3.0)])
  slot = rectangle(2.0, 0.99993, 8.0, 1.00007)
  cut = cut_along([island], [rectangle(0.5, 0.5, 9.5, 3.5), slot])
  [piece] = join(cut.pieces, cut.layout, 12.0, 1e-4) else panic("there should be one")
  expect piece.face.area() == 27.0 and piece.face.outline.size == 4 and piece.face.holes.is_empty()
}

test "an opening that a joined piece's outline touches is part of that outline, and not a hole" {
  // Both the frame's edge and the opening give way to the peak's tip, and so they touch there.
  peak = outline_of([(5.0, 0.0), (7.0, 4.0), (3.0, 4.0)])
  opening = outline_of([(5.0, 0.00009), (5.5, 2.0), (4.5, 2.0)])
  cut = cut_along([peak], [rectangle(0.0, -0.00009, 10.0, 10.0), opening])
  [piece] = join(cut.pieces, cut.layout, 8.0, 1e-4) else panic("there should be one")
  expect piece.face.area().is_near(99.0, 1e-3) and piece.face.holes.is_empty()
  expect piece.face.outline.count(corner => corner == peak[0]) == 2
}
