import ./geometry { Point, Segment }
import ./helpers { cut_along, moves }
import /tests/helpers/outlines { outline_of, rectangle }

test "all the stretches that a scrap shares with a neighbor add up" {
  // The scrap has a side of 2 on its left, and two sides of 1.25 on its right.
  arrow = outline_of([(4.0, -1.0), (4.5, -1.0), (4.5, 0.0), (5.25, 1.0), (4.5, 2.0), (4.0, 3.0)])
  cut = cut_along([arrow], [rectangle(0.0, 0.0, 7.0, 2.0)])
  expect moves(cut, piece => piece.face.area() < 2.0) == [(1.75, 4.25), (4.25, 4.25), (8.0, 8.0)]
}

test "a scrap never goes to another scrap, but follows it to the piece that takes it" {
  bands = [rectangle(1.0, -1.0, 3.0, 3.0)]
  cut = cut_along(bands, [rectangle(0.0, 0.0, 9.0, 1.0)])
  expect moves(cut, piece => piece.face.area() < 3.0) == [(1.0, 6.0), (2.0, 6.0), (6.0, 6.0)]
}

// Returns where each piece goes, given the length that each two share. The first two aren't scraps.
fn takers_by(count: Size, shared: [(Size, Size, F64)]) -> List<Size> {
  segments = shared.map(it => Segment { start: Point.zero(), end: Point { x: it.2, y: 0.0 } })
  on_left = shared.flat_map(((left, right, _)) => [some(left), some(right)])
  takers_of(List.filled_by(count, at => at >= 2), Layout(segments, on_left, count))
}

test "a scrap doesn't wait for a better neighbor, or count one that comes in the same round" {
  expect takers_by(4, [(0, 2, 1.0), (1, 3, 1.0), (2, 3, 9.0)]) == [0, 1, 0, 1]
  expect takers_by(6, [(0, 2, 1.0), (1, 3, 1.0), (2, 4, 1.0), (3, 5, 1.0), (4, 5, 9.0)])
    == [0, 1, 0, 1, 0, 1]
}

test "what a waiting scrap shares with the scraps of one piece adds up" {
  first_round: List<(Size, Size, F64)> = [(0, 2, 1.0), (1, 3, 1.0), (1, 4, 1.0)]
  expect takers_by(6, first_round + [(5, 2, 3.0), (5, 3, 2.0), (5, 4, 2.0)]) == [0, 1, 0, 1, 1, 1]
}
