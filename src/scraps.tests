import ./cutout { Cutout }
import ./faces { Face }
import ./geometry { Point, edges }
import ./helpers { outline_of, rectangle }

// Cuts a frame along some loops, which mustn't cross or touch each other.
fn cut_along(loops: [List<Point>], rings: [List<Point>]) -> Cutout {
  segments = loops.flat_map(edges)
  traced = faces.trace(segments, 1e-4)
  cutout.cut_out(segments, traced.faces, traced.on_left, rings, 1e-4)
}

// Returns the area of each piece and of the one that it goes to, smallest first.
fn moves(cut: Cutout, least_area: F64) -> List<(F64, F64)> {
  areas = cut.pieces.map(piece => piece.face.area().round_to(9))
  takers = takers_of(cut.pieces.map(piece => is_scrap(piece, least_area)), cut.links, cut.on_left)
  List.filled_by(areas.size, at => (areas[at], areas[takers[at]])).sorted_by(it => it)
}

test "a scrap is under the least area, and isn't whole" {
  piece = Piece {
    face: Face { outline: rectangle(0.0, 0.0, 2.0, 1.0) },
    source: 0,
    is_whole: false,
  }

  expect is_scrap(piece, 2.001) and not is_scrap(piece, 2.0)
  expect not is_scrap(Piece { ..piece, is_whole: true }, 100.0)
}

test "a scrap's holes aren't part of its area" {
  cut = cut_along([rectangle(1.0, 1.0, 9.0, 9.0)], [rectangle(0.0, 0.0, 10.0, 10.0)])
  expect moves(cut, 37.0) == [(36.0, 64.0), (64.0, 64.0)]
}

test "all the stretches that a scrap shares with a neighbor add up" {
  // The scrap has a side of 2 on its left, and two sides of 1.25 on its right.
  arrow = outline_of([(4.0, -1.0), (4.5, -1.0), (4.5, 0.0), (5.25, 1.0), (4.5, 2.0), (4.0, 3.0)])
  cut = cut_along([arrow], [rectangle(0.0, 0.0, 7.0, 2.0)])
  expect moves(cut, 2.0) == [(1.75, 4.25), (4.25, 4.25), (8.0, 8.0)]
}

test "a scrap never goes to another scrap, nor through it" {
  bands = [rectangle(1.0, -1.0, 3.0, 3.0)]
  cut = cut_along(bands, [rectangle(0.0, 0.0, 9.0, 1.0)])
  expect moves(cut, 3.0) == [(1.0, 1.0), (2.0, 6.0), (6.0, 6.0)]
}
