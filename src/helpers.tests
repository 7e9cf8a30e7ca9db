// What the tests in this folder share of the package's own steps.

import ./cutout { Cutout, Piece, cut_out }
import ./faces { Face, trace }
import ./geometry { Point, edges }
import ./takers { takers_of }

pub fn faces_in(outlines: [List<Point>]) -> List<Face> {
  trace(outlines.flat_map(edges), 1e-4).faces
}

// Cuts a frame along some loops, which mustn't cross or touch each other.
pub fn cut_along(loops: [List<Point>], rings: [List<Point>]) -> Cutout {
  traced = trace(loops.flat_map(edges), 1e-4)
  cut_out(traced.layout, traced.faces, rings, 1e-4)
}

// Returns the area of each piece and of the one that it goes to, smallest first.
pub fn moves(cut: Cutout, is_scrap: fn(Piece) -> Bool) -> List<(F64, F64)> {
  areas = cut.pieces.map(piece => piece.face.area().round_to(9))
  takers = takers_of(cut.pieces.map(piece => is_scrap(piece)), cut.layout)
  List.filled_by(areas.size, at => (areas[at], areas[takers[at]])).sorted_by(it => it)
}
