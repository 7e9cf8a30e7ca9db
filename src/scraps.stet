// Joins each piece that's too small to cut to a piece beside it.

import ./circuits { opposite }
import ./cutout { Piece }
import ./faces { are_below }
import ./geometry { Segment }

// A whole piece is part of the design, however small it is.
fn is_scrap(piece: Piece, least_area: F64) -> Bool {
  not piece.is_whole and piece.face.area() < least_area
}

// Returns the position of the piece that each piece goes to. That's its own, unless it's a scrap
// with a neighbor that isn't one.
fn takers_of(are_scraps: [Bool], links: [Segment], on_left: [Size?]) -> List<Size> {
  proved require on_left.size == 2 * links.size and are_below(on_left, are_scraps.size)

  // Each piece has the length that it shares with each neighbor that could take it.
  var shared = List.filled(are_scraps.size, Map<Size, F64>())
  for walk, side in on_left {
    piece = side else continue
    neighbor = on_left[opposite(walk)] else continue
    if are_scraps[piece] and not are_scraps[neighbor] {
      shared[piece].get_or_insert(neighbor, 0.0) += links[walk / 2].length()
    }
  }

  List.filled_by(shared.size, at => shared[at].entry_list().max_by(it => it.value)?.key else at)
}
