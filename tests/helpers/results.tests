// Ways to sum up what the package returns, and checks that hold for all of it.

import stars { Fitted, Group, Piece, Point }
import ./outlines { listed_from }
import ./plain { covers }

pub fn rounded_area(piece: Piece) -> F64 { piece.face.area().round_to(4) }

pub fn total_area(pieces: [Piece]) -> F64 { pieces.sum(piece => piece.face.area()) }

pub fn pieces_at(pieces: [Piece], point: Point) -> List<Piece> {
  pieces.filter(piece => covers(piece.face, point))
}

// Returns each piece's area, whether it has a source and whether it's whole, smallest first.
pub fn summary(fitted: Fitted) -> List<(F64, Bool, Bool)> {
  fitted.pieces
    .map(piece => (rounded_area(piece), piece.source is not none, piece.is_whole))
    .sorted_by(it => it)
}

// Says whether the piece has just these corners, in this order from any one of them.
pub fn has_outline(piece: Piece, corners: [Point]) -> Bool {
  outline = piece.face.outline.map(corner => corner.map(x => x.round_to(4)))
  first = outline.find(corners[0]) else return false
  listed_from(outline, first) == corners
}

// Returns each group's area, corners and count, smallest first.
pub fn cutting_list(groups: [Group]) -> List<(F64, Int, Int)> {
  groups
    .map(group => (group.shape.area().round_to(4), group.shape.outline.size, group.count()))
    .sorted_by(it => it)
}

// The same without the areas, fewest corners first.
pub fn corners_and_counts(groups: [Group]) -> List<(Int, Int)> {
  cutting_list(groups).map(((_, corners, count)) => (corners, count)).sorted()
}

pub fn counts_of(groups: [Group]) -> List<Int> { groups.map(group => group.count()).sorted() }

pub fn expect_each_grouped_once(groups: [Group], face_count: Size) {
  expect groups.flat_map(group => group.faces).sorted()
    == List<Size>.filled_by(face_count, at => at)
}
