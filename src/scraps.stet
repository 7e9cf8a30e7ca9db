// Joins each piece that's too small to cut to a piece beside it.

import ./circuits { opposite }
import ./cutout { Piece }
import ./faces { Face, are_below }
import ./geometry { Segment }

// The links and `on_left` are as in a Cutout. A scrap that no neighbor can take stays as it is, or
// the frame would be bare there.
pub fn join(
  take pieces: List<Piece>,
  links: [Segment],
  on_left: [Size?],
  least_area: F64,
  tolerance: F64,
) -> List<Piece> {
  proved require on_left.size == 2 * links.size and are_below(on_left, pieces.size)

  if least_area == 0.0 { return pieces }

  takers = takers_of(pieces.map(piece => is_scrap(piece, least_area)), links, on_left)
  joined = sides_of(takers, links, on_left).map(sides => face_within(sides, tolerance))

  var kept = List<Piece>()
  for at, piece in take pieces {
    if joined[takers[at]] is not some(face) {
      kept.push(piece)
    } else if takers[at] == at {
      kept.push(Piece { face, source: piece.source, is_whole: false })
    }
  }

  kept
}

// A whole piece is part of the design, however small it is.
fn is_scrap(piece: Piece, least_area: F64) -> Bool {
  not piece.is_whole and piece.face.area() < least_area
}

// Returns the position of the piece that each piece goes to. That's its own, unless it's a scrap
// with a neighbor that isn't one.
fn takers_of(are_scraps: [Bool], links: [Segment], on_left: [Size?]) -> List<Size> {
  proved require on_left.size == 2 * links.size and are_below(on_left, are_scraps.size)

  // Each piece has the length that it shares with each neighbor that could take it.
  var shared = List.filled(are_scraps.size, Map<Size, F64>())
  for walk, side in on_left {
    piece = side else continue
    neighbor = on_left[opposite(walk)] else continue
    if are_scraps[piece] and not are_scraps[neighbor] {
      shared[piece].get_or_insert(neighbor, 0.0) += links[walk / 2].length()
    }
  }

  List.filled_by(shared.size, at => shared[at].entry_list().max_by(it => it.value)?.key else at)
}

// For each piece that takes a scrap, returns the links around it and its scraps, turned so that
// those are on the left. The faces' own sides wouldn't meet, since they've lost their flat corners.
fn sides_of(takers: [Size], links: [Segment], on_left: [Size?]) -> List<List<Segment>> {
  proved require on_left.size == 2 * links.size and are_below(on_left, takers.size)
  proved require takers.all(taker => taker < takers.size)

  var takes_scrap = List.filled(takers.size, false)
  for at, taker in takers {
    if taker != at { takes_scrap[taker] = true }
  }

  var sides = List.filled(takers.size, List<Segment>())
  for walk, side in on_left {
    taker = takers[side else continue]
    is_seam = on_left[opposite(walk)] is some(neighbor) and takers[neighbor] == taker
    if takes_scrap[taker] and not is_seam {
      link = links[walk / 2]
      sides[taker].push(
        if walk % 2 == 0 { link } else { Segment { start: link.end, end: link.start } }
      )
    }
  }

  sides
}

// Returns the face on the left of the sides. It's none if there are no sides, or if they're around
// such a sliver that rounding leaves it no area.
fn face_within(sides: [Segment], tolerance: F64) -> Face? {
  if sides.is_empty() { return none }

  traced = faces.trace(sides, tolerance)
  traced.faces[try traced.on_left[0]]
}
