// Joins each piece that's too small to cut to a piece beside it.

import ./cutout { Piece }
import ./faces { Face }
import ./geometry { Segment }
import ./layout { Layout, along }
import ./takers { takers_of }

// The pieces are the layout's regions. A scrap that no neighbor can ever take stays as it is, or
// the frame would be bare there.
pub fn join(
  take pieces: List<Piece>,
  layout: Layout,
  least_area: F64,
  tolerance: F64,
) -> List<Piece> {
  proved require layout.region_count == pieces.size

  spec before = old pieces
  spec goes_to = takers_of(before.map(piece => is_scrap(piece, least_area)), layout)
  claim if least_area == 0.0 { identical(result, before) }
  claim are_joined(result, before, least_area)

  // A piece that goes nowhere, and takes nothing, is just as it was.
  claim every at, piece in before {
    if is_alone(at, goes_to) {
      any it in result { identical(it, piece) }
    }
  }

  if least_area == 0.0 { return pieces }

  takers = takers_of(pieces.map(piece => is_scrap(piece, least_area)), layout)
  joined = sides_of(takers, layout).map(sides => face_within(sides, tolerance))

  var kept = List<Piece>()
  for at, piece in take pieces {
    invariant are_joined(kept, before[..at], least_area)
    invariant every done in 0..at {
      if is_alone(done, takers) {
        any it in kept { identical(it, before[done]) }
      }
    }

    if joined[takers[at]] is not some(face) {
      kept.push(piece)
    } else if takers[at] == at {
      kept.push(Piece { face, source: piece.source, is_whole: false })
    }
  }

  kept
}

// Only scraps come off the list, nothing new comes onto it, and no scrap grows.
pub spec fn are_joined(after: [Piece], before: [Piece], least_area: F64) -> Bool {
  after.size <= before.size
    and (every was in before {
      may_come_off(was, least_area) or any piece in after { comes_from(piece, was, least_area) }
    })
    and every piece in after {
      any was in before { comes_from(piece, was, least_area) }
    }
}

spec fn comes_from(piece: Piece, was: Piece, least_area: F64) -> Bool {
  identical(piece, was)
    or (not may_come_off(was, least_area) and not piece.is_whole and piece.source == was.source)
}

spec fn may_come_off(piece: Piece, least_area: F64) -> Bool {
  if piece.is_whole { false } else { least_area > piece.face.area() }
}

spec fn is_alone(piece: Int, takers: [Size]) -> Bool {
  every at, taker in takers { (taker == piece) == (at == piece) }
}

// A whole piece is part of the design, however small it is.
fn is_scrap(piece: Piece, least_area: F64) -> Bool {
  not piece.is_whole and piece.face.area() < least_area
}

// For each piece that takes a scrap, returns the segments around it and its scraps, turned so that
// those are on the left. The faces' own sides wouldn't meet, since they've lost their flat corners.
fn sides_of(takers: [Size], layout: Layout) -> List<List<Segment>> {
  proved require layout.region_count == takers.size and takers.all(taker => taker < takers.size)

  claim result.size == takers.size
  claim every piece, around in result { around.is_empty() or not is_alone(piece, takers) }

  var takes_scrap = List.filled(takers.size, false)
  for at, taker in takers {
    invariant every piece, takes in takes_scrap { not takes or not is_alone(piece, takers) }

    if taker != at { takes_scrap[taker] = true }
  }

  var sides = List.filled(takers.size, List<Segment>())
  for walk, side in layout.on_left {
    taker = takers[side else continue]
    is_seam = layout.on_right(walk) is some(neighbor) and takers[neighbor] == taker
    if takes_scrap[taker] and not is_seam { sides[taker].push(along(layout.segments, walk)) }
  }

  sides
}

// Returns the face on the left of the sides. It's none if there are no sides, or if they're around
// such a sliver that rounding leaves it no area.
fn face_within(sides: [Segment], tolerance: F64) -> Face? {
  if sides.is_empty() { return none }

  traced = faces.trace(copy sides, tolerance)
  traced.faces[try traced.layout.on_left[0]]
}
