// Joins each piece that's too small to cut to a piece beside it.

import ./circuits { opposite }
import ./cutout { Piece }
import ./faces { Face, are_below }
import ./geometry { Segment }

// The links and `on_left` are as in a Cutout. A scrap that no neighbor can take stays as it is, or
// the frame would be bare there.
pub fn join(
  take pieces: List<Piece>,
  links: [Segment],
  on_left: [Size?],
  least_area: F64,
  tolerance: F64,
) -> List<Piece> {
  proved require on_left.size == 2 * links.size and are_below(on_left, pieces.size)

  spec before = old pieces
  spec goes_to = takers_of(before.map(piece => is_scrap(piece, least_area)), links, on_left)
  claim if least_area == 0.0 { identical(result, before) }
  claim are_joined(result, before, least_area)

  // A piece that goes nowhere, and takes nothing, is just as it was.
  claim every at, piece in before {
    if is_alone(at, goes_to) {
      any it in result { identical(it, piece) }
    }
  }

  if least_area == 0.0 { return pieces }

  takers = takers_of(pieces.map(piece => is_scrap(piece, least_area)), links, on_left)
  joined = sides_of(takers, links, on_left).map(sides => face_within(sides, tolerance))

  var kept = List<Piece>()
  for at, piece in take pieces {
    invariant are_joined(kept, before[..at], least_area)
    invariant every done in 0..at {
      if is_alone(done, takers) {
        any it in kept { identical(it, before[done]) }
      }
    }

    if joined[takers[at]] is not some(face) {
      kept.push(piece)
    } else if takers[at] == at {
      kept.push(Piece { face, source: piece.source, is_whole: false })
    }
  }

  kept
}

// Only scraps come off the list, nothing new comes onto it, and no scrap grows.
pub spec fn are_joined(after: [Piece], before: [Piece], least_area: F64) -> Bool {
  after.size <= before.size
    and (every was in before {
      may_come_off(was, least_area) or any piece in after { comes_from(piece, was, least_area) }
    })
    and every piece in after {
      any was in before { comes_from(piece, was, least_area) }
    }
}

spec fn comes_from(piece: Piece, was: Piece, least_area: F64) -> Bool {
  identical(piece, was)
    or (not may_come_off(was, least_area) and not piece.is_whole and piece.source == was.source)
}

spec fn may_come_off(piece: Piece, least_area: F64) -> Bool {
  if piece.is_whole { false } else { least_area > piece.face.area() }
}

spec fn is_alone(piece: Int, takers: [Size]) -> Bool {
  every at, taker in takers { (taker == piece) == (at == piece) }
}

// A whole piece is part of the design, however small it is.
fn is_scrap(piece: Piece, least_area: F64) -> Bool {
  not piece.is_whole and piece.face.area() < least_area
}

// Returns the position of the piece that each piece goes to. That's its own, unless it's a scrap
// with a neighbor that isn't one.
fn takers_of(are_scraps: [Bool], links: [Segment], on_left: [Size?]) -> List<Size> {
  proved require on_left.size == 2 * links.size and are_below(on_left, are_scraps.size)

  claim result.size == are_scraps.size
  claim every at, taker in result {
    taker < are_scraps.size
      and (taker == at
        or any walk in 0..on_left.size { leads_off(walk, at, taker, are_scraps, on_left) })
  }

  // A scrap that some neighbor could take goes somewhere, and no such neighbor shares more with it.
  claim every at, taker in result {
    every other in 0..are_scraps.size {
      every walk in 0..on_left.size {
        if leads_off(walk, at, other, are_scraps, on_left) {
          taker != at
            and not (shared_length(at, other, links, on_left, on_left.size)
              > shared_length(at, taker, links, on_left, on_left.size))
        }
      }
    }
  }

  // No scrap is left beside a piece that isn't one, or beside what such a piece has taken.
  claim every at, taker in result {
    every other, others_taker in result {
      every walk in 0..on_left.size {
        if is_between(walk, at, other, on_left) and are_scraps[taker] { are_scraps[others_taker] }
      }
    }
  }

  // Each piece has the length that it shares with each neighbor that could take it.
  var shared = List.filled(are_scraps.size, Map<Size, F64>())
  for walk, side in on_left {
    invariant shared.size == are_scraps.size
    invariant every at, lengths in shared {
      every other: Size {
        lengths.has(other)
          == any done in 0..walk { leads_off(done, at, other, are_scraps, on_left) }
      }
    }

    invariant every at, lengths in shared {
      every other in 0..are_scraps.size {
        if are_scraps[at] and not are_scraps[other] {
          identical(lengths.get(other) else 0.0, shared_length(at, other, links, on_left, walk))
        }
      }
    }

    piece = side else continue
    neighbor = on_left[opposite(walk)] else continue
    if are_scraps[piece] and not are_scraps[neighbor] {
      shared[piece].get_or_insert(neighbor, 0.0) += links[walk / 2].length()
    }
  }

  List.filled_by(shared.size, at => shared[at].entry_list().max_by(it => it.value)?.key else at)
}

// The walk has the scrap on its left, and on its right a neighbor that isn't a scrap.
spec fn leads_off(
  walk: Int,
  scrap: Int,
  neighbor: Int,
  are_scraps: [Bool],
  on_left: [Size?],
) -> Bool {
  is_between(walk, scrap, neighbor, on_left)
    and are_scraps.get(scrap) == true
    and are_scraps.get(neighbor) == false
}

spec fn is_between(walk: Int, left: Int, right: Int, on_left: [Size?]) -> Bool {
  back = if walk % 2 == 0 { walk + 1 } else { walk - 1 }
  on_left.get(walk) is some(some(own))
    and own == left
    and on_left.get(back) is some(some(other))
    and other == right
}

// Adds up those of the first `count` walks that are between two pieces.
spec fn shared_length(
  left: Int,
  right: Int,
  links: [Segment],
  on_left: [Size?],
  count: Int,
) -> F64 {
  if count <= 0 { return 0.0 }
  earlier = shared_length(left, right, links, on_left, count - 1)
  link = links.get((count - 1) / 2) else return earlier
  if is_between(count - 1, left, right, on_left) { earlier + link.length() } else { earlier }
}

// For each piece that takes a scrap, returns the links around it and its scraps, turned so that
// those are on the left. The faces' own sides wouldn't meet, since they've lost their flat corners.
fn sides_of(takers: [Size], links: [Segment], on_left: [Size?]) -> List<List<Segment>> {
  proved require on_left.size == 2 * links.size and are_below(on_left, takers.size)
  proved require takers.all(taker => taker < takers.size)

  claim result.size == takers.size
  claim every piece, around in result { around.is_empty() or not is_alone(piece, takers) }

  var takes_scrap = List.filled(takers.size, false)
  for at, taker in takers {
    invariant every piece, takes in takes_scrap { not takes or not is_alone(piece, takers) }

    if taker != at { takes_scrap[taker] = true }
  }

  var sides = List.filled(takers.size, List<Segment>())
  for walk, side in on_left {
    taker = takers[side else continue]
    is_seam = on_left[opposite(walk)] is some(neighbor) and takers[neighbor] == taker
    if takes_scrap[taker] and not is_seam {
      link = links[walk / 2]
      sides[taker].push(
        if walk % 2 == 0 { link } else { Segment { start: link.end, end: link.start } }
      )
    }
  }

  sides
}

// Returns the face on the left of the sides. It's none if there are no sides, or if they're around
// such a sliver that rounding leaves it no area.
fn face_within(sides: [Segment], tolerance: F64) -> Face? {
  if sides.is_empty() { return none }

  traced = faces.trace(sides, tolerance)
  traced.faces[try traced.on_left[0]]
}
