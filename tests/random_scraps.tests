// Checks the rules about scraps on random frames, by comparing the pieces before and after joining.

import random
import stars { Face, Fitted, Frame, Piece }
import ./helpers/cases { Case, Placing, expect_filled, probes_beside, random_case }
import ./helpers/plain { Span, borders_of, covers, gap, is_clear_cut, legs, length_of, sides }
import ./helpers/regions { enclosed_regions }
import ./helpers/results { pieces_at, total_area }
import ./helpers/samples { Family }

// Returns the area of one of the pieces, or a little more, so that some of them are scraps.
fn least_area_for(case: Case, seed: u64) -> F64 {
  var rng = random.new(~seed)
  piece = rng.choice(case.fitted.pieces) else return 1.0
  piece.face.area() * [1.0, 1.01][rng.below(2)]
}

fn refitted(case: Case, least_area: F64) -> Fitted {
  stars.fit_partial(case.tiling, case.given, case.degrees, least_area: least_area)
}

fn is_scrap(piece: Piece, least_area: F64) -> Bool {
  piece.face.area() < least_area and not piece.is_whole
}

// Adds up the stretches where a side of one face runs back along a side of the other. They can be
// the tolerance apart, where just one of the faces has dropped a flat corner.
fn shared_length(face: Face, other: Face, tolerance: F64) -> F64 {
  others = borders_of(other)
  borders_of(face).sum(side => others.sum(back => {
    length = length_of([side])
    along = (side.to - side.from) / length
    start = max(along.dot(back.to - side.from), 0.0)
    end = min(along.dot(back.from - side.from), length)
    is_shared = end - start > tolerance
      and [start, end].all(it => back.gap_to(side.at(it / length)) <= tolerance)
    if is_shared { end - start } else { 0.0 }
  }))
}

// Checks that a face has no seam, no flat corner and no hole that touches another ring.
fn expect_tidy(face: Face, tolerance: F64) {
  expect shared_length(face, face, tolerance) == 0.0

  rings = [face.outline] + face.holes
  for at, ring in rings {
    for step, side in sides(ring) {
      expect Span { from: side.from, to: ring[(step + 2) % ring.size] }.gap_to(side.to) > tolerance
      expect rings.size == 1
        or gap((rings[..at] + rings[at + 1..]).flat_map(sides), side.from) > 1e-9
    }
  }
}

// Returns the pieces from before joining that each piece afterward is made of.
fn makings(case: Case, after: [Piece]) -> List<List<Piece>> {
  var made_of = List.filled(after.size, List<Piece>())
  for region in enclosed_regions(legs(case.fitted.unframed.lines) + borders_of(case.frame)) {
    was = pieces_at(case.fitted.pieces, region.probe)
    expect pieces_at(after, region.probe).size == was.size
    if after.find_where(piece => covers(piece.face, region.probe)) is some(at) {
      made_of[at].append(was)
    }
  }

  made_of
}

fn is_clear(case: Case) -> Bool {
  is_clear_cut(legs(case.fitted.unframed.lines) + borders_of(case.frame), case.tolerance)
}

test "each scrap goes to the neighbor that it shares most with, and nothing else changes" (
  family: Family,
  seed: u64,
) {
  expect_joined(random_case(family, each(:anywhere, :exact), seed, 1e-5), seed)
}

test "a scrap is joined at a corner that its neighbor had dropped as flat" {
  seed: u64 = 17033065389547550711
  expect_joined(random_case(:irregular, :anywhere, seed, 1e-5), seed)
}

// Plays the rounds again. Each scrap that's beside a piece must have gone to the one that it shared
// most with as the round began, and any that never is must have stayed alone.
fn expect_rounds(made_of: [List<Piece>], least_area: F64, tolerance: F64) {
  var grown = made_of.map(pieces => pieces.filter(it => not is_scrap(it, least_area)))
  loop {
    before = copy grown
    for at, pieces in made_of {
      for scrap in pieces.filter(it => not before[at].has(it)) {
        shared = before.map(parts => parts.sum(it => shared_length(scrap.face, it.face, tolerance)))
        if shared.all(length => length == 0.0) { continue }

        expect shared[at] > 0.0 and shared.all(length => length <= shared[at] + tolerance)
        grown[at].push(scrap)
      }
    }

    if grown == before { break }
  }

  for at, pieces in made_of { expect pieces.size == max(grown[at].size, 1) }
}

fn expect_joined(case: Case, seed: u64) {
  if not is_clear(case) { return }

  (least_area, tolerance) = (least_area_for(case, seed), case.tolerance)
  after = refitted(case, least_area).pieces
  all_made_of = makings(case, after)
  expect_rounds(all_made_of, least_area, tolerance)
  for at, made_of in all_made_of {
    piece = after[at]
    if made_of.size == 1 {
      expect piece == made_of[0]
      continue
    }

    [taker] = made_of.filter(it => not is_scrap(it, least_area)) else panic("one should take them")
    expect piece.source == taker.source and not piece.is_whole
    expect_tidy(piece.face, tolerance)

    // A corner that was flat enough to drop can be a real one after joining, or the reverse.
    expect piece.face.area()
      .is_near(total_area(made_of), tolerance * length_of(borders_of(piece.face)) / 2.0)
  }
}

test "joined pieces still fill the frame, however near its edge is to the lines" (
  family: Family,
  placing: Placing,
  seed: u64,
) {
  case = random_case(family, placing, seed, each(none, 0.02))
  least_area = least_area_for(case, seed)
  (before, after) = (case.fitted, refitted(case, least_area))
  expect after.unframed == before.unframed and after.parts == before.parts

  // Dropping a flat corner can move a side by the tolerance, both before joining and after.
  spans = before.pieces.flat_map(piece => borders_of(piece.face))
  expect_filled(after, total_area(before.pieces), spans, case.tolerance)
  for point in probes_beside([spans], case.tolerance, seed) {
    (was, now) = (pieces_at(before.pieces, point), pieces_at(after.pieces, point))
    expect now.size == was.size
    if was is [piece] and not is_scrap(piece, least_area) { expect now[0].source == piece.source }
  }
}

test "the random scraps share takers, have none, wait, and go to pieces with holes" {
  var (shared, stranded, waited, holed) = (0, 0, 0, 0)
  for seed in 0..100 {
    case = random_case(Family.all[seed % 4], :exact, u64(seed), 1e-5)
    if not is_clear(case) { continue }

    least_area = least_area_for(case, u64(seed))
    after = refitted(case, least_area).pieces
    for at, made_of in makings(case, after) {
      if made_of.size > 2 { shared += 1 }
      if made_of.all(it => is_scrap(it, least_area)) { stranded += 1 }
      if made_of.first_where(it => not is_scrap(it, least_area)) is some(taker) {
        waited += made_of.count(
          it => it != taker and shared_length(it.face, taker.face, 1e-5) == 0.0
        )
      }

      if made_of.size > 1 and not after[at].face.holes.is_empty() { holed += 1 }
    }
  }

  expect shared >= 20 and stranded >= 10 and waited >= 20 and holed >= 5
}
