// Checks the rules about groups on random tilings.

import random
import stars { BuiltIn, Face, Point, Tiling }
import ./helpers/outlines { listings }
import ./helpers/results { corners_and_counts, counts_of, expect_each_grouped_once }
import ./helpers/samples { Family, nudged, sample }

// Says whether every distance between two corners is the same in both lists.
fn keeps_distances(a: [Point], b: [Point], slack: F64) -> Bool {
  if a.size != b.size { return false }
  for i in 0..a.size {
    for j in 0..i {
      if not (a[i] - a[j]).length().is_near((b[i] - b[j]).length(), slack) { return false }
    }
  }

  true
}

// Says whether the rings on each side can be paired off, and started at some corner, so that they
// keep all their distances to each other and to the corners that are paired already.
fn pairs_off(
  own: [Point],
  own_rings: [List<Point>],
  other: [Point],
  other_rings: [List<Point>],
  slack: F64,
) -> Bool {
  if not keeps_distances(own, other, slack) { return false }
  first = own_rings.first() else return other_rings.is_empty()
  for at, ring in other_rings {
    unused = other_rings[..at] + other_rings[at + 1..]
    for listed in listings(ring) {
      if pairs_off(own + first, own_rings[1..], other + listed, unused, slack) { return true }
    }
  }

  false
}

// Distances can't tell a shape from its mirror image, but the direction of its outline can.
fn is_congruent(a: Face, b: Face, slack: F64) -> Bool {
  a.outline.size == b.outline.size
    and listings(b.outline).any(listed => pairs_off(a.outline, a.holes, listed, b.holes, slack))
}

fn is_alike(a: Face, b: Face, can_flip: Bool, slack: F64) -> Bool {
  backward = Face { outline: b.outline.reversed(), holes: b.holes.map(hole => hole.reversed()) }
  is_congruent(a, b, slack) or (can_flip and is_congruent(a, backward, slack))
}

test "each face is in the one group that has its shape" (
  family: Family,
  seed: u64,
  can_flip: Bool,
) {
  given = each(sample(family, seed), nudged(family, seed))
  tiling = Tiling(given.polygons, each(1e-6, none))
  pattern = stars.draw_partial(tiling, given.degrees, can_flip)
  expect_each_grouped_once(pattern.groups, pattern.faces.size)
  for at, group in pattern.groups {
    faces = group.faces.map(face => pattern.faces[face])
    expect faces.all(face => is_alike(group.shape, face, can_flip, 2.0 * tiling.tolerance))
    expect not pattern.groups[..at].any(
      other => is_alike(other.shape, group.shape, can_flip, 1e-11)
    )
  }
}

test "the samples have faces whose holes match, mirror each other and differ" {
  var matching = 0, mirrored = 0, different = 0
  for seed in 0..40 {
    given = sample(:with_islands, u64(seed))
    faces = stars.draw_partial(Tiling(given.polygons), given.degrees).faces
    [a, b, ..] = faces.filter(face => not face.holes.is_empty()) else continue
    if is_alike(a, b, false, 1e-9) {
      matching += 1
    } else if is_alike(a, b, true, 1e-9) {
      mirrored += 1
    } else if a.holes.size == b.holes.size {
      different += 1
    }
  }

  expect matching > 0 and mirrored > 0 and different > 0
}

test "the counts don't depend on the units, the position or rounded corners" {
  kind = each(BuiltIn.all)
  tiling = kind.tiling(9.0, 9.0)
  expected = counts_of(stars.draw(tiling, kind.classic_angle).groups)
  for scale in [1e-40, 25.4, 1e40] {
    moved = tiling.polygons.map(outline => outline.map(corner => (corner + 1e6) * scale))
    expect counts_of(stars.draw(Tiling(moved), kind.classic_angle).groups) == expected
  }

  turn = Point { x: 0.6, y: 0.8 }
  rounded = tiling.polygons.map(
    outline => outline.map(corner => corner.rotate(turn).map(x => x.round_to(3)))
  )
  expect counts_of(stars.draw(Tiling(rounded, tolerance: 0.005), kind.classic_angle).groups)
    == expected
}

fn rounded(tiling: Tiling, radians: F64, places: Int) -> List<List<Point>> {
  turn = Point { x: radians.cos(), y: radians.sin() }
  tiling.polygons.map(outline => outline.map(it => it.rotate(turn).map(x => x.round_to(places))))
}

test "rounded corners don't split a group whose lines are nearly straight" {
  (kind, degrees) = each((BuiltIn.decagons_bowties, 56.0), (BuiltIn.hexagons, 29.0))
  exact = kind.tiling(8.0, 8.0)
  rough = Tiling(rounded(exact, 0.7, 3), tolerance: 0.005)
  expect counts_of(stars.draw(rough, degrees).groups)
    == counts_of(stars.draw(exact, degrees).groups)
}

test "with the tolerance that's advised, rounded corners don't change what there is to cut" (
  seed: u64,
) {
  var rng = random.new(seed)
  exact = each(BuiltIn.all).tiling(5.0, 5.0)
  places = 3 + rng.below(4)
  tolerance = 10.0 * 0.5 * 0.1.powi(places)
  rough = rounded(exact, 7.0 * rng.float(), places)

  // Nearer to 90 degrees, a star's notches are so sharp that rounding really changes their depth.
  degrees = 5.0 + 80.0 * rng.float()
  drawn = [1.0, 0.5, 2.0].map(scale => {
    corners_and_counts(stars.draw(Tiling(exact.polygons, tolerance * scale), degrees).groups)
  })

  // A bend that's about a tolerance from straight may count as a corner or not.
  if drawn.all(it => it == drawn[0]) {
    expect corners_and_counts(stars.draw(Tiling(rough, tolerance), degrees).groups) == drawn[0]
  }
}
