// Checks the rules about faces and groups on random tilings.

import graph { UnionFind }
import stars { BuiltIn, Face, Line, Pattern, Point, Tiling }
import ./plain { covers, legs, sides }
import ./samples { Family, sample }

fn pattern_of(family: Family, seed: u64, tolerance: F64, can_flip: Bool = false) -> Pattern {
  given = sample(family, seed)
  stars.draw_partial(Tiling(given.polygons, tolerance), given.degrees, can_flip)
}

// Counts regions without tracing them. Each link between two points that are already connected
// closes off one more.
fn region_count(lines: [Line]) -> Int {
  spans = legs(lines)
  var points = List<Point>()
  for span in spans {
    for point in [span.from, span.to] + spans.filter_map(other => span.crossing(other)) {
      if points.all(known => (known - point).length() > 1e-9) { points.push(point) }
    }
  }

  var connected = UnionFind(), regions = 0
  for span in spans {
    var stops = List<Size>()
    for at, point in points {
      if span.gap_to(point) <= 1e-9 { stops.push(at) }
    }

    stops.sort_by(at => (points[at] - span.from).length())
    for at in 1..stops.size {
      if not connected.union(stops[at - 1], stops[at]) { regions += 1 }
    }
  }

  regions
}

test "there are as many faces as enclosed regions" (family: Family, seed: u64) {
  pattern = pattern_of(family, seed, 1e-9)
  expect pattern.faces.size == region_count(pattern.lines)
}

test "a face is bounded by lines, and no line passes through it" (family: Family, seed: u64) {
  pattern = pattern_of(family, seed, 1e-9)
  spans = legs(pattern.lines)
  for face in pattern.faces {
    borders = sides(face.outline) + face.holes.flat_map(hole => sides(hole))
    expect borders.all(side => spans.any(span => span.gap_to(side.at(0.37)) < 1e-8))
    for point in spans.map(span => span.at(0.37)) {
      expect borders.any(side => side.gap_to(point) < 1e-8) or not covers(face, point)
    }
  }
}

test "faces don't overlap, even with a coarse tolerance" (family: Family, seed: u64) {
  tolerance = each(1e-9, 0.02)
  faces = pattern_of(family, seed, tolerance).faces
  for at, face in faces {
    expect face.area() > 0.0
    for side in sides(face.outline) {
      // A flat corner may be dropped, which moves a side by up to the tolerance.
      inward = (side.to - side.from).perpendicular().normalize_or_zero()
      point = side.at(0.37) + inward * (3.0 * tolerance)
      if covers(face, point)
          and sides(face.outline).all(own => own.gap_to(point) > 2.0 * tolerance) {
        expect not faces[..at].any(other => covers(other, point))
      }
    }
  }
}

// Two outlines are congruent if every distance between two corners is the same in both.
fn is_congruent(a: [Point], b: [Point], slack: F64) -> Bool {
  a.size == b.size and List.filled_by(a.size, shift => b[shift..] + b[..shift]).any(turned => {
    for i in 0..a.size {
      for j in 0..i {
        if not (a[i] - a[j]).length().is_near((turned[i] - turned[j]).length(), slack) {
          return false
        }
      }
    }

    true
  })
}

fn is_alike(a: Face, b: Face, can_flip: Bool, slack: F64) -> Bool {
  is_congruent(a.outline, b.outline, slack)
    or (can_flip and is_congruent(a.outline, b.outline.reversed(), slack))
}

test "each face is in the one group that has its shape" (
  family: Family,
  seed: u64,
  can_flip: Bool,
) {
  pattern = pattern_of(family, seed, 1e-6, can_flip)
  grouped = pattern.groups.flat_map(group => group.faces).sorted()
  expect grouped == List<Size>.filled_by(pattern.faces.size, at => at)
  for at, group in pattern.groups {
    expect group.faces.all(face => is_alike(group.shape, pattern.faces[face], can_flip, 2e-6))
    expect not pattern.groups[..at].any(
      other => is_alike(other.shape, group.shape, can_flip, 1e-11)
    )
  }
}

fn counts(pattern: Pattern) -> List<Int> { pattern.groups.map(group => group.count()).sorted() }

test "the counts don't depend on the units, the position or rounded corners" {
  kind = each(BuiltIn.all)
  tiling = kind.tiling(9.0, 9.0)
  expected = counts(stars.draw(tiling, kind.classic_angle))
  for scale in [1e-40, 25.4, 1e40] {
    moved = tiling.polygons.map(outline => outline.map(corner => (corner + 1e6) * scale))
    expect counts(stars.draw(Tiling(moved), kind.classic_angle)) == expected
  }

  turn = Point { x: 0.6, y: 0.8 }
  rounded = tiling.polygons.map(
    outline => outline.map(corner => corner.rotate(turn).map(x => x.round_to(3)))
  )
  expect counts(stars.draw(Tiling(rounded, tolerance: 0.005), kind.classic_angle)) == expected
}
