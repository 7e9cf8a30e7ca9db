// Checks the rules about faces on random tilings.

import graph { UnionFind }
import stars { Face, Line, Pattern, Point, Tiling }
import ./helpers/plain { borders_of, covers, is_clear_cut, legs, length_of, sides }
import ./helpers/regions { enclosed_regions }
import ./helpers/samples { Family, Sample, nudged, sample }

// Returns the pattern, and the tolerance that was used. With none, that's the default.
fn pattern_at(tolerance: F64?, given: Sample) -> (Pattern, F64) {
  tiling = Tiling(given.polygons, tolerance)
  (stars.draw_partial(tiling, given.degrees), tiling.tolerance)
}

// Counts regions without tracing them. Each link between two points that are already connected
// closes off one more.
fn region_count(lines: [Line]) -> Int {
  spans = legs(lines)
  var points = List<Point>()
  for span in spans {
    for point in [span.from, span.to] + spans.filter_map(other => span.crossing(other)) {
      if points.all(known => (known - point).length() > 1e-9) { points.push(point) }
    }
  }

  var connected = UnionFind(), regions = 0
  for span in spans {
    var stops = List<Size>()
    for at, point in points {
      if span.gap_to(point) <= 1e-9 { stops.push(at) }
    }

    stops.sort_by(at => (points[at] - span.from).length())
    for at in 1..stops.size {
      if not connected.union(stops[at - 1], stops[at]) { regions += 1 }
    }
  }

  regions
}

test "there are as many faces as enclosed regions" (family: Family, seed: u64) {
  (pattern, _) = pattern_at(1e-9, sample(family, seed))
  expect pattern.faces.size == region_count(pattern.lines)
}

test "a face is bounded by lines, and no line passes through it" (family: Family, seed: u64) {
  (pattern, _) = pattern_at(1e-9, sample(family, seed))
  spans = legs(pattern.lines)
  for face in pattern.faces {
    borders = borders_of(face)
    expect borders.all(side => spans.any(span => span.gap_to(side.at(0.37)) < 1e-8))
    for point in spans.map(span => span.at(0.37)) {
      expect borders.any(side => side.gap_to(point) < 1e-8) or not covers(face, point)
    }
  }
}

test "faces don't overlap, even with a coarse tolerance" (family: Family, seed: u64) {
  tolerance = each(1e-9, 0.02)
  faces = pattern_at(tolerance, sample(family, seed)).0.faces
  for at, face in faces {
    expect face.area() > 0.0
    for side in sides(face.outline) {
      // A flat corner may be dropped, which moves a side by up to the tolerance.
      inward = (side.to - side.from).perpendicular().normalize_or_zero()
      point = side.at(0.37) + inward * (3.0 * tolerance)
      if covers(face, point)
          and sides(face.outline).all(own => own.gap_to(point) > 2.0 * tolerance) {
        expect not faces[..at].any(other => covers(other, point))
      }
    }
  }
}

test "at the default tolerance, the faces are just the enclosed regions" (
  family: Family,
  seed: u64,
) {
  (pattern, tolerance) = pattern_at(none, sample(family, seed))
  spans = legs(pattern.lines)

  // The tests that begin "where lines nearly meet" cover the other patterns.
  if not is_clear_cut(spans, tolerance) { return }

  regions = enclosed_regions(spans)
  expect pattern.faces.size == region_count(pattern.lines) and pattern.faces.size == regions.size
  for region in regions {
    around = pattern.faces.filter(face => covers(face, region.probe))
    expect around.size == 1

    // A bend that's flat to within the tolerance is dropped, which cuts a sliver off or adds one.
    perimeter = length_of(borders_of(around[0]))
    expect around[0].area().is_near(region.area, tolerance * perimeter / 2.0)
  }
}

test "the strips don't make a region of a tip that one of their cuts only just takes off" {
  (pattern, _) = pattern_at(none, sample(:irregular, 2257664730683500971))
  spans = legs(pattern.lines)
  expect pattern.faces.size == 14 and region_count(pattern.lines) == 14
  expect enclosed_regions(spans).size == 14
}

test "where lines nearly meet, no region is lost or merged with another" (
  family: Family,
  seed: u64,
) {
  given = each(sample(family, seed), nudged(family, seed))
  (pattern, tolerance) = pattern_at(each(none, 0.02), given)
  spans = legs(pattern.lines)
  regions = enclosed_regions(spans)

  // Only a region that's about as thin as the tolerance may vanish.
  var used = Set<Size>()
  for region in regions {
    if spans.any(span => span.gap_to(region.probe) <= 2.0 * tolerance) { continue }
    expect pattern.faces.count(face => covers(face, region.probe)) == 1
    expect pattern.faces.find_where(face => covers(face, region.probe)) is some(at) and used.add(at)
  }

  // A near miss may close off a region that's strictly open, so the faces can have more area.
  slack = tolerance * length_of(spans)
  expect pattern.faces.sum(face => face.area()) >= regions.sum(region => region.area) - slack
}

test "where lines nearly meet, faces keep to the lines and don't overlap" (
  family: Family,
  seed: u64,
) {
  given = each(sample(family, seed), nudged(family, seed))
  (pattern, tolerance) = pattern_at(each(none, 0.02), given)
  spans = legs(pattern.lines)
  points = spans.map(span => span.at(0.37))
  for at, face in pattern.faces {
    expect face.area() > 0.0
    borders = borders_of(face)
    for side in borders {
      expect spans.any(span => span.gap_to(side.from) <= tolerance)

      // Merging points can move a side by the tolerance, and so can dropping a flat corner.
      expect spans.any(span => span.gap_to(side.at(0.37)) <= 2.0 * tolerance)
    }

    inward = borders.map(side => {
      side.at(0.37) + (side.to - side.from).perpendicular().normalize_or_zero() * (3.0 * tolerance)
    })

    expect not points.any(point => is_deep_in(face, point, 2.0 * tolerance))
    for point in inward.filter(point => is_deep_in(face, point, 2.0 * tolerance)) {
      expect not pattern.faces[..at].any(other => covers(other, point))
    }
  }
}

fn is_deep_in(face: Face, point: Point, depth: F64) -> Bool {
  covers(face, point) and borders_of(face).all(side => side.gap_to(point) > depth)
}

// A built-in tiling's lines don't cross, so it's the lattice that has near misses.
test "most samples are clear-cut, and nudging makes some that aren't" {
  var clear_cut = 0, near_misses = 0
  for seed in 0..60 {
    (pattern, tolerance) = pattern_at(none, sample(Family.all[seed % Family.all.size], u64(seed)))
    if is_clear_cut(legs(pattern.lines), tolerance) { clear_cut += 1 }
    (other, other_tolerance) = pattern_at(none, nudged(:on_lattice, u64(seed)))
    if not is_clear_cut(legs(other.lines), other_tolerance) { near_misses += 1 }
  }

  expect clear_cut >= 55 and near_misses >= 3
}

test "a bend that's flat to within the default tolerance isn't a corner of a face" {
  // One of this sample's bends is 0.99 tolerances from the straight side that replaces it.
  (pattern, tolerance) = pattern_at(none, sample(:irregular, 17458889181753796980))
  borders = pattern.faces.flat_map(borders_of)
  bends = pattern.lines.filter_map(line => line.bend)
  expect bends.any(bend => borders.any(side => tolerance / 2.0 < side.gap_to(bend) <= tolerance))
}
