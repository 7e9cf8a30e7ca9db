// The hidden tiling that a pattern is drawn over.

import ./crossings { find_crossing }
import ./geometry { Point, edges, encloses, midpoint, signed_area }
import ./mesh { Mesh }
import ./nearby { Bounds, Index }
import ./points { is_stand_in, is_within, is_within_itself }

// The default tolerance, as a fraction of the smallest polygon's longest edge.
internal const default_precision = 1e-4

// An F64 has about 16 digits. Beyond this many tolerances from the origin, rounding alone would
// come close to moving a point by the tolerance.
const max_tolerances_from_origin = 1e12

// Between these, a product of lengths can't overflow or vanish.
const min_tolerance = 1e-100
const max_coordinate = 1e100

// Polygons that don't overlap. They may leave gaps, and needn't be convex.
pub type Tiling {
  // These are in the order that they were given. Each runs counterclockwise, and has a corner
  // wherever another polygon's corner touches it.
  pub readonly polygons: List<List<Point>>,
  // Points that are no farther apart than this count as the same point.
  pub readonly tolerance: F64,
}
  claim @tolerance.is_finite() and @tolerance >= min_tolerance
  claim every outline in @polygons { outline.size >= 3 }
  // Corners that nearly agree are the very same point, so neighbors share their edges exactly.
  claim corners_are_welded(@polygons, @tolerance)

pub spec fn corners_are_welded(polygons: [List<Point>], tolerance: F64) -> Bool {
  every own in polygons {
    every other in polygons {
      every a in own {
        every b in other {
          if is_same_corner(a, b, tolerance) { identical(a, b) }
        }
      }
    }
  }
}

pub spec fn is_same_corner(a: Point, b: Point, tolerance: F64) -> Bool {
  is_within(a, b, tolerance) and is_within(b, a, tolerance)
}

// Each corner that was given has moved by no more than the tolerance, and every polygon that had it
// has the very same point for it.
pub spec fn keeps_corners(given: [List<Point>], welded: [List<Point>], tolerance: F64) -> Bool {
  welded.size == given.size and every polygon, corners in given {
    every corner in corners {
      any moved in welded[polygon] {
        is_within(moved, corner, tolerance) and every other in 0..given.size {
          if has_point(given[other], corner) { has_point(welded[other], moved) }
        }
      }
    }
  }
}

spec fn has_point(points: [Point], point: Point) -> Bool {
  any it in points { identical(it, point) }
}

// A polygon is named by its position in the list that was given.
pub type TilingError =
  | bad_tolerance
  | out_of_range(polygon: Size)
  | too_few_corners(polygon: Size)
  | self_intersecting(polygon: Size)
  | overlapping(first: Size, second: Size)

TilingError is Shown {
  fn text(self) -> Text {
    match self {
      :bad_tolerance => "the tolerance must be a finite length of at least 1e-100"
      :out_of_range(polygon) =>
        "polygon {polygon} has a corner that isn't finite, or is too far out for the tolerance"
      :too_few_corners(polygon) =>
        "polygon {polygon} doesn't have three corners that are farther apart than the tolerance"
      :self_intersecting(polygon) =>
        "polygon {polygon} crosses itself, or comes within the tolerance of touching itself"
      :overlapping(first, second) =>
        "polygons {first} and {second} overlap by more than the tolerance"
    }
  }
}

// Makes a tiling from each polygon's corners, which may run in either direction. If they were
// rounded, pass a tolerance of about ten times the rounding error. The default is a ten-thousandth
// of the smallest polygon's longest edge.
pub fn Tiling.new(polygons: [List<Point>], tolerance: F64? = none) -> Tiling fails TilingError {
  claim if succeeds { result.polygons.size == polygons.size }
  claim if succeeds and tolerance is some(given) { result.tolerance == given }
  claim if succeeds { keeps_corners(polygons, result.polygons, result.tolerance) }
  claim if tolerance is some(given) and is_tolerance(given) { never fails :bad_tolerance }
  claim if succeeds {
    every corners in polygons { corners.size > 0 }
  }

  claim never panics
  claim terminates

  check_range(polygons, max_coordinate)
  chosen = tolerance else default_tolerance(polygons)
  if not is_tolerance(chosen) { fail :bad_tolerance }
  check_range(polygons, chosen * max_tolerances_from_origin)

  mesh = Mesh(polygons, chosen)
  var rings = List<List<Size>>(), outlines = List<List<Point>>()
  for polygon, given in mesh.rings {
    invariant rings.size == polygon and outlines.size == polygon
    invariant every at, outline in outlines { outline.size == rings[at].size >= 3 }
    invariant every outline in outlines {
      every corner in outline {
        any it in mesh.corners { identical(it, corner) }
      }
    }

    invariant every at, outline in outlines {
      mesh.rings[at].size > 0
        and every corner in mesh.rings[at] { has_point(outline, mesh.corners[corner]) }
    }

    distinct = Set.of(given).size
    if distinct < 3 { fail :too_few_corners(polygon) }
    if distinct < given.size { fail :self_intersecting(polygon) }

    var ring = copy given, outline = given.map(corner => mesh.corners[corner])
    if signed_area(outline) < 0.0 {
      ring.reverse()
      outline.reverse()
    }

    rings.push(ring)
    outlines.push(outline)
  }

  prove every corners in polygons {
    every corner in corners { is_within(corner, corner, chosen) }
  } by {
    is_within_itself(corner, chosen)
  }

  prove every polygon, corners in polygons {
    every corner in corners {
      every at in 0..mesh.corners.size {
        if is_stand_in(mesh.corners, at, corner, chosen) {
          has_point(outlines[polygon], mesh.corners[at])
        }
      }
    }
  }

  check_crossings(outlines)
  check_nesting(rings, outlines)
  Tiling { polygons: outlines, tolerance: chosen }
}

internal fn is_tolerance(length: F64) -> Bool { length.is_finite() and length >= min_tolerance }

fn check_range(polygons: [List<Point>], limit: F64) fails TilingError {
  claim succeeds == every corners in polygons {
    every corner in corners { corner.x.abs() <= limit and corner.y.abs() <= limit }
  }

  for polygon, corners in polygons {
    // A NaN isn't within any limit.
    if not corners.all(corner => corner.x.abs() <= limit and corner.y.abs() <= limit) {
      fail :out_of_range(polygon)
    }
  }
}

fn default_tolerance(polygons: [List<Point>]) -> F64 fails TilingError {
  if polygons.is_empty() { return default_precision }

  var smallest = F64.infinity()
  for polygon, corners in polygons {
    var longest = 0.0
    for edge in edges(corners) { longest = max(longest, edge.length()) }
    if longest == 0.0 { fail :too_few_corners(polygon) }
    smallest = min(smallest, longest)
  }

  smallest * default_precision
}

fn check_crossings(outlines: [List<Point>]) fails TilingError {
  (first, second) = find_crossing(outlines.flat_map(edges)) else return

  var owners = List<Size>()
  for polygon, outline in outlines {
    invariant owners.size == outlines[..polygon].flat_map(edges).size

    owners.grow_by(outline.size, polygon)
  }

  if owners[first] == owners[second] { fail :self_intersecting(owners[first]) }
  fail :overlapping(owners[first], owners[second])
}

// Edges don't cross, and are split wherever they touch. So if two polygons still overlap, then they
// lie on the same side of an edge, or a whole edge of one is inside the other.
fn check_nesting(rings: [List<Size>], outlines: [List<Point>]) fails TilingError {
  proved require rings.size == outlines.size
  proved require every at, ring in rings { ring.size == outlines[at].size }

  var owners = Map<(Size, Size), Size>()
  for polygon, ring in rings {
    for at, from in ring {
      to = ring[(at + 1) % ring.size]
      if owners.get((from, to)) is some(other) { fail :overlapping(other, polygon) }
      owners[(from, to)] = polygon
    }
  }

  index = Index(outlines.map(outline => Bounds.of(outline)))
  for polygon, ring in rings {
    for at, edge in edges(outlines[polygon]) {
      neighbor = owners.get((ring[(at + 1) % ring.size], ring[at]))
      middle = midpoint(edge.start, edge.end)
      for other in index.overlapping(Bounds.at(middle)) {
        if other != polygon and neighbor != other and encloses(outlines[other], middle) {
          fail :overlapping(min(polygon, other), max(polygon, other))
        }
      }
    }
  }
}
