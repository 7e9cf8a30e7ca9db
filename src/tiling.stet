// The hidden tiling that a pattern is drawn over.

import ./geometry { Point, edges, encloses, midpoint, signed_area }
import ./joining
import ./nearby { Bounds, Index }

// The default tolerance, as a fraction of the smallest polygon's longest edge.
const default_precision = 1e-4

// An F64 has about 16 digits. Beyond this many tolerances from the origin, rounding alone would
// come close to moving a point by the tolerance.
const max_tolerances_from_origin = 1e12

// Between these, a product of lengths can't overflow or vanish.
const min_tolerance = 1e-100
const max_coordinate = 1e100

// Polygons that don't overlap. They may leave gaps, and needn't be convex.
pub type Tiling {
  // These are in the order that they were given. Each runs counterclockwise, and has a corner
  // wherever another polygon's corner touches it.
  pub readonly polygons: List<List<Point>>,
  // Points that are no farther apart than this count as the same point.
  pub readonly tolerance: F64,
}

// A polygon is named by its position in the list that was given.
pub type TilingError =
  | bad_tolerance
  | out_of_range(polygon: Size)
  | too_few_corners(polygon: Size)
  | self_intersecting(polygon: Size)
  | overlapping(first: Size, second: Size)

TilingError is Shown {
  fn text(self) -> Text {
    match self {
      :bad_tolerance => "the tolerance must be a finite length of at least 1e-100"
      :out_of_range(polygon) =>
        "polygon {polygon} has a corner that isn't finite, or is too far out for the tolerance"
      :too_few_corners(polygon) =>
        "polygon {polygon} doesn't have three corners that are farther apart than the tolerance"
      :self_intersecting(polygon) => "polygon {polygon} crosses or touches itself"
      :overlapping(first, second) =>
        "polygons {first} and {second} overlap by more than the tolerance"
    }
  }
}

// Makes a tiling from each polygon's corners, which may run in either direction. If they were
// rounded, pass a tolerance of about ten times the rounding error. The default is a ten-thousandth
// of the smallest polygon's longest edge.
pub fn Tiling.new(polygons: [List<Point>], tolerance: F64? = none) -> Tiling fails TilingError {
  check_range(polygons, max_coordinate)
  chosen = tolerance else default_tolerance(polygons)
  if not (chosen.is_finite() and chosen >= min_tolerance) { fail :bad_tolerance }
  check_range(polygons, chosen * max_tolerances_from_origin)

  var mesh = joining.join(polygons, chosen)
  for polygon in 0..mesh.rings.size {
    distinct = Set.of(mesh.rings[polygon]).size
    if distinct < 3 { fail :too_few_corners(polygon) }
    if distinct < mesh.rings[polygon].size { fail :self_intersecting(polygon) }
    if signed_area(mesh.outline(polygon)) < 0.0 { mesh.rings[polygon].reverse() }
  }

  outlines = List.filled_by(mesh.rings.size, polygon => mesh.outline(polygon))
  check_crossings(outlines)
  check_nesting(mesh.rings, outlines)
  Tiling { polygons: outlines, tolerance: chosen }
}

fn check_range(polygons: [List<Point>], limit: F64) fails TilingError {
  for polygon, corners in polygons {
    // A NaN isn't within any limit.
    if not corners.all(corner => corner.x.abs() <= limit and corner.y.abs() <= limit) {
      fail :out_of_range(polygon)
    }
  }
}

fn default_tolerance(polygons: [List<Point>]) -> F64 fails TilingError {
  if polygons.is_empty() { return default_precision }

  var smallest = F64.infinity()
  for polygon, corners in polygons {
    var longest = 0.0
    for edge in edges(corners) { longest = max(longest, edge.length()) }
    if longest == 0.0 { fail :too_few_corners(polygon) }
    smallest = min(smallest, longest)
  }

  smallest * default_precision
}

fn check_crossings(outlines: [List<Point>]) fails TilingError {
  (first, second) = joining.find_crossing(outlines.flat_map(edges)) else return

  var owners = List<Size>()
  for polygon, outline in outlines { owners.grow_by(outline.size, polygon) }
  if owners[first] == owners[second] { fail :self_intersecting(owners[first]) }
  fail :overlapping(owners[first], owners[second])
}

// Edges don't cross, and are split wherever they touch. So if two polygons still overlap, then they
// lie on the same side of an edge, or a whole edge of one is inside the other.
fn check_nesting(rings: [List<Size>], outlines: [List<Point>]) fails TilingError {
  var owners = Map<(Size, Size), Size>()
  for polygon, ring in rings {
    for at, from in ring {
      to = ring[(at + 1) % ring.size]
      if owners.get((from, to)) is some(other) { fail :overlapping(other, polygon) }
      owners[(from, to)] = polygon
    }
  }

  index = Index(outlines.map(outline => Bounds.of(outline)))
  for polygon, ring in rings {
    for at, edge in edges(outlines[polygon]) {
      neighbor = owners.get((ring[(at + 1) % ring.size], ring[at]))
      middle = midpoint(edge.start, edge.end)
      for other in index.overlapping(Bounds.of([middle])) {
        if other != polygon and neighbor != other and encloses(outlines[other], middle) {
          fail :overlapping(min(polygon, other), max(polygon, other))
        }
      }
    }
  }
}
