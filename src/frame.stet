// The edge of a screen, a door or an inlay, which a pattern is fitted to.

import ./corners { rounding_per_tolerance }
import ./crossings { find_crossing }
import ./geometry { Point, Segment, distance, edges, encloses, midpoint, signed_area }
import ./mesh { Mesh }
import ./nearby { Bounds, Index }
import ./tiling { Tiling, is_tolerance }

// A polygon, less its openings. Each may be concave, and run in either direction. A frame uses its
// tiling's tolerance, so it's only checked when it's used.
pub data Frame { outline: List<Point>, openings: List<List<Point>> = [] }

// Returns a rectangle around the origin.
pub fn Frame.rectangle(width: F64, height: F64) -> Frame {
  (x, y) = (width / 2.0, height / 2.0)
  Frame {
    outline: [Point { x: -x, y: -y }, Point { x, y: -y }, Point { x, y }, Point { x: -x, y }],
  }
}

// An opening is named by its position in the frame's list.
pub type FramePart = outline | opening(Size)

FramePart is Shown {
  fn text(self) -> Text {
    match self {
      :outline => "the frame's outline"
      :opening(opening) => "the frame's opening {opening}"
    }
  }
}

pub type FrameError =
  | out_of_range(part: FramePart)
  | too_few_corners(part: FramePart)
  | self_intersecting(part: FramePart)
  | touching(first: FramePart, second: FramePart)
  | outside(opening: Size)
  | nested(inner: Size, outer: Size)

FrameError is Shown {
  fn text(self) -> Text {
    match self {
      :out_of_range(part) =>
        "{part} has a corner that isn't finite, or is too far out for the tolerance"
      :too_few_corners(part) =>
        "{part} doesn't have three corners that are farther apart than the tolerance"
      :self_intersecting(part) =>
        "{part} crosses itself, or comes within the tolerance of touching itself"
      :touching(first, second) =>
        "{first} and {second} cross, or come within the tolerance of each other"
      :outside(opening) => "the frame's opening {opening} isn't inside its outline"
      :nested(inner, outer) => "the frame's opening {inner} is inside opening {outer}"
    }
  }
}

// Checks the frame, and returns its outline and then its openings, all counterclockwise.
pub fn rings_of(frame: Frame, tolerance: F64) -> List<List<Point>> fails FrameError {
  require is_tolerance(tolerance)

  var rings: List<List<Point>> = [ring_of(frame.outline, :outline, tolerance)]
  for at, opening in frame.openings { rings.push(ring_of(opening, :opening(at), tolerance)) }

  check_gaps(frame, tolerance)
  check_nesting(frame)
  rings
}

// Checks the outline or an opening, and returns it as it's to be cut.
fn ring_of(corners: [Point], part: FramePart, tolerance: F64) -> List<Point> fails FrameError {
  require is_tolerance(tolerance)

  claim if succeeds { corners.size > 0 }

  thinned = as_polygon(corners, part, tolerance)
  if thinned.size == corners.size { return thinned }

  // Thinning keeps whichever of some close corners is listed first, so copies of one curve would be
  // cut differently. That's only better than a ring that's tangled.
  with_curves_kept(corners, tolerance) else thinned
}

// Returns the polygon that a tiling would make of the corners, or fails as a tiling would. It runs
// counterclockwise, and is thinned until no two corners are within the tolerance.
fn as_polygon(corners: [Point], part: FramePart, tolerance: F64) -> List<Point> fails FrameError {
  require is_tolerance(tolerance)

  claim if succeeds { corners.size > 0 }

  alone = Tiling([copy corners], tolerance) catch e {
    match e {
      :out_of_range(_) => fail :out_of_range(part)
      :too_few_corners(_) => fail :too_few_corners(part)
      :self_intersecting(_) | :overlapping(_, _) => fail :self_intersecting(part)
      :bad_tolerance => never
    }
  }

  alone.polygons[0]
}

// Returns a counterclockwise ring that has every corner of its curves, or none if that's tangled.
fn with_curves_kept(corners: [Point], tolerance: F64) -> List<Point>? {
  mesh = Mesh([with_clusters_merged(corners, tolerance)], rounding_per_tolerance * tolerance)
  ring = mesh.rings[0].map(corner => mesh.corners[corner])

  // A mesh splits an edge at any corner that lies on it, so a ring that touches itself comes to
  // some corner twice.
  touches_itself = Set.of(mesh.rings[0]).size < ring.size
  if ring.size < 3 or touches_itself or find_crossing(edges(ring)) is not none { return none }
  if signed_area(ring) < 0.0 { ring.reversed() } else { ring }
}

// Makes one corner of each run that fits within the tolerance. A longer run of close corners is a
// curve, and keeps them all.
fn with_clusters_merged(ring: [Point], tolerance: F64) -> List<Point> {
  gap = edges(ring).find_where(side => side.length() > tolerance) else return copy ring
  path = ring[gap + 1..] + ring[..gap + 1]

  var merged = List<Point>(), start = 0
  for at, corner in path {
    if path.get(at + 1) is some(next) and distance(corner, next) <= tolerance { continue }

    (run, middle) = (path[start..at + 1], midpoint(path[start], corner))
    if run.all(it => distance(middle, it) <= tolerance / 2.0) {
      merged.push(middle)
    } else {
      merged.extend(run)
    }

    start = at + 1
  }

  merged
}

fn check_gaps(frame: Frame, tolerance: F64) fails FrameError {
  var sides: List<(FramePart, Segment)> =
    edges(frame.outline).map(side => (FramePart.outline, side))
  for at, opening in frame.openings {
    for side in edges(opening) { sides.push((:opening(at), side)) }
  }

  index = Index(sides.map(((_, side)) => Bounds.along(side)))
  for (part, side) in sides {
    for at in index.overlapping(Bounds.along(side).grown(tolerance)) {
      (other_part, other) = sides[at]
      if other_part != part and side.is_near(other, tolerance) { fail :touching(part, other_part) }
    }
  }
}

// The parts don't meet, so any one corner of an opening shows where all of it is.
fn check_nesting(frame: Frame) fails FrameError {
  proved require every opening in frame.openings { opening.size > 0 }

  for at, opening in frame.openings {
    if not encloses(frame.outline, opening[0]) { fail :outside(at) }
  }

  index = Index(frame.openings.map(opening => Bounds.of(opening)))
  for inner, opening in frame.openings {
    for outer in index.overlapping(Bounds.at(opening[0])) {
      if outer != inner and encloses(frame.openings[outer], opening[0]) {
        fail :nested(inner, outer)
      }
    }
  }
}
