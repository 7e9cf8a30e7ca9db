// Joins polygons that were given separately, so that neighbors share their corners and edges
// exactly.

import ./geometry { Point, Segment, distance }
import ./nearby { Bounds, Index }

// Each ring lists one polygon's corners, as positions in `corners`.
pub data Mesh { corners: List<Point>, rings: List<List<Size>> }

pub fn Mesh.outline(self, polygon: Size) -> List<Point> {
  @rings[polygon].map(corner => @corners[corner])
}

// Merges corners that are within the tolerance, and splits each edge at the corners that lie on it.
pub fn join(polygons: [List<Point>], tolerance: F64) -> Mesh {
  (corners, corner_of) = weld(polygons.flat_map(polygon => polygon), tolerance)
  index = index_of(corners)

  var rings = List<List<Size>>(), start = 0
  for polygon in polygons {
    given = corner_of[start..start + polygon.size]
    start += polygon.size

    var ring = List<Size>()
    for at, from in given {
      to = given[(at + 1) % given.size]
      if from == to { continue }
      ring.push(from)
      ring.append(points_between(corners, index, from, to, tolerance))
    }

    rings.push(ring)
  }

  Mesh { corners, rings }
}

pub fn index_of(points: [Point]) -> Index { Index(points.map(point => Bounds.of([point]))) }

// Drops each point that's within the tolerance of an earlier one that was kept. Returns the points
// that were kept, and for each given point, the position of the one that stands for it.
pub fn weld(points: [Point], tolerance: F64) -> (List<Point>, List<Size>) {
  index = index_of(points)
  var kept = List<Point>(), stand_ins = List<Size?>.filled(points.size, none)
  for at, point in points {
    if stand_ins[at] is not none { continue }
    for other in index.overlapping(Bounds.of([point]).grown(tolerance)) {
      if stand_ins[other] is none and distance(point, points[other]) <= tolerance {
        stand_ins[other] = kept.size
      }
    }

    kept.push(point)
  }

  (kept, stand_ins.map(stand_in => stand_in else panic("a finite point is near itself")))
}

// Returns the other points that lie on the segment between two of them, in order along it.
pub fn points_between(
  points: [Point],
  index: Index,
  from: Size,
  to: Size,
  tolerance: F64,
) -> List<Size> {
  // Neighbors run along their shared edge in opposite directions, and must get the same answer.
  segment = Segment { start: points[min(from, to)], end: points[max(from, to)] }

  var between = index.overlapping(Bounds.of([segment.start, segment.end]).grown(tolerance))
  between.retain(at => at != from and at != to and segment.distance_to(points[at]) <= tolerance)
  between.sort_by(at => segment.fraction_at(points[at]))
  if from > to { between.reverse() }
  between
}

// Returns the positions of two segments that pass through each other, the lower first.
pub fn find_crossing(segments: [Segment]) -> (Size, Size)? {
  bounds = segments.map(segment => Bounds.of([segment.start, segment.end]))
  index = Index(bounds)
  for at, segment in segments {
    for other in index.overlapping(bounds[at]) {
      if other > at and segment.crossing(segments[other]) is not none { return (at, other) }
    }
  }

  none
}
