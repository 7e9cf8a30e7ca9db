// Welds polygons that were given separately, so that neighbors share their corners and edges
// exactly.

import ./geometry { Point }
import ./nearby { Index }
import ./points { are_apart, index_of, is_index_of, is_stand_in, points_between, weld }

// Each ring lists one polygon's corners, as positions in `corners`.
pub data Mesh { corners: List<Point>, rings: List<List<Size>> }

pub spec fn Mesh.is_in_range(self) -> Bool {
  every ring in @rings {
    every corner in ring { corner < @corners.size }
  }
}

// Merges corners that are within the tolerance, and splits each edge at the corners that lie on it.
pub fn Mesh.new(polygons: [List<Point>], tolerance: F64) -> Mesh {
  claim result.rings.size == polygons.size and result.is_in_range()
  claim are_apart(result.corners, tolerance)
  claim every at, polygon in polygons { polygon.size > 0 or result.rings[at].is_empty() }
  claim every at, polygon in polygons {
    result.rings[at].is_empty() or every point in polygon {
      result.rings[at].any(corner => is_stand_in(result.corners, corner, point, tolerance))
    }
  }

  points = polygons.flat_map(polygon => polygon)
  (corners, corner_of) = weld(points, tolerance)
  index = index_of(corners)

  var rings = List<List<Size>>(), start = 0
  for at, polygon in polygons {
    invariant rings.size == at and 0 <= start <= points.size
    invariant identical(points[start..], polygons[at..].flat_map(it => it))

    invariant every done, ring in rings {
      ring.is_empty() or every point in polygons[done] {
        ring.any(corner => is_stand_in(corners, corner, point, tolerance))
      }
    }

    given = corner_of[start..start + polygon.size]
    rings.push(ring_through(given, corners, index, tolerance))
    start += polygon.size
  }

  Mesh { corners, rings }
}

// Returns the given corners without repeats, and with the others that lie on the edges between
// them.
fn ring_through(given: [Size], corners: [Point], index: Index, tolerance: F64) -> List<Size> {
  proved require given.all(corner => corner < corners.size)
  proved require is_index_of(index, corners)

  claim result.all(corner => corner < corners.size)
  claim given.size > 0 or result.is_empty()
  claim result.is_empty() or given.all(corner => result.has(corner))

  var ring = List<Size>()
  for at, from in given {
    spec here = given.get(at) else given.first()

    invariant given.first() == (ring.first() else here)
    invariant every done in 0..at { ring.has(given[done]) or here == given[done] }

    to = given[(at + 1) % given.size]
    if from == to { continue }
    ring.push(from)
    ring.append(points_between(corners, index, from, to, tolerance))
  }

  ring
}
