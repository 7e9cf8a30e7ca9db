// Traces the regions that a pattern's lines enclose.

import ./circuits { Circuit, circuits, walk_each_side_once }
import ./geometry { Point, Segment, distance, encloses, signed_area }
import ./nearby { Bounds, Index }

// A region that no line passes through. Its outline runs counterclockwise. A hole runs clockwise,
// around lines that are inside the face and don't touch its outline.
pub data Face { outline: List<Point>, holes: List<List<Point>> = [] } where outline.size >= 3

pub fn Face.area(self) -> F64 {
  signed_area(@outline) + @holes.sum(hole => signed_area(hole))
}

// Both sides of every segment are on exactly one circuit, and there's a face for each circuit that
// runs counterclockwise, and for nothing else.
pub spec fn are_all_traced(faces: [Face], segments: [Segment], tolerance: F64) -> Bool {
  opaque

  any all: List<Circuit> {
    walk_each_side_once(all, segments)
      and keep_shapes(faces, all.filter(it => it.is_around_face()), tolerance)
  }
}

spec fn keep_shapes(faces: [Face], borders: [Circuit], tolerance: F64) -> Bool {
  faces.size == borders.size
    and every at, face in faces { keeps_shape(face.outline, borders[at].corners, tolerance) }
}

// Each walk along a segment has a face on its left, unless that side is open to the outside. Walks
// are numbered as in a Circuit.
pub data Traced { faces: List<Face>, on_left: List<Size?> }

pub spec fn are_below(positions: [Size?], count: Int) -> Bool {
  every position in positions {
    if position is some(at) { at < count }
  }
}

// The segments must meet only at their ends, and share the very same point there.
pub fn trace(segments: [Segment], tolerance: F64) -> Traced {
  claim are_all_traced(result.faces, segments, tolerance)
  claim result.on_left.size == 2 * segments.size and are_below(result.on_left, result.faces.size)

  var faces = List<Face>(), rims = List<Circuit>()
  var on_left = List<Size?>.filled(2 * segments.size, none)
  var found = circuits(segments)
  spec all = found
  spec borders = all.filter(it => it.is_around_face())
  for done, circuit in take found {
    invariant identical(
      faces.map(face => face.outline),
      all[..done].filter(it => it.is_around_face()).map(it => it.corners),
    )
    invariant every rim in rims {
      rim.corners.size > 0 and rim.walks.all(walk => walk < on_left.size)
    }

    invariant on_left.size == 2 * segments.size and are_below(on_left, faces.size)

    if circuit.is_around_face() {
      for walk in circuit.walks { on_left[walk] = faces.size }
      faces.push(Face { outline: circuit.corners })
    } else {
      rims.push(circuit)
    }
  }

  prove faces.size == borders.size
    and every at, face in faces { identical(face.outline, borders[at].corners) }
  index = Index(faces.map(face => Bounds.of(face.outline)))
  for rim in rims {
    invariant faces.size == borders.size
      and every at, face in faces { identical(face.outline, borders[at].corners) }
    invariant on_left.size == 2 * segments.size and are_below(on_left, faces.size)

    // A face that shares a corner with the rim is inside it.
    corner = rim.corners[0]
    around = index.overlapping(Bounds.at(corner)).filter(at => {
      not faces[at].outline.has(corner) and encloses(faces[at].outline, corner)
    })

    innermost = around.min_by(at => signed_area(faces[at].outline)) else continue
    faces[innermost].holes.push(without_flat_corners(rim.corners, tolerance))
    for walk in rim.walks { on_left[walk] = innermost }
  }

  for edit face in faces { face.outline = without_flat_corners(face.outline, tolerance) }
  prove keep_shapes(faces, borders, tolerance)
  Traced { faces, on_left }
}

// Each corner of the outline is one of the circuit's, and each that was dropped is within the
// tolerance of a side.
spec fn keeps_shape(outline: [Point], circuit: [Point], tolerance: F64) -> Bool {
  opaque

  (every corner in outline {
    any it in circuit { identical(it, corner) }
  })
    and every corner in circuit {
      any at, start in outline {
        is_beside(corner, start, outline[(at + 1) % outline.size], tolerance)
      }
    }
}

spec fn is_beside(corner: Point, start: Point, end: Point, tolerance: F64) -> Bool {
  identical(corner, start) or not (Segment { start, end }.distance_to(corner) > tolerance)
}

// Where a line touches a face's side from outside, the circuit has a corner that the face's shape
// doesn't. Left in, it would keep the face from matching others of the same shape.
fn without_flat_corners(circuit: [Point], tolerance: F64) -> List<Point> {
  claim keeps_shape(result, circuit, tolerance)
  claim result.size >= min(circuit.size, 3)

  // The corner that's farthest from any other can't be in the middle of a side.
  first = circuit.find_max_by(corner => distance(circuit[0], corner)) else return []
  path = circuit[first..] + circuit[..first + 1]

  var kept: List<Point> = [path[0]], last_kept = 0
  for at in 1..path.size - 1 {
    invariant 0 <= last_kept < at and kept.size > 0
    invariant identical(kept[0], path[0]) and identical(kept[kept.size - 1], path[last_kept])
    invariant every corner in kept {
      any it in path { identical(it, corner) }
    }

    invariant every done in 0..last_kept {
      any side in 0..kept.size - 1 { is_beside(path[done], kept[side], kept[side + 1], tolerance) }
    }

    invariant every done in last_kept..at {
      is_beside(path[done], path[last_kept], path[at], tolerance)
    }

    shortcut = Segment { start: path[last_kept], end: path[at + 1] }
    if path[last_kept + 1..at + 1].any(corner => shortcut.distance_to(corner) > tolerance) {
      kept.push(path[at])
      last_kept = at
    }
  }

  prove every done in 0..path.size - 1 {
    any at, start in kept {
      is_beside(path[done], start, kept[(at + 1) % kept.size], tolerance)
    }
  }

  prove every at, corner in circuit {
    identical(corner, path[if at < first { at + circuit.size - first } else { at - first }])
  }

  // A sliver about as thin as the tolerance needs its corners to have any area.
  if kept.size < 3 { copy circuit } else { kept }
}
