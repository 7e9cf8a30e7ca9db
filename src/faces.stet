// Traces the regions that a pattern's lines enclose.

import ./geometry { Point, Segment, distance, encloses, signed_area }
import ./nearby { Bounds, Index }

// A region that no line passes through. Its outline runs counterclockwise. A hole runs clockwise,
// around lines that are inside the face and don't touch its outline.
pub data Face { outline: List<Point>, holes: List<List<Point>> = [] }

pub fn Face.area(self) -> F64 {
  signed_area(@outline) + @holes.sum(hole => signed_area(hole))
}

// The segments must meet only at their ends, and share the very same point there.
pub fn trace(segments: [Segment], tolerance: F64) -> List<Face> {
  var faces = List<Face>(), rims = List<List<Point>>()
  for circuit in take circuits(segments) {
    // A circuit runs clockwise if it goes around the outside of some connected lines.
    if signed_area(circuit) > 0.0 {
      faces.push(Face { outline: circuit })
    } else {
      rims.push(circuit)
    }
  }

  index = Index(faces.map(face => Bounds.of(face.outline)))
  for rim in rims {
    // A face that shares a corner with the rim is inside it.
    around = index.overlapping(Bounds.of([rim[0]])).filter(at => {
      not faces[at].outline.has(rim[0]) and encloses(faces[at].outline, rim[0])
    })

    innermost = around.min_by(at => signed_area(faces[at].outline)) else continue
    faces[innermost].holes.push(without_flat_corners(rim, tolerance))
  }

  for edit face in faces { face.outline = without_flat_corners(face.outline, tolerance) }
  faces
}

// Walks along each side of each segment once, always turning as far left as possible. Walk 2i goes
// forward along segment i, and walk 2i + 1 goes back.
fn circuits(segments: [Segment]) -> List<List<Point>> {
  starts = segments.flat_map(segment => [segment.start, segment.end])
  next = left_turns(starts)

  var found = List<List<Point>>(), is_walked = List.filled(starts.size, false)
  for first in 0..starts.size {
    var circuit = List<Point>(), walk = first
    while not is_walked[walk] {
      is_walked[walk] = true
      circuit.push(starts[walk])
      walk = next[walk]
    }

    if not circuit.is_empty() { found.push(circuit) }
  }

  found
}

// Returns the walk that follows each walk.
fn left_turns(starts: [Point]) -> List<Size> {
  var leaving = Map<(u64, u64), List<Size>>()
  for walk, start in starts {
    // Adding 0 turns -0 into 0, which is the same place but has different bits.
    leaving.get_or_insert(((start.x + 0.0).bits(), (start.y + 0.0).bits()), []).push(walk)
  }

  var next = List<Size>.filled(starts.size, 0)
  for _, walks in leaving {
    counterclockwise = walks.sorted_by(walk => {
      direction = starts[opposite(walk)] - starts[walk]
      direction.y.atan2(direction.x)
    })

    for at, walk in counterclockwise {
      next[opposite(counterclockwise[(at + 1) % walks.size])] = walk
    }
  }

  next
}

fn opposite(walk: Size) -> Size { walk ^ 1 }

// Where a line touches a face's side from outside, the circuit has a corner that the face's shape
// doesn't. Left in, it would keep the face from matching others of the same shape.
fn without_flat_corners(circuit: [Point], tolerance: F64) -> List<Point> {
  // The corner that's farthest from any other can't be in the middle of a side.
  first = circuit.find_max_by(corner => distance(circuit[0], corner)) else return []
  path = circuit[first..] + circuit[..first + 1]

  var kept: List<Point> = [path[0]], last_kept = 0
  for at in 1..path.size - 1 {
    shortcut = Segment { start: path[last_kept], end: path[at + 1] }
    if path[last_kept + 1..at + 1].any(corner => shortcut.distance_to(corner) > tolerance) {
      kept.push(path[at])
      last_kept = at
    }
  }

  // A sliver about as thin as the tolerance needs its corners to have any area.
  if kept.size < 3 { copy circuit } else { kept }
}
