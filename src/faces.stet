// Traces the regions that a pattern's lines enclose.

import ./circuits { Circuit, circuits, walk_each_side_once }
import ./corners { keeps_shape, without_flat_corners }
import ./geometry { Point, Segment, encloses, signed_area }
import ./layout { Layout, are_below }
import ./nearby { Bounds, Index }

// A region that no line passes through. Its outline runs counterclockwise. A hole runs clockwise,
// around lines that are inside the face and don't touch its outline.
pub data Face { outline: List<Point>, holes: List<List<Point>> = [] } where outline.size >= 3

pub fn Face.area(self) -> F64 {
  signed_area(@outline) + @holes.sum(hole => signed_area(hole))
}

// Both sides of every segment are on exactly one circuit, and there's a face for each circuit that
// runs counterclockwise, and for nothing else.
pub spec fn are_all_traced(faces: [Face], segments: [Segment], tolerance: F64) -> Bool {
  opaque

  any all: List<Circuit> {
    walk_each_side_once(all, segments)
      and keep_shapes(faces, all.filter(it => it.is_around_face()), tolerance)
  }
}

spec fn keep_shapes(faces: [Face], borders: [Circuit], tolerance: F64) -> Bool {
  faces.size == borders.size
    and every at, face in faces { keeps_shape(face.outline, borders[at].corners, tolerance) }
}

// The layout's regions are the faces.
pub data Traced { faces: List<Face>, layout: Layout }

// The segments must meet only at their ends, and share the very same point there.
pub fn trace(take segments: List<Segment>, tolerance: F64) -> Traced {
  claim are_all_traced(result.faces, old segments, tolerance)
  claim identical(result.layout.segments, old segments)
  claim result.layout.region_count == result.faces.size

  var faces = List<Face>(), rims = List<Circuit>()
  var on_left = List<Size?>.filled(2 * segments.size, none)
  var found = circuits(segments)
  spec all = found
  spec borders = all.filter(it => it.is_around_face())
  for done, circuit in take found {
    invariant identical(
      faces.map(face => face.outline),
      all[..done].filter(it => it.is_around_face()).map(it => it.corners),
    )
    invariant every rim in rims {
      rim.corners.size > 0 and rim.walks.all(walk => walk < on_left.size)
    }

    invariant on_left.size == 2 * segments.size and are_below(on_left, faces.size)

    if circuit.is_around_face() {
      for walk in circuit.walks { on_left[walk] = faces.size }
      faces.push(Face { outline: circuit.corners })
    } else {
      rims.push(circuit)
    }
  }

  prove faces.size == borders.size
    and every at, face in faces { identical(face.outline, borders[at].corners) }
  index = Index(faces.map(face => Bounds.of(face.outline)))
  for rim in rims {
    invariant faces.size == borders.size
      and every at, face in faces { identical(face.outline, borders[at].corners) }
    invariant on_left.size == 2 * segments.size and are_below(on_left, faces.size)

    // A face that shares a corner with the rim is inside it.
    corner = rim.corners[0]
    around = index.overlapping(Bounds.at(corner)).filter(at => {
      not faces[at].outline.has(corner) and encloses(faces[at].outline, corner)
    })

    innermost = around.min_by(at => signed_area(faces[at].outline)) else continue
    faces[innermost].holes.push(without_flat_corners(rim.corners, tolerance))
    for walk in rim.walks { on_left[walk] = innermost }
  }

  for edit face in faces { face.outline = without_flat_corners(face.outline, tolerance) }
  prove keep_shapes(faces, borders, tolerance)
  Traced { layout: Layout(segments, on_left, faces.size), faces }
}
