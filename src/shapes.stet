// Decides whether two faces have the same shape and size.

import ./faces { Face }
import ./geometry { Point, centroid, distance, heading }
import ./nearby { Bounds, Index }

// Says whether a piece with this shape can be slid and turned, and if allowed turned over, so that
// each of its corners is within the tolerance of the face's. Their holes have to agree too.
pub fn fits(shape: Face, face: Face, tolerance: F64, can_flip: Bool) -> Bool {
  claim if result { matches(shape, face, tolerance, can_flip) }

  fits_face_up(shape, face, tolerance)
    or (can_flip and fits_face_up(flipped(shape), face, tolerance))
}

// What it means for faces to match. This shares no code with the search that `fits` makes.
pub spec fn matches(shape: Face, face: Face, tolerance: F64, can_flip: Bool) -> Bool {
  opaque

  can_be_laid_on(shape, face, tolerance)
    or (can_flip and any back: Face {
      is_back_of(back, shape) and can_be_laid_on(back, face, tolerance)
    })
}

spec fn can_be_laid_on(shape: Face, face: Face, tolerance: F64) -> Bool {
  any motion: Motion {
    is_rigid(motion) and lays_face(motion, shape, face, tolerance)
  }
}

spec fn is_rigid(motion: Motion) -> Bool {
  any radians: F64 {
    identical(motion.turn, Point { x: radians.cos(), y: radians.sin() })
  }
}

spec fn lays_face(motion: Motion, shape: Face, face: Face, tolerance: F64) -> Bool {
  lays_ring(motion, shape.outline, face.outline, tolerance)
    and shape.holes.size == face.holes.size
    and lays_holes(motion, shape.holes, face.holes, tolerance)
}

spec fn lays_holes(
  motion: Motion,
  holes: [List<Point>],
  targets: [List<Point>],
  tolerance: F64,
) -> Bool {
  (every hole in holes {
    any target in targets { lays_ring(motion, hole, target, tolerance) }
  })
    and every target in targets {
      any hole in holes { lays_ring(motion, hole, target, tolerance) }
    }
}

spec fn lays_ring(motion: Motion, ring: [Point], target: [Point], tolerance: F64) -> Bool {
  any shift in 0..target.size { lays_corners(motion, ring, target, shift, tolerance) }
}

spec fn lays_corners(
  motion: Motion,
  ring: [Point],
  target: [Point],
  shift: Int,
  tolerance: F64,
) -> Bool {
  ring.size == target.size and every at, corner in ring {
    (
      target[(at + shift) % target.size] - (motion.to + (corner - motion.from).rotate(motion.turn))
    ).length() <= tolerance
  }
}

spec fn is_back_of(back: Face, front: Face) -> Bool {
  is_mirror_image(back.outline, front.outline)
    and back.holes.size == front.holes.size
    and every at, hole in back.holes { is_mirror_image(hole, front.holes[at]) }
}

spec fn is_mirror_image(image: [Point], ring: [Point]) -> Bool {
  image.size == ring.size and every at, corner in ring {
    identical(image[ring.size - 1 - at], Point { x: -corner.x, y: corner.y })
  }
}

fn flipped(face: Face) -> Face {
  claim is_back_of(result, face)

  Face { outline: mirrored(face.outline), holes: face.holes.map(hole => mirrored(hole)) }
}

// Mirroring changes an outline's direction, and reversing it changes that back.
fn mirrored(outline: [Point]) -> List<Point> {
  outline.reversed().map(corner => Point { x: -corner.x, y: corner.y })
}

// Turns points around `from`, and then slides `from` to `to`. The turn is a cosine and a sine.
type Motion { from: Point, turn: Point, to: Point }

fn Motion.move(self, point: Point) -> Point { @to + (point - @from).rotate(@turn) }

fn fits_face_up(shape: Face, face: Face, tolerance: F64) -> Bool {
  claim if result { can_be_laid_on(shape, face, tolerance) }

  if shape.outline.size != face.outline.size or shape.holes.size != face.holes.size { return false }

  (from, to) = (centroid(shape.outline), centroid(face.outline))
  first_radius = distance(from, shape.outline[0])
  for shift, corner in face.outline {
    if not distance(to, corner).is_near(first_radius, tolerance) { continue }

    // This is the turn that leaves the least squared distance between the corners.
    var total = Point { x: 0.0, y: 0.0 }
    for at, own in shape.outline {
      (before, after) = (own - from, face.outline[(at + shift) % face.outline.size] - to)
      total += Point { x: before.dot(after), y: before.cross(after) }
    }

    // Normalizing the total would square it, which overflows or vanishes at extreme sizes.
    motion = Motion { from, turn: heading(total.y.atan2(total.x).to_degrees()), to }
    if motion.carries(shape.outline, face.outline, shift, tolerance)
        and motion.carries_holes(shape.holes, face.holes, tolerance) {
      prove is_rigid(motion) and lays_face(motion, shape, face, tolerance)
      return true
    }
  }

  false
}

// Says whether each corner lands on the target's corner that's `shift` places further on.
fn Motion.carries(self, outline: [Point], target: [Point], shift: Size, tolerance: F64) -> Bool {
  claim result == lays_corners(self, outline, target, shift, tolerance)

  if outline.size != target.size { return false }
  for at, corner in outline {
    if not (distance(@move(corner), target[(at + shift) % target.size]) <= tolerance) {
      return false
    }
  }

  true
}

fn Motion.carries_to(self, outline: [Point], target: [Point], tolerance: F64) -> Bool {
  claim result == lays_ring(self, outline, target, tolerance)

  for shift in 0..target.size {
    if @carries(outline, target, shift, tolerance) { return true }
  }

  false
}

// Says whether each hole lands on a target, and each target has a hole land on it.
fn Motion.carries_holes(
  self,
  holes: [List<Point>],
  targets: [List<Point>],
  tolerance: F64,
) -> Bool {
  claim if result { lays_holes(self, holes, targets, tolerance) }

  if holes.is_empty() { return targets.is_empty() }

  index = Index(targets.map(target => Bounds.of(target)))
  var is_covered = List.filled(targets.size, false)
  for done, hole in holes {
    invariant every earlier in 0..done {
      any target in targets { lays_ring(self, holes[earlier], target, tolerance) }
    }

    invariant every at, target in targets {
      not is_covered[at] or any it in holes { lays_ring(self, it, target, tolerance) }
    }

    area = Bounds.of(hole.map(corner => @move(corner))).grown(tolerance)
    under = index.overlapping(area).filter(at => @carries_to(hole, targets[at], tolerance))
    if under.is_empty() { return false }
    for at in under { is_covered[at] = true }
  }

  not is_covered.has(false)
}
