// Walks around a polygon from a corner that its shape decides, however it's turned or listed.

import ./geometry { Point, edge }

// The walk that goes clockwise is the one that the polygon's mirror image has counterclockwise.
pub type Walk {
  // The number that each ray would have, if the polygon were listed as it's walked.
  pub readonly places: List<Size>,
  // Each edge as it looks to someone who has just walked along the one before.
  steps: List<Point>,
}

pub fn Walk.new(outline: [Point], is_clockwise: Bool, tolerance: F64) -> Walk {
  claim result.places.size == 2 * outline.size

  steps = if is_clockwise { steps_around(mirrored(outline)) } else { steps_around(outline) }
  start = leading_corner(steps, tolerance)
  ray_count = 2 * outline.size
  places = List<Size>.filled_by(ray_count, ray => {
    ((if is_clockwise { ray_count - 1 - ray } else { ray }) - 2 * start).floor_mod(ray_count)
  })

  Walk { places, steps: List.filled_by(steps.size, at => steps[(start + at) % steps.size]) }
}

// Compares a polygon's two walks in dictionary order. Neither is first if the polygon is its own
// mirror image, to within the tolerance.
pub fn Walk.precedes(self, other: Walk, tolerance: F64) -> Bool {
  require @steps.size == other.steps.size

  for at, step in @steps {
    difference = step - other.steps[at]
    if difference.x.abs() > tolerance { return difference.x < 0.0 }
    if difference.y.abs() > tolerance { return difference.y < 0.0 }
  }

  false
}

// The image runs counterclockwise from the same corner, so its edges and rays are in reverse order.
fn mirrored(outline: [Point]) -> List<Point> {
  List.filled_by(outline.size, at => {
    corner = outline[(outline.size - at) % outline.size]
    Point { x: -corner.x, y: corner.y }
  })
}

fn steps_around(outline: [Point]) -> List<Point> {
  List.filled_by(outline.size, at => {
    (before, after) = (edge(outline, (at + outline.size - 1) % outline.size), edge(outline, at))
    ahead = before.vector() / before.length()
    Point { x: ahead.dot(after.vector()), y: ahead.cross(after.vector()) }
  })
}

// Picks the same corner of a shape, up to its symmetry, however it's turned or listed: the one
// whose steps are first in dictionary order. A step can be within the tolerance of two that aren't
// of each other, so each is compared with the least, and not with whichever was listed before it.
fn leading_corner(steps: [Point], tolerance: F64) -> Size {
  var leaders = List<Size>.filled_by(steps.size, corner => corner)
  for offset in 0..steps.size {
    for axis in 0..2 {
      var least = F64.infinity()
      for corner in leaders {
        least = min(least, steps[(corner + offset) % steps.size].component(axis))
      }

      leaders.retain(
        corner => steps[(corner + offset) % steps.size].component(axis) - least <= tolerance
      )
    }
  }

  // Several are left if the shape is symmetric, and none only if it has no corners.
  leaders.first() else 0
}
