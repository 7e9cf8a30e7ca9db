// Goes around a polygon from a corner that its shape decides, however it's turned or listed. If
// the shape is symmetric, the way that it lies decides among the corners that match.

import ./geometry { Point, edge }
import ./rays { Meeting }

// The tour that goes clockwise is the one that the polygon's mirror image has counterclockwise.
pub type Tour {
  pub readonly is_clockwise: Bool,
  // The number that each ray would have, if the polygon were listed in the tour's order.
  pub readonly ray_numbers: List<Size>,
  // The corners that match the one where it starts. They're counted in the tour's direction, from
  // the one that's listed first.
  pub readonly leaders: List<Size>,
  // Each edge as it looks to someone who has just come along the one before.
  steps: List<Point>,
}

pub fn Tour.new(outline: [Point], is_clockwise: Bool, tolerance: F64) -> Tour {
  claim result.ray_numbers.size == 2 * outline.size

  steps = if is_clockwise { steps_around(mirrored(outline)) } else { steps_around(outline) }
  leaders = leading_corners(steps, tolerance)
  start = leftmost(leaders, if is_clockwise { backward(outline) } else { copy outline }, tolerance)
  Tour {
    is_clockwise,
    ray_numbers: numbers_from(start, 2 * outline.size, is_clockwise),
    leaders,
    steps: List.filled_by(steps.size, at => steps[(start + at) % steps.size]),
  }
}

// Numbers the rays in one direction around a polygon, from a corner that's counted that way too.
pub fn numbers_from(start: Size, ray_count: Size, is_clockwise: Bool) -> List<Size> {
  claim result.size == ray_count

  List<Size>.filled_by(ray_count, ray => {
    ((if is_clockwise { ray_count - 1 - ray } else { ray }) - 2 * start).floor_mod(ray_count)
  })
}

// Compares a polygon's two tours in dictionary order. Neither is first if the polygon is its own
// mirror image, to within the tolerance.
pub fn Tour.precedes(self, other: Tour, tolerance: F64) -> Bool {
  require @steps.size == other.steps.size

  for at, step in @steps {
    difference = step - other.steps[at]
    if difference.x.abs() > tolerance { return difference.x < 0.0 }
    if difference.y.abs() > tolerance { return difference.y < 0.0 }
  }

  false
}

// Orders meetings that tie. Ties are common, and if rounding or the order of the corners settled
// them, then two copies of one polygon could get different lines. So a tie goes to the edges that
// are fewest steps apart, and then to those that a tour comes to first. A ray that crosses both
// rays of an edge has no real tie, since the way by the nearer one is always shorter, so there the
// exact length decides. Only if it points straight at both does the rays' lean count.
internal inline fn rank(meeting: Meeting, ray_numbers: [Size]) -> (Int, (Int, Int), F64, Int) {
  proved require meeting.second_ray < ray_numbers.size

  (a, b) = (ray_numbers[meeting.first_ray], ray_numbers[meeting.second_ray])
  (first, second) = (min(a, b) / 2, max(a, b) / 2)
  steps = min(second - first, ray_numbers.size / 2 - (second - first))
  (steps, (first, second), meeting.length, a % 2 + b % 2)
}

// The image runs counterclockwise from the same corner, so its edges and rays are in reverse order.
fn mirrored(outline: [Point]) -> List<Point> {
  backward(outline).map(corner => Point { x: -corner.x, y: corner.y })
}

fn backward(outline: [Point]) -> List<Point> {
  List.filled_by(outline.size, at => outline[(outline.size - at) % outline.size])
}

fn steps_around(outline: [Point]) -> List<Point> {
  List.filled_by(outline.size, at => {
    (before, after) = (edge(outline, (at + outline.size - 1) % outline.size), edge(outline, at))
    ahead = before.vector() / before.length()
    Point { x: ahead.dot(after.vector()), y: ahead.cross(after.vector()) }
  })
}

// Picks the same corners of a shape, however it's turned or listed: those whose steps are first in
// dictionary order. There are several if it's symmetric. A step can be within the tolerance of two
// that aren't of each other, so each is compared with the least, and not with whichever was listed
// before it.
fn leading_corners(steps: [Point], tolerance: F64) -> List<Size> {
  claim result.all(corner => corner < steps.size)

  var leaders = List<Size>.filled_by(steps.size, corner => corner)
  for offset in 0..steps.size {
    for axis in 0..2 {
      var least = F64.infinity()
      for corner in leaders {
        least = min(least, steps[(corner + offset) % steps.size].component(axis))
      }

      leaders.retain(
        corner => steps[(corner + offset) % steps.size].component(axis) - least <= tolerance
      )
    }
  }

  leaders
}

// Returns the leftmost of the leaders, or the lowest of those that are within the tolerance of it.
fn leftmost(leaders: [Size], corners: [Point], tolerance: F64) -> Size {
  proved require leaders.all(at => at < corners.size)

  // There are only none if the polygon has no corners.
  first = leaders.min_by(at => corners[at].x) else return 0
  level = leaders.filter(at => corners[at].x - corners[first].x <= tolerance)
  level.min_by(at => corners[at].y) else first
}
