// Chooses which of a polygon's rays to pair.

import ./geometry { Point, edge }
import ./rays { Meeting }

// Takes each meeting in turn if both of its rays are still free. Returns none if a ray is left
// over.
pub fn pair_up(ray_count: Size, meetings: [Meeting]) -> List<Meeting>? {
  claim if result is some(pairs) {
    every ray in 0..ray_count {
      pairs.count(pair => pair.first_ray == ray or pair.second_ray == ray) == 1
    }
  }

  claim if result is some(pairs) {
    every pair in pairs { pair.second_ray < ray_count }
  }

  var is_paired = List.filled(ray_count, false), chosen = List<Meeting>()
  for meeting in meetings {
    invariant every ray in 0..ray_count {
      chosen.count(pair => pair.first_ray == ray or pair.second_ray == ray)
        == if is_paired[ray] { 1 } else { 0 }
    }

    if is_paired[meeting.first_ray] or is_paired[meeting.second_ray] { continue }
    is_paired[meeting.first_ray] = true
    is_paired[meeting.second_ray] = true
    chosen.push(meeting)
  }

  if is_paired.has(false) { none } else { chosen }
}

// Sorts a polygon's meetings by length. Ties are common, and if rounding or the order of the
// corners settled them, then two copies of one polygon could get different lines. So a tie goes to
// the rays whose edges are fewest steps apart, and then to the first from a corner that the shape
// decides.
pub fn shortest_first(outline: [Point], meetings: [Meeting], tolerance: F64) -> List<Meeting> {
  var ranked = List<(F64, Meeting)>(), tied_length = -F64.infinity()
  for meeting in meetings.sorted_by(meeting => meeting.length) {
    if meeting.length > tied_length + tolerance { tied_length = meeting.length }
    ranked.push((tied_length, meeting))
  }

  start = 2 * leading_corner(outline, tolerance)
  ranked.sort_by(((length, meeting)) => {
    steps = meeting.second_ray / 2 - meeting.first_ray / 2
    first = (meeting.first_ray - start).floor_mod(2 * outline.size)
    second = (meeting.second_ray - start).floor_mod(2 * outline.size)
    (length, min(steps, outline.size - steps), min(first, second), max(first, second))
  })

  ranked.map(((_, meeting)) => meeting)
}

// Picks the same corner of a shape, up to its symmetry, however it's turned or listed.
fn leading_corner(outline: [Point], tolerance: F64) -> Size {
  // Each edge as it looks to someone who has just walked along the one before.
  steps = List.filled_by(outline.size, at => {
    (before, after) = (edge(outline, (at + outline.size - 1) % outline.size), edge(outline, at))
    ahead = before.vector() / before.length()
    Point { x: ahead.dot(after.vector()), y: ahead.cross(after.vector()) }
  })

  var leader = 0
  for corner in 1..steps.size {
    if walk_precedes(steps, corner, leader, tolerance) { leader = corner }
  }

  leader
}

// Compares the walks around a polygon from two of its corners, in dictionary order.
fn walk_precedes(steps: [Point], a: Size, b: Size, tolerance: F64) -> Bool {
  for offset in 0..steps.size {
    difference = steps[(a + offset) % steps.size] - steps[(b + offset) % steps.size]
    if difference.x.abs() > tolerance { return difference.x < 0.0 }
    if difference.y.abs() > tolerance { return difference.y < 0.0 }
  }

  false
}
