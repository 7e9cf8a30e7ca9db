// Chooses which of a polygon's rays to pair.

import ./geometry { Point, edge }
import ./rays { Meeting }

// The chosen meetings use no ray twice, and any other was only passed over because one of its rays
// went to a meeting that's no longer, to within the tolerance.
pub spec fn is_shortest_first(chosen: [Meeting], meetings: [Meeting], tolerance: F64) -> Bool {
  opaque

  (every pair in chosen {
    any meeting in meetings { identical(pair, meeting) }
  })
    and (every ray: Int { uses_of(ray, chosen) <= 1 })
    and every meeting in meetings {
      any pair in chosen {
        share_ray(pair, meeting) and pair.length <= meeting.length + tolerance
      }
    }
}

pub spec fn uses_of(ray: Int, pairs: [Meeting]) -> Int { pairs.count(pair => pair.has_ray(ray)) }

spec fn share_ray(a: Meeting, b: Meeting) -> Bool {
  a.has_ray(b.first_ray) or a.has_ray(b.second_ray)
}

spec fn is_in_order(meetings: [Meeting], tolerance: F64) -> Bool {
  every later, meeting in meetings {
    every at in 0..=later { meetings[at].length <= meeting.length + tolerance }
  }
}

// Some shortest-first choice of these meetings leaves a ray without a partner.
pub spec fn strands_a_ray(ray_count: Int, meetings: [Meeting], tolerance: F64) -> Bool {
  opaque

  any chosen: List<Meeting> {
    is_shortest_first(chosen, meetings, tolerance)
      and any ray in 0..ray_count { uses_of(ray, chosen) == 0 }
  }
}

// Pairs all of a polygon's rays, shortest meeting first. Returns none if a ray is left over.
internal fn pair_up(outline: [Point], meetings: [Meeting], tolerance: F64) -> List<Meeting>? {
  proved require tolerance.is_finite() and tolerance >= 0.0
  proved require every meeting in meetings {
    meeting.second_ray < 2 * outline.size and meeting.length >= 0.0
  }

  claim match result {
    some(pairs) => is_shortest_first(pairs, meetings, tolerance)
      and every ray in 0..2 * outline.size { uses_of(ray, pairs) == 1 }
    none => strands_a_ray(2 * outline.size, meetings, tolerance)
  }

  offered = shortest_first(outline, meetings, tolerance)
  (chosen, is_paired) = take_in_turn(2 * outline.size, offered)
  prove is_shortest_first(chosen, meetings, tolerance)
  if is_paired.has(false) { none } else { chosen }
}

// Takes each meeting in turn if both of its rays are still free. Returns those that were taken, and
// whether each ray is in one of them.
fn take_in_turn(ray_count: Size, meetings: [Meeting]) -> (List<Meeting>, List<Bool>) {
  proved require every meeting in meetings { meeting.second_ray < ray_count }

  claim result.1.size == ray_count
  claim every ray: Int {
    uses_of(ray, result.0) == if result.1.get(ray) == true { 1 } else { 0 }
  }

  claim every pair in result.0 {
    any meeting in meetings { identical(pair, meeting) }
  }

  claim every later, meeting in meetings {
    any at in 0..=later {
      share_ray(meetings[at], meeting) and any pair in result.0 { identical(pair, meetings[at]) }
    }
  }

  var is_paired = List.filled(ray_count, false), chosen = List<Meeting>()
  for done, meeting in meetings {
    invariant every ray: Int {
      uses_of(ray, chosen) == if is_paired.get(ray) == true { 1 } else { 0 }
    }

    invariant every pair in chosen {
      any at in 0..done { identical(pair, meetings[at]) }
    }

    invariant every later in 0..done {
      any at in 0..=later {
        share_ray(meetings[at], meetings[later])
          and any pair in chosen { identical(pair, meetings[at]) }
      }
    }

    if is_paired[meeting.first_ray] or is_paired[meeting.second_ray] { continue }

    is_paired[meeting.first_ray] = true
    is_paired[meeting.second_ray] = true
    chosen.push(meeting)
  }

  (chosen, is_paired)
}

// Sorts a polygon's meetings by length. Ties are common, and if rounding or the order of the
// corners settled them, then two copies of one polygon could get different lines. So a tie goes to
// the edges that are fewest steps apart, and then to the first from a corner that the shape
// decides. A ray that crosses both rays of an edge has no real tie, since the way by the nearer one
// is always shorter, so there the exact length decides.
fn shortest_first(outline: [Point], meetings: [Meeting], tolerance: F64) -> List<Meeting> {
  proved require tolerance.is_finite() and tolerance >= 0.0
  proved require every meeting in meetings {
    meeting.second_ray < 2 * outline.size and meeting.length >= 0.0
  }

  claim is_permutation(result, meetings)
  claim is_in_order(result, tolerance)

  by_length = meetings.sorted_by(meeting => meeting.length)
  var ranked = List<(F64, Meeting)>(), tied_length = -F64.infinity()
  for at, meeting in by_length {
    invariant identical(ranked.map(entry => entry.1), by_length[..at])
    invariant every later in at..by_length.size { tied_length <= by_length[later].length }
    invariant every entry in ranked { entry.0 <= entry.1.length <= entry.0 + tolerance }

    if meeting.length > tied_length + tolerance { tied_length = meeting.length }
    ranked.push((tied_length, meeting))
  }

  start = leading_corner(outline, tolerance)
  ranked.sort_by(((length, meeting)) => {
    steps = meeting.second_ray / 2 - meeting.first_ray / 2
    first = (meeting.first_ray / 2 - start).floor_mod(outline.size)
    second = (meeting.second_ray / 2 - start).floor_mod(outline.size)
    edges = (min(first, second), max(first, second))
    (length, min(steps, outline.size - steps), edges, meeting.length)
  })

  prove every entry in ranked { entry.0 <= entry.1.length <= entry.0 + tolerance }
  prove every later, entry in ranked {
    every at in 0..=later { ranked[at].0 <= entry.0 }
  }

  prove every later, entry in ranked {
    every at in 0..=later { ranked[at].1.length <= entry.1.length + tolerance }
  } by {
    sums_keep_order(ranked[at].0, entry.1.length, tolerance)
  }

  ranked.map(((_, meeting)) => meeting)
}

proof fn sums_keep_order(low: F64, high: F64, extra: F64) {
  require low <= high and extra.is_finite()

  claim low + extra <= high + extra
}

// Picks the same corner of a shape, up to its symmetry, however it's turned or listed.
fn leading_corner(outline: [Point], tolerance: F64) -> Size {
  // Each edge as it looks to someone who has just walked along the one before.
  steps = List.filled_by(outline.size, at => {
    (before, after) = (edge(outline, (at + outline.size - 1) % outline.size), edge(outline, at))
    ahead = before.vector() / before.length()
    Point { x: ahead.dot(after.vector()), y: ahead.cross(after.vector()) }
  })

  var leader = 0
  for corner in 1..steps.size {
    if walk_precedes(steps, corner, leader, tolerance) { leader = corner }
  }

  leader
}

// Compares the walks around a polygon from two of its corners, in dictionary order.
fn walk_precedes(steps: [Point], a: Size, b: Size, tolerance: F64) -> Bool {
  for offset in 0..steps.size {
    difference = steps[(a + offset) % steps.size] - steps[(b + offset) % steps.size]
    if difference.x.abs() > tolerance { return difference.x < 0.0 }
    if difference.y.abs() > tolerance { return difference.y < 0.0 }
  }

  false
}
