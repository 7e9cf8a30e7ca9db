// Chooses which of a polygon's rays to pair.

import ./geometry { Point }
import ./listing { Way, in_listed_order }
import ./rays { Meeting }
import ./tours { Tour, rank }

// The chosen meetings use no ray twice, and any other was only passed over because one of its rays
// went to a meeting that's no longer, to within the tolerance.
pub spec fn is_shortest_first(chosen: [Meeting], meetings: [Meeting], tolerance: F64) -> Bool {
  opaque

  (every pair in chosen {
    any meeting in meetings { identical(pair, meeting) }
  })
    and (every ray: Int { uses_of(ray, chosen) <= 1 })
    and every meeting in meetings {
      any pair in chosen {
        share_ray(pair, meeting) and pair.length <= meeting.length + tolerance
      }
    }
}

pub spec fn uses_of(ray: Int, pairs: [Meeting]) -> Int { pairs.count(pair => pair.has_ray(ray)) }

spec fn share_ray(a: Meeting, b: Meeting) -> Bool {
  a.has_ray(b.first_ray) or a.has_ray(b.second_ray)
}

spec fn is_among(meeting: Meeting, meetings: [Meeting]) -> Bool {
  any it in meetings { identical(meeting, it) }
}

// The ties hold just these meetings, and in order of length, to within the tolerance.
spec fn are_ties_of(ties: [List<Meeting>], meetings: [Meeting], tolerance: F64) -> Bool {
  (every tie in ties {
    every meeting in tie { is_among(meeting, meetings) }
  })
    and (every meeting in meetings {
      any tie in ties { is_among(meeting, tie) }
    })
    and every later, tie in ties {
      every at in 0..=later {
        every a in ties[at] {
          every b in tie { a.length <= b.length + tolerance }
        }
      }
    }
}

// Some shortest-first choice of these meetings leaves a ray without a partner.
pub spec fn strands_a_ray(ray_count: Int, meetings: [Meeting], tolerance: F64) -> Bool {
  opaque

  any chosen: List<Meeting> {
    is_shortest_first(chosen, meetings, tolerance)
      and any ray in 0..ray_count { uses_of(ray, chosen) == 0 }
  }
}

// Pairs all of a polygon's rays, shortest meeting first. Its ties are settled in two ways, by a
// tour in each direction, so that its mirror image has the same choices. Returns those that leave
// no ray over, with the one to prefer first.
internal fn pair_up(outline: [Point], meetings: [Meeting], tolerance: F64) -> List<List<Meeting>> {
  proved require tolerance.is_finite() and tolerance >= 0.0
  proved require every meeting in meetings {
    meeting.second_ray < 2 * outline.size and meeting.length >= 0.0
  }

  claim every pairs in result {
    is_shortest_first(pairs, meetings, tolerance)
      and every ray in 0..2 * outline.size { uses_of(ray, pairs) == 1 }
  }

  claim result.size == 2 or strands_a_ray(2 * outline.size, meetings, tolerance)

  ties = ties_in(meetings, tolerance)
  forward = Tour(outline, is_clockwise: false, tolerance)
  backward = Tour(outline, is_clockwise: true, tolerance)

  // The shape decides which to prefer, or mirror images would prefer different ones.
  var tours = [forward, backward]
  if tours[1].precedes(tours[0], tolerance) { tours.swap(0, 1) }

  var ways = List<Way>()
  for done, tour in take tours {
    invariant ways.size == done or strands_a_ray(2 * outline.size, meetings, tolerance)
    invariant every way in ways {
      way.tour.ray_numbers.size == 2 * outline.size
        and pairs_all(way.pairs, 2 * outline.size, meetings, tolerance)
    }

    (pairs, is_paired) = settle(ties, tour.ray_numbers)
    prove is_shortest_first(pairs, meetings, tolerance)
    if not is_paired.has(false) { ways.push(Way { tour, pairs }) }
  }

  listed = in_listed_order(ways, ties)
  prove every pairs in listed {
    every way in ways {
      if is_permutation(pairs, way.pairs) {
        pairs_all(pairs, 2 * outline.size, meetings, tolerance)
      }
    }
  } by {
    order_is_ignored(pairs, way.pairs, meetings, tolerance)
  }

  listed
}

spec fn pairs_all(pairs: [Meeting], ray_count: Int, meetings: [Meeting], tolerance: F64) -> Bool {
  is_shortest_first(pairs, meetings, tolerance)
    and every ray in 0..ray_count { uses_of(ray, pairs) == 1 }
}

proof fn order_is_ignored(pairs: [Meeting], given: [Meeting], meetings: [Meeting], tolerance: F64) {
  claim if is_permutation(pairs, given) {
    every ray: Int { uses_of(ray, pairs) == uses_of(ray, given) }
  }

  claim if is_permutation(pairs, given) and is_shortest_first(given, meetings, tolerance) {
    is_shortest_first(pairs, meetings, tolerance)
  }
}

// Sorts meetings by length. The shortest ties with all that are within the tolerance of it, and
// then so does the shortest of the rest.
fn ties_in(meetings: [Meeting], tolerance: F64) -> List<List<Meeting>> {
  proved require tolerance.is_finite() and tolerance >= 0.0
  proved require every meeting in meetings { meeting.length >= 0.0 }

  claim are_ties_of(result, meetings, tolerance)

  by_length = meetings.sorted_by(meeting => meeting.length)
  var ties = List<List<Meeting>>(), start = 0
  while start < by_length.size {
    invariant are_ties_of(ties, by_length[..start], tolerance)

    limit = by_length[start].length + tolerance
    var end = start + 1
    while end < by_length.size and by_length[end].length <= limit {
      invariant every at in start..end { by_length[at].length <= limit }

      end += 1
    }

    prove every later in start..end {
      every at in 0..end { by_length[at].length <= by_length[later].length + tolerance }
    } by {
      sums_keep_order(by_length[start].length, by_length[later].length, tolerance)
    }

    ties.push(copy by_length[start..end])
    start = end
  }

  ties
}

// Settles each tie in turn. Returns the meetings that were taken, and whether each ray is in one.
fn settle(ties: [List<Meeting>], ray_numbers: [Size]) -> (List<Meeting>, List<Bool>) {
  proved require every tie in ties {
    every meeting in tie { meeting.second_ray < ray_numbers.size }
  }

  claim result.1.size == ray_numbers.size
  claim every ray: Int { uses_of(ray, result.0) == mark_of(ray, result.1) }
  claim every pair in result.0 {
    any tie in ties { is_among(pair, tie) }
  }

  claim every later, tie in ties {
    every meeting in tie { is_settled(meeting, result.0, ties, later) }
  }

  var is_paired = List.filled(ray_numbers.size, false), chosen = List<Meeting>()
  for done, tie in ties {
    invariant every ray: Int { uses_of(ray, chosen) == mark_of(ray, is_paired) }
    invariant every pair in chosen {
      any at in 0..done { is_among(pair, ties[at]) }
    }

    // Each meeting of an earlier tie has lost a ray, to that tie or one before it.
    invariant every later in 0..done {
      every meeting in ties[later] { is_settled(meeting, chosen, ties, later) }
    }

    open = still_open(tie, is_paired, ray_numbers)
    chosen.append(take_in_turn(open, edit is_paired))
    prove every meeting in tie { not are_free(meeting, is_paired) }
    prove every meeting in tie {
      any pair in chosen { share_ray(pair, meeting) }
    }
  }

  (chosen, is_paired)
}

// Returns a tie's meetings whose rays are both free, in the order to try them. Most of a large
// polygon's meetings have lost a ray by their turn, so it's much faster not to sort those.
fn still_open(tie: [Meeting], is_paired: [Bool], ray_numbers: [Size]) -> List<Meeting> {
  proved require is_paired.size == ray_numbers.size
  proved require every meeting in tie { meeting.second_ray < ray_numbers.size }

  claim every meeting in result { is_among(meeting, tie) }
  claim every meeting in tie {
    not are_free(meeting, is_paired) or is_among(meeting, result)
  }

  var open = tie.filter(meeting => are_free(meeting, is_paired))
  open.sort_by(meeting => rank(meeting, ray_numbers))
  open
}

// Takes each meeting in turn if both of its rays are still free, and returns those that were taken.
fn take_in_turn(meetings: [Meeting], edit is_paired: [Bool]) -> List<Meeting> {
  proved require every meeting in meetings { meeting.second_ray < is_paired.size }

  claim every ray: Int {
    mark_of(ray, old is_paired) + uses_of(ray, result) == mark_of(ray, is_paired)
  }

  claim every pair in result { is_among(pair, meetings) }
  claim every meeting in meetings { not are_free(meeting, is_paired) }

  var taken = List<Meeting>()
  for meeting in meetings {
    if not are_free(meeting, is_paired) { continue }

    is_paired[meeting.first_ray] = true
    is_paired[meeting.second_ray] = true
    taken.push(meeting)
  }

  taken
}

spec fn mark_of(ray: Int, is_paired: [Bool]) -> Int {
  if is_paired.get(ray) == true { 1 } else { 0 }
}

// One of the meeting's rays went to a meeting from the ties up to this one.
spec fn is_settled(meeting: Meeting, chosen: [Meeting], ties: [List<Meeting>], last: Int) -> Bool {
  any pair in chosen {
    share_ray(pair, meeting) and any at, tie in ties { at <= last and is_among(pair, tie) }
  }
}

fn are_free(meeting: Meeting, is_paired: [Bool]) -> Bool {
  proved require meeting.second_ray < is_paired.size

  not is_paired[meeting.first_ray] and not is_paired[meeting.second_ray]
}

proof fn sums_keep_order(low: F64, high: F64, extra: F64) {
  require low <= high and extra.is_finite()

  claim low + extra <= high + extra
}
