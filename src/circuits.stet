// Follows segments around the regions that they bound.

import ./geometry { Point, Segment, signed_area }
import ./layout { along, opposite }
import ./points { PointKey, key_of }

// A closed route along segments. Each walk begins at the corner that has the same position.
pub data Circuit { corners: List<Point>, walks: List<Size> }

// A circuit runs clockwise if it goes around the outside of some connected lines.
pub fn Circuit.is_around_face(self) -> Bool { signed_area(@corners) > 0.0 }

pub spec fn walk_each_side_once(all: [Circuit], segments: [Segment]) -> Bool {
  (every circuit in all { circuit.follows(segments) })
    and every walk in 0..2 * segments.size { times_walked(walk, all) == 1 }
}

spec fn times_walked(walk: Int, all: [Circuit]) -> Int {
  all.sum(circuit => circuit.walks.count(it => it == walk))
}

// At the end of each walk, the circuit turns as far left as it can. That includes the last walk,
// which leads to the first.
spec fn Circuit.follows(self, segments: [Segment]) -> Bool {
  @corners.size == @walks.size > 0 and every at, walk in @walks {
    walk < 2 * segments.size
      and identical(@corners[at], start_of(walk, segments))
      and is_next_clockwise(@walks[(at + 1) % @walks.size], opposite(walk), exits_of(segments))
  }
}

spec fn start_of(walk: Int, segments: [Segment]) -> Point {
  if walk % 2 == 0 { segments[walk / 2].start } else { segments[walk / 2].end }
}

fn exits_of(segments: [Segment]) -> List<Exit> {
  claim result.size == 2 * segments.size

  List.filled_by(2 * segments.size, walk => Exit.of(along(segments, walk)))
}

// Walks along each side of each segment once, always turning as far left as possible.
pub fn circuits(segments: [Segment]) -> List<Circuit> {
  claim walk_each_side_once(result, segments)

  starts = List.filled_by(2 * segments.size, walk => along(segments, walk).start)
  neighbors = clockwise_neighbors(exits_of(segments))
  next = List.filled_by(starts.size, walk => neighbors[opposite(walk)])

  var found = List<Circuit>(), is_walked = List.filled(starts.size, false)
  for first in 0..starts.size {
    invariant every walk in 0..first { is_walked[walk] }
    invariant every circuit in found { circuit.follows(segments) }
    invariant every walk in 0..starts.size {
      times_walked(walk, found) == if is_walked[walk] { 1 } else { 0 }
    }

    if is_walked[first] { continue }
    circuit = circuit_from(first, starts, next, edit is_walked)
    found.push(circuit)
  }

  found
}

// No walk that's still to be done leads to one that's done.
spec fn is_sealed(is_walked: [Bool], next: [Size]) -> Bool {
  every walk, following in next {
    if is_walked[following] { is_walked[walk] }
  }
}

// Each walk is followed by a different one.
spec fn is_one_to_one(next: [Size]) -> Bool {
  every walk, following in next {
    following < next.size
      and every other in 0..next.size { other == walk or next[other] != following }
  }
}

fn circuit_from(first: Size, starts: [Point], next: [Size], edit is_walked: [Bool]) -> Circuit {
  require first < starts.size and starts.size == next.size and starts.size == is_walked.size
  proved require is_one_to_one(next) and is_sealed(is_walked, next) and not is_walked[first]

  claim is_sealed(is_walked, next) and is_walked[first]
  claim result.corners.size == result.walks.size > 0
  claim every at, walk in result.walks {
    walk < starts.size
      and identical(result.corners[at], starts[walk])
      and next[walk] == result.walks[(at + 1) % result.walks.size]
  }

  claim are_newly_walked(result.walks, old is_walked, is_walked)

  var corners = List<Point>(), walks = List<Size>(), walk = first
  while not is_walked[walk] {
    // No two walks lead to the same one, so the only walked one that this can reach is the first.
    invariant first == (walks.first() else walk) and (walk == first or not is_walked[walk])
    invariant every at, done in walks {
      done < starts.size
        and is_walked[done]
        and identical(corners[at], starts[done])
        and next[done] == (walks.get(at + 1) else walk)
    }

    invariant every before, following in next {
      if is_walked[following] and following != first { is_walked[before] }
    }

    invariant are_newly_walked(walks, old is_walked, is_walked)
    decreases is_walked.count(it => not it)

    is_walked[walk] = true
    corners.push(starts[walk])
    walks.push(walk)
    walk = next[walk]
  }

  Circuit { corners, walks }
}

spec fn are_newly_walked(walks: [Size], before: [Bool], after: [Bool]) -> Bool {
  before.size == after.size and every walk, was_walked in before {
    (after[walk] or not was_walked)
      and walks.count(it => it == walk) == if after[walk] and not was_walked { 1 } else { 0 }
  }
}

// How a walk leaves its corner.
data Exit { corner: PointKey, angle: F64 }

fn Exit.of(segment: Segment) -> Exit {
  Exit { corner: key_of(segment.start), angle: segment.vector().y.atan2(segment.vector().x) }
}

// The neighbor leaves from the walk's corner, and no other walk leaves from there between the two.
spec fn is_next_clockwise(neighbor: Int, walk: Int, exits: [Exit]) -> Bool {
  0 <= neighbor < exits.size
    and exits[neighbor].corner == exits[walk].corner
    and every other in exits {
      other.corner != exits[walk].corner
        or not is_between(exits[neighbor].angle, other.angle, exits[walk].angle, neighbor == walk)
    }
}

spec fn is_between(low: F64, angle: F64, high: F64, is_full_turn: Bool) -> Bool {
  if low > high or is_full_turn { low < angle or angle < high } else { low < angle < high }
}

// Returns the walk that's next clockwise around each walk's corner.
fn clockwise_neighbors(exits: [Exit]) -> List<Size> {
  claim result.size == exits.size and is_one_to_one(result)
  claim every walk, neighbor in result { is_next_clockwise(neighbor, walk, exits) }

  var neighbors = List<Size>.filled(exits.size, 0)
  leaving = walks_by_corner(exits)
  for corner, walks in leaving {
    invariant every walk, exit in exits {
      _rest.has(exit.corner) or is_next_clockwise(neighbors[walk], walk, exits)
    }

    invariant every walk, exit in exits {
      _rest.has(exit.corner) or every other in 0..exits.size {
        other == walk or exits[other].corner != exit.corner or neighbors[other] != neighbors[walk]
      }
    }

    link_around(edit neighbors, walks, exits, corner)
  }

  neighbors
}

fn link_around(edit neighbors: [Size], walks: [Size], exits: [Exit], corner: PointKey) {
  proved require neighbors.size == exits.size and are_all_at(corner, walks, exits)

  claim every walk, exit in exits {
    if exit.corner == corner {
      is_next_clockwise(neighbors[walk], walk, exits) and every other in 0..exits.size {
        other == walk or exits[other].corner != corner or neighbors[other] != neighbors[walk]
      }
    } else {
      neighbors[walk] == (old neighbors)[walk]
    }
  }

  counterclockwise = walks.sorted_by(walk => exits[walk].angle)
  prove are_all_at(corner, counterclockwise, exits)
  prove every later, walk in counterclockwise {
    every at in 0..later {
      exits[counterclockwise[at]].angle <= exits[walk].angle or exits[walk].angle.is_nan()
    }
  }

  for at, walk in counterclockwise {
    invariant every other, exit in exits {
      exit.corner == corner or neighbors[other] == (old neighbors)[other]
    }

    invariant every done in 0..at {
      neighbors[counterclockwise[done]]
        == counterclockwise[if done == 0 { walks.size - 1 } else { done - 1 }]
    }

    neighbors[walk] = counterclockwise[if at == 0 { walks.size - 1 } else { at - 1 }]
  }

  prove every at, walk in counterclockwise { is_next_clockwise(neighbors[walk], walk, exits) } by {
    spec neighbor = neighbors[walk]
    prove neighbor == counterclockwise[if at == 0 { walks.size - 1 } else { at - 1 }]
    prove (neighbor == walk) == (walks.size == 1)
    prove every other in counterclockwise {
      not is_between(exits[neighbor].angle, exits[other].angle, exits[walk].angle, walks.size == 1)
    }
  }
}

spec fn are_all_at(corner: PointKey, walks: [Size], exits: [Exit]) -> Bool {
  walks.all_distinct(walk => walk)
    and (every walk in walks { walk < exits.size and exits[walk].corner == corner })
    and every walk, exit in exits { exit.corner != corner or walks.has(walk) }
}

fn walks_by_corner(exits: [Exit]) -> Map<PointKey, List<Size>> {
  claim every corner, walks in result { are_all_at(corner, walks, exits) }
  claim every exit in exits { result.has(exit.corner) }

  var leaving = Map<PointKey, List<Size>>()
  for walk, exit in exits {
    invariant every corner, walks in leaving { are_all_at(corner, walks, exits[..walk]) }
    invariant every done in 0..walk { leaving.has(exits[done].corner) }

    leaving.get_or_insert(exit.corner, []).push(walk)
  }

  leaving
}
