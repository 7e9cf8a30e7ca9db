// Bends a frame's edge onto the segments and their ends that are within the tolerance of it, so
// that no sliver is left between them. It's always the frame that gives way.

import ./geometry { Point, Segment, distance, edges }
import ./nearby { Bounds, Index }

// The rings are closed, but they may touch or even cross where the frame was very thin. They keep
// clear of all the segments that aren't listed as near.
pub data Snapped { rings: List<List<Point>>, near: List<Size> }

// The segments must meet only at their ends.
pub fn snap(rings: [List<Point>], segments: [Segment], tolerance: F64) -> Snapped {
  claim every at in result.near { at < segments.size }

  sides = rings.flat_map(edges)
  var near = List<Size>(), near_side = List.filled(sides.size, List<Segment>())

  // An edge moves by up to the tolerance, and the rest of the reach keeps it well clear.
  reach = 2.0 * tolerance
  stubs = stubs_of(sides, segments)
  index = Index(stubs.map(stub => stub.bounds.grown(reach)))
  for at, segment in segments {
    var found = index.overlapping(Bounds.along(segment)).map(it => stubs[it].side)
    found.dedup()
    found.retain(side => segment.is_near(sides[side], reach))
    for side in found { near_side[side].push(segment) }
    if not found.is_empty() { near.push(at) }
  }

  var snapped = List<List<Point>>(), first = 0
  for done, ring in rings {
    invariant 0 <= first and first + rings[done..].flat_map(edges).size == sides.size

    var course = List<Point>()
    for at, side in edges(ring) {
      course.append(course_of(side, near_side[first + at], tolerance))
    }

    snapped.push(without_spurs(course))
    first += ring.size
  }

  Snapped { rings: snapped, near }
}

// A short stretch of one of the frame's sides.
type Stub { side: Size, bounds: Bounds }

// The bounds of a long, slanted side would take in much of the pattern. So sides are chopped into
// stubs about as long as two segments, or longer where there would be more stubs than segments.
fn stubs_of(sides: [Segment], segments: [Segment]) -> List<Stub> {
  claim every stub in result { stub.side < sides.size }

  total = max(2.0 * segments.sum(it => it.length()), sides.sum(it => it.length()))
  var stubs = List<Stub>()
  for at, side in sides {
    count = (side.length() / total * F64(segments.size)).ceil().to_int_clamped(0, segments.size)
    for step in 0..count {
      ends = [step, step + 1].map(end => side.at(F64(end) / F64(count)))
      stubs.push(Stub { side: at, bounds: Bounds.of(ends) })
    }
  }

  stubs
}

// Returns the points that one side of the frame passes through, from its start to its end.
fn course_of(side: Segment, near: [Segment], tolerance: F64) -> List<Point> {
  var stops = List<Point>()
  for segment in near {
    if segment.touches(side, tolerance) {
      stops.append([segment.start, segment.end].filter(end => side.distance_to(end) <= tolerance))
    } else if segment.crossing(side) is some(point) {
      // This holds the side in its true place, so that a bend in it doesn't change faces farther
      // on.
      stops.push(point)
    }
  }

  first = landing(side.start, side.end, near, tolerance)
  last = landing(side.end, side.start, near, tolerance)
  stops.retain(stop => stop != first and stop != last)
  stops.sort_by(stop => (side.fraction_at(stop), stop.x, stop.y))
  [first] + stops + [last]
}

// Returns where one end of a side goes. That's a segment's end if one is within the tolerance, or
// else a point on a segment.
fn landing(corner: Point, far_corner: Point, near: [Segment], tolerance: F64) -> Point {
  close = near.filter(segment => segment.distance_to(corner) <= tolerance)
  ends = close.flat_map(segment => [segment.start, segment.end])
  if ends.min_by(end => distance(corner, end)) is some(end) and distance(corner, end) <= tolerance {
    return end
  }

  // In a sharp notch there are two to choose from, and each side keeps to the one that it runs
  // along.
  side = Segment { start: corner, end: far_corner }
  best = close.min_by(segment => (-contact(side, segment, tolerance), segment.distance_to(corner)))
  best.map(segment => segment.nearest(corner)) else corner
}

// Returns how far along the side it last meets the segment, as a fraction.
fn contact(side: Segment, segment: Segment, tolerance: F64) -> F64 {
  if segment.distance_to(side.end) <= tolerance { return 1.0 }

  var farthest = 0.0
  for point in [segment.start, segment.end, segment.crossing(side) else side.start] {
    if side.distance_to(point) <= tolerance { farthest = max(farthest, side.fraction_at(point)) }
  }

  farthest
}

// If both sides of a corner pass through one point, the ring goes out from there and straight back.
// That would leave a slit of no width in a face.
fn without_spurs(take course: List<Point>) -> List<Point> {
  ring = without_repeats(course)
  var kept = List<Point>()
  for at, point in ring {
    if ring[(at + ring.size - 1) % ring.size] != ring[(at + 1) % ring.size] { kept.push(point) }
  }

  without_repeats(kept)
}

fn without_repeats(take ring: List<Point>) -> List<Point> {
  ring.dedup()
  if ring.first() == ring.last() { _ = ring.pop() }
  ring
}
