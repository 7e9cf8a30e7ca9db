// Tools for points: telling whether two are the same, welding those that are close, and finding
// those that lie on a segment.

import ./geometry { Point, Segment, distance }
import ./nearby { Bounds, Index }

// A Map's key for a point. Points have the same key just when they're at the same place.
pub type PointKey = (u64, u64)

// Adding 0 turns -0 into 0, which is the same place but has different bits.
pub fn key_of(point: Point) -> PointKey { bits_of(Point { x: point.x + 0.0, y: point.y + 0.0 }) }

// Unlike keys, this tells -0 from 0. It's for showing that a point was left exactly as it was,
// which the claims need bit for bit.
pub fn is_very_same(a: Point, b: Point) -> Bool {
  claim result == identical(a, b)

  bits_of(a) == bits_of(b)
}

fn bits_of(point: Point) -> (u64, u64) { (point.x.bits(), point.y.bits()) }

// Says whether the second point is within the tolerance of the first. The test of the bounds only
// differs from that of the distance by rounding.
pub spec fn is_within(point: Point, other: Point, tolerance: F64) -> Bool {
  distance(point, other) <= tolerance
    and point.x - tolerance <= other.x <= point.x + tolerance
    and point.y - tolerance <= other.y <= point.y + tolerance
}

pub spec fn are_apart(points: [Point], tolerance: F64) -> Bool {
  every later in 0..points.size {
    every at in 0..later { not is_within(points[at], points[later], tolerance) }
  }
}

pub spec fn is_index_of(index: Index, points: [Point]) -> Bool {
  index.given.size == points.size
    and every at, point in points { identical(index.given[at], Bounds.at(point)) }
}

pub fn index_of(points: [Point]) -> Index {
  claim is_index_of(result, points)

  Index(points.map(point => Bounds.at(point)))
}

// Drops each point that's within the tolerance of an earlier one that was kept. Returns the points
// that were kept, and for each given point, the position of the one that stands for it.
pub fn weld(points: [Point], tolerance: F64) -> (List<Point>, List<Size>) {
  spec kept_points = result.0
  spec positions = result.1
  claim are_apart(kept_points, tolerance)
  claim positions.size == points.size
  claim every at, position in positions {
    is_stand_in(kept_points, position, points[at], tolerance)
  }

  index = index_of(points)
  var kept = List<Point>(), stand_ins = List<Size?>.filled(points.size, none)
  for at, point in points {
    // A point is only kept if none that was kept before is near enough to stand in for it.
    invariant are_apart(kept, tolerance)
    invariant every done in 0..at { stand_ins[done] is not none }
    invariant every other, stand_in in stand_ins {
      match stand_in {
        some(position) => is_stand_in(kept, position, points[other], tolerance)
        none => kept.all(it => not is_within(it, points[other], tolerance))
      }
    }

    if stand_ins[at] is not none { continue }
    stand_ins[at] = kept.size
    spec before = stand_ins
    near = index.overlapping(Bounds.at(point).grown(tolerance))
    for done, other in near {
      invariant every it in 0..points.size {
        stand_ins[it]
          == if before[it] is none
              and near[..done].has(it)
              and distance(point, points[it]) <= tolerance {
                some(kept.size)
              } else {
                before[it]
              }
      }

      if stand_ins[other] is none and distance(point, points[other]) <= tolerance {
        stand_ins[other] = kept.size
      }
    }

    kept.push(point)
  }

  (kept, stand_ins.map(stand_in => stand_in else never))
}

// A point's stand-in is the first of the kept points that's near enough, or else the point itself.
pub spec fn is_stand_in(kept: [Point], position: Int, point: Point, tolerance: F64) -> Bool {
  0 <= position < kept.size
    and (is_within(kept[position], point, tolerance) or identical(kept[position], point))
    and every earlier in 0..position { not is_within(kept[earlier], point, tolerance) }
}

pub proof fn is_within_itself(point: Point, tolerance: F64) {
  require point.x.is_finite() and point.y.is_finite() and tolerance >= 0.0

  claim is_within(point, point, tolerance)
}

// Returns the route's nodes, with the others that lie on the way between them.
internal fn stops_along(route: [Size], nodes: [Point], index: Index, tolerance: F64) -> List<Size> {
  proved require route.size > 0 and route.all(node => node < nodes.size)
  proved require is_index_of(index, nodes)

  claim result.size >= route.size and result.all(node => node < nodes.size)
  claim every node in route { result.has(node) }
  claim result[0] == route[0] and result[result.size - 1] == route[route.size - 1]
  claim keeps_to(result, route, nodes, tolerance)

  var stops: List<Size> = [route[0]]
  for at in 1..route.size {
    invariant stops.size >= at and stops[stops.size - 1] == route[at - 1]
    invariant stops.all(node => node < nodes.size)
    invariant keeps_to(stops, route, nodes, tolerance)

    stops.append(points_between(nodes, index, route[at - 1], route[at], tolerance))
    stops.push(route[at])
  }

  stops
}

pub spec fn keeps_to(stops: [Size], route: [Size], nodes: [Point], tolerance: F64) -> Bool {
  every step in 1..stops.size {
    any leg in 1..route.size {
      is_on_leg(nodes[stops[step - 1]], nodes[route[leg - 1]], nodes[route[leg]], tolerance)
        and is_on_leg(nodes[stops[step]], nodes[route[leg - 1]], nodes[route[leg]], tolerance)
    }
  }
}

// Rounding can make the distance depend on the leg's direction.
pub spec fn is_on_leg(point: Point, start: Point, end: Point, tolerance: F64) -> Bool {
  opaque

  identical(point, start)
    or identical(point, end)
    or Segment { start, end }.distance_to(point) <= tolerance
    or Segment { start: end, end: start }.distance_to(point) <= tolerance
}

// Returns the other points that lie on the segment between two of them, in order along it.
internal fn points_between(
  points: [Point],
  index: Index,
  from: Size,
  to: Size,
  tolerance: F64,
) -> List<Size> {
  require from < points.size and to < points.size
  proved require is_index_of(index, points)

  spec ends = Segment { start: points[min(from, to)], end: points[max(from, to)] }
  claim every at in result { at < points.size }
  claim every at, point in points {
    result.has(at) == (at != from and at != to and lies_on(point, ends, tolerance))
  }

  // Neighbors run along their shared edge in opposite directions, and must get the same answer.
  segment = Segment { start: points[min(from, to)], end: points[max(from, to)] }

  var between = index.overlapping(Bounds.along(segment).grown(tolerance))
  between.retain(at => at != from and at != to and segment.distance_to(points[at]) <= tolerance)
  between.sort_by(at => segment.fraction_at(points[at]))
  if from > to { between.reverse() }
  between
}

// The test of the bounds only differs from that of the distance by rounding.
spec fn lies_on(point: Point, segment: Segment, tolerance: F64) -> Bool {
  segment.distance_to(point) <= tolerance
    and Bounds.at(point).overlaps(Bounds.of([segment.start, segment.end]).grown(tolerance))
}
