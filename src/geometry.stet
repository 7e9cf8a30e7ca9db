// Points, segments and outlines in the plane. An outline is a list of corners, whose last joins its
// first. Counterclockwise means with y pointing up.

import vectors { Vec2 }

pub type Point = Vec2<F64>
pub data Segment { start: Point, end: Point }

pub fn distance(a: Point, b: Point) -> F64 { (b - a).length() }

// Swapping the arguments doesn't change a single bit of the result, which lets two neighbors work
// out their shared midpoint separately. `a + (b - a) * 0.5` would round differently for each.
pub fn midpoint(a: Point, b: Point) -> Point { (a + b) * 0.5 }

// Returns the vector of length 1 that's this many degrees counterclockwise from the x axis.
pub fn heading(degrees: F64) -> Point {
  Point { x: degrees.to_radians().cos(), y: degrees.to_radians().sin() }
}

pub fn Segment.vector(self) -> Point { @end - @start }

pub fn Segment.length(self) -> F64 { distance(@start, @end) }

// Says how far along the segment a point is, where the start is 0 and the end is 1.
pub fn Segment.fraction_at(self, point: Point) -> F64 {
  (point - @start).dot(@vector()) / @vector().length_squared()
}

pub fn Segment.at(self, fraction: F64) -> Point { @start + @vector() * fraction }

// Returns the point of the segment that's nearest to another.
pub fn Segment.nearest(self, point: Point) -> Point {
  if @vector().length_squared() == 0.0 { @start } else { @at(@fraction_at(point).clamp(0.0, 1.0)) }
}

pub fn Segment.distance_to(self, point: Point) -> F64 { distance(@nearest(point), point) }

// Says whether an end of either segment is within the tolerance of the other segment.
pub fn Segment.touches(self, other: Segment, tolerance: F64) -> Bool {
  [other.start, other.end].any(end => @distance_to(end) <= tolerance)
    or [@start, @end].any(end => other.distance_to(end) <= tolerance)
}

pub fn Segment.is_near(self, other: Segment, tolerance: F64) -> Bool {
  @crossing(other) is not none or @touches(other, tolerance)
}

// This is positive for a point on the segment's left, and negative for one on its right.
fn Segment.side_of(self, point: Point) -> F64 { @vector().cross(point - @start) }

fn Segment.separates(self, a: Point, b: Point) -> Bool {
  (@side_of(a) < 0.0 < @side_of(b)) or (@side_of(b) < 0.0 < @side_of(a))
}

// Returns the point where two segments pass through each other. Touching doesn't count.
pub fn Segment.crossing(self, other: Segment) -> Point? {
  if not (@separates(other.start, other.end) and other.separates(@start, @end)) { return none }

  // Rounding can make two separate parts of one straight line seem to separate each other's ends.
  (before, after) = (other.side_of(@start), other.side_of(@end))
  point = @start + @vector() * (before / (before - after))
  if 0.0 <= other.fraction_at(point) <= 1.0 { point } else { none }
}

// Edge i runs from corner i to the next corner.
pub fn edge(outline: [Point], index: Size) -> Segment {
  require index < outline.size

  Segment { start: outline[index], end: outline[(index + 1) % outline.size] }
}

pub fn edges(outline: [Point]) -> List<Segment> {
  List.filled_by(outline.size, index => edge(outline, index))
}

// Returns the mean of some points.
pub fn centroid(points: [Point]) -> Point {
  require not points.is_empty()

  var total = Point { x: 0.0, y: 0.0 }
  for point in points { total += point - points[0] }
  points[0] + total / F64(points.size)
}

// This is positive if the outline runs counterclockwise.
pub fn signed_area(outline: [Point]) -> F64 {
  // Measuring from a corner keeps the precision of an outline that's far from the origin.
  var doubled = 0.0
  for index in 2..outline.size {
    doubled += (outline[index - 1] - outline[0]).cross(outline[index] - outline[0])
  }

  doubled / 2.0
}

// A point on the outline itself may count as inside or as outside.
pub fn encloses(outline: [Point], point: Point) -> Bool {
  var is_inside = false
  for index in 0..outline.size {
    side = edge(outline, index)
    is_rising = side.end.y > point.y
    if (side.start.y > point.y) != is_rising and (side.side_of(point) > 0.0) == is_rising {
      is_inside = not is_inside
    }
  }

  is_inside
}
