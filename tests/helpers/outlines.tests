// Ways to write and move an outline, for all the tests, including those in src/.

import stars { Point }

pub fn at(x: F64, y: F64) -> Point { Point { x, y } }

pub fn outline_of(corners: [(F64, F64)]) -> List<Point> { corners.map(((x, y)) => at(x, y)) }

pub fn rectangle(left: F64, bottom: F64, right: F64, top: F64) -> List<Point> {
  [at(left, bottom), at(right, bottom), at(right, top), at(left, top)]
}

// Returns the same ring, starting from another of its corners.
pub fn listed_from(ring: [Point], first: Size) -> List<Point> { ring[first..] + ring[..first] }

// Returns the ring from each of its corners.
pub fn listings(ring: [Point]) -> List<List<Point>> {
  List.filled_by(ring.size, first => listed_from(ring, first))
}

pub fn mirrored(points: [Point]) -> List<Point> {
  points.map(point => Point { x: -point.x, y: point.y })
}

pub fn turned(points: [Point], degrees: F64) -> List<Point> {
  turn = Point { x: degrees.to_radians().cos(), y: degrees.to_radians().sin() }
  points.map(point => point.rotate(turn))
}
