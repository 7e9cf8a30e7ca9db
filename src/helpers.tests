// What the tests share.

import ./geometry { Point }

pub fn at(x: F64, y: F64) -> Point { Point { x, y } }

pub fn outline_of(corners: [(F64, F64)]) -> List<Point> { corners.map(((x, y)) => at(x, y)) }

pub fn rectangle(left: F64, bottom: F64, right: F64, top: F64) -> List<Point> {
  [at(left, bottom), at(right, bottom), at(right, top), at(left, top)]
}
