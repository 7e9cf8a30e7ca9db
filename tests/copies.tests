// Checks that pieces which are exact copies share a group.

import stars { BuiltIn, Fitted, Frame, Point }
import ./samples { outline_of, turned }

fn circle(center: Point, radius: F64, corners: Size) -> List<Point> {
  List.filled_by(corners, at => {
    center + turned([Point { x: radius, y: 0.0 }], 360.0 * F64(at) / F64(corners))[0]
  })
}

fn with_screw_holes(corners: Size) -> Frame {
  centers = outline_of([(45.0, 20.0), (-20.0, 45.0), (-45.0, -20.0), (20.0, -45.0)])
  Frame { ..Frame.rectangle(600.0, 900.0), openings: centers.map(it => circle(it, 2.0, corners)) }
}

// Returns the count of each group whose shape has about this area.
fn counts_near(fitted: Fitted, area: F64) -> List<Int> {
  fitted.groups.filter(group => group.shape.area().is_near(area, 1.0)).map(group => group.count())
}

test "four petals with the same screw hole are in one group" {
  frame = with_screw_holes(each(64, 100, 360))
  fitted = stars.fit(BuiltIn.octagons_squares.covering(frame, 40.0), frame, 67.5)
  expect fitted.pieces.size == 421 and fitted.groups.size == 14
  expect fitted.groups.filter(it => it.shape.holes.size == 1).map(it => it.count()) == [4]
}

test "a round screen with 1,000 corners has 11 groups" {
  frame = Frame { outline: circle(Point.zero(), 165.0, 1000) }
  fitted = stars.fit(BuiltIn.octagons_squares.covering(frame, 40.0), frame, 67.5, can_flip: true)
  expect fitted.pieces.size == 89 and fitted.groups.size == 11
}

test "a rectangle that only just takes a tip off some pieces has them in pairs" {
  (kind, degrees, width, count, area) = each(
    (BuiltIn.octagons_squares, 67.5, 507.0, 47, 1912.0),
    (BuiltIn.hexagons, 75.0, 485.0, 53, 2175.0),
  )

  frame = Frame.rectangle(width, 300.0)
  face_up = stars.fit(kind.covering(frame, 70.0), frame, degrees)
  expect face_up.pieces.size == count and face_up.groups.size == 11
  expect counts_near(face_up, area) == [2, 2]

  either_way = stars.fit(kind.covering(frame, 70.0), frame, degrees, can_flip: true)
  expect either_way.groups.size == 9 and counts_near(either_way, area) == [4]
}
