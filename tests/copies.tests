// Checks that pieces which are exact copies share a group.

import random { Rng }
import stars { BuiltIn, Fitted, Frame, Point, Tiling }
import ./helpers/outlines { listed_from, mirrored, outline_of, turned }
import ./helpers/samples { offset }

fn circle(center: Point, radius: F64, corners: Size) -> List<Point> {
  List.filled_by(corners, at => {
    center + turned([Point { x: radius, y: 0.0 }], 360.0 * F64(at) / F64(corners))[0]
  })
}

fn with_screw_holes(corners: Size) -> Frame {
  centers = outline_of([(45.0, 20.0), (-20.0, 45.0), (-45.0, -20.0), (20.0, -45.0)])
  Frame { ..Frame.rectangle(600.0, 900.0), openings: centers.map(it => circle(it, 2.0, corners)) }
}

// Returns the count of each group whose shape has about this area.
fn counts_near(fitted: Fitted, area: F64) -> List<Int> {
  fitted.groups.filter(group => group.shape.area().is_near(area, 1.0)).map(group => group.count())
}

test "four petals with the same screw hole are in one group" {
  frame = with_screw_holes(each(64, 100, 360))
  fitted = stars.fit(BuiltIn.octagons_squares.covering(frame, 40.0), frame, 67.5)
  expect fitted.pieces.size == 421 and fitted.groups.size == 14
  expect fitted.groups.filter(it => it.shape.holes.size == 1).map(it => it.count()) == [4]
}

test "so are they if the holes' corners are closer together than the tolerance" {
  frame = with_screw_holes(each(100, 360, 1000))
  tiling = Tiling(BuiltIn.octagons_squares.covering(frame, 40.0).polygons, each(0.05, 0.2, 0.5))

  // A drawing program may end a curve with its first corner again, give or take rounding.
  closed = frame.openings.map(ring => ring + [ring[0] + Point { x: 0.0, y: 1e-13 }])
  fitted = stars.fit(tiling, each(frame, Frame { ..frame, openings: closed }), 67.5)
  expect fitted.groups.filter(it => it.shape.holes.size == 1).map(it => it.count()) == [4]
}

test "a round screen with 1,000 corners has 11 groups" {
  frame = Frame { outline: circle(Point.zero(), 165.0, 1000) }
  fitted = stars.fit(BuiltIn.octagons_squares.covering(frame, 40.0), frame, 67.5, can_flip: true)
  expect fitted.pieces.size == 89 and fitted.groups.size == 11
}

test "a rectangle that only just takes a tip off some pieces has them in pairs" {
  (kind, degrees, width, count, area) = each(
    (BuiltIn.octagons_squares, 67.5, 507.0, 47, 1912.0),
    (BuiltIn.hexagons, 75.0, 485.0, 53, 2175.0),
  )

  frame = Frame.rectangle(width, 300.0)
  face_up = stars.fit(kind.covering(frame, 70.0), frame, degrees)
  expect face_up.pieces.size == count and face_up.groups.size == 11
  expect counts_near(face_up, area) == [2, 2]

  either_way = stars.fit(kind.covering(frame, 70.0), frame, degrees, can_flip: true)
  expect either_way.groups.size == 9 and counts_near(either_way, area) == [4]
}

// Each of these tilings is the same after a half turn around the origin, and in either axis.
const symmetric_tilings: List<BuiltIn> = BuiltIn.all.filter(kind => kind != :triangles)

// A rectangle's edge or corner, or a circle, just misses one of the pattern's corners.
type Design = near_edge | near_corner | round | holed

// Returns a frame with the tilings' symmetry. Its copies of a curve start from unrelated corners.
fn symmetric_frame(design: Design, landmark: Point, tolerance: F64, edit rng: Rng) -> Frame {
  near = landmark + offset(edit rng) * (8.0 * tolerance)
  corners = 2 * (10 + rng.below(300))
  match design {
    :near_edge => Frame.rectangle(2.0 * near.x, 100.0 + 100.0 * rng.float())
    :near_corner => Frame.rectangle(2.0 * near.x, 2.0 * near.y)
    :round => Frame { outline: circle(Point.zero(), near.length(), 2 * corners) }
    :holed => {
      hole = circle(landmark + offset(edit rng) * 20.0, 2.0 + 5.0 * rng.float(), corners)
      images = [hole, mirrored(hole), turned(hole, 180.0), mirrored(turned(hole, 180.0))]
      openings = images.map(image => {
        first = rng.below(corners)
        listed_from(image, first)
      })

      Frame { ..Frame.rectangle(240.0, 240.0), openings }
    }
  }
}

// Returns the lower left and upper right corners of the upright rectangle around some points.
fn extent(points: [Point]) -> (Point, Point) {
  var (low, high) = (points[0], points[0])
  for point in points { (low, high) = (low.min(point), high.max(point)) }
  (low, high)
}

// Each piece is in one group with the piece that lies where its image does.
fn expect_images_grouped(fitted: Fitted, image_of: fn([Point]) -> List<Point>) {
  extents = fitted.pieces.map(piece => extent(piece.face.outline))
  for group in fitted.groups {
    for piece in group.faces {
      (low, high) = extent(image_of(fitted.pieces[piece].face.outline))
      image = extents.find_min_by(it => (it.0 - low).length() + (it.1 - high).length())
      expect image is some(at) and group.faces.has(at)
    }
  }
}

fn expect_copies_grouped(design: Design, seed: u64, tolerance: F64) {
  var rng = random.new(seed)
  kind = symmetric_tilings[rng.below(symmetric_tilings.size)]
  degrees = if rng.below(2) == 0 { kind.classic_angle } else { 20.0 + 55.0 * rng.float() }
  tiling = Tiling(kind.tiling(400.0, 400.0, 40.0).polygons, tolerance)
  landmarks = stars.draw(tiling, degrees).lines.flat_map(line => line.points())
  landmark = rng.choice(landmarks.filter(it => 20.0 < it.x < 100.0 and 20.0 < it.y < 100.0))
    else panic("the tiling has lines there")

  frame = symmetric_frame(design, landmark, tolerance, edit rng)
  expect_images_grouped(stars.fit(tiling, frame, degrees), points => turned(points, 180.0))
  expect_images_grouped(stars.fit(tiling, frame, degrees, can_flip: true), mirrored)
}

test "on a symmetric screen, each piece is in one group with its images" (seed: u64) {
  expect_copies_grouped(each(Design.all), seed, each(0.004, 0.05, 0.5))
}
