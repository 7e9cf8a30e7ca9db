// Checks that a copy of a polygon gets the same lines, however it's moved or listed. One that's
// turned or mirrored gets them turned or mirrored, but only up to the polygon's own symmetry.

import random
import stars { Line, Pattern, Point, Tiling }
import ./helpers/outlines { listed_from, listings, mirrored, outline_of, rectangle, turned }
import ./helpers/plain { are_moved, have_same_lines }
import ./helpers/samples {
  Family, brick, crooked_hexagon, lone_polygons, lopsided_polygons, nudged, pentagon,
  right_triangle, row_height, sample, shuffled, symmetric_polygons,
}

fn alone(outline: [Point], degrees: F64, tolerance: F64? = none) -> Pattern {
  stars.draw(Tiling([copy outline], tolerance), degrees)
}

fn bend_at(lines: [Line], bends: [Point]) -> Bool {
  lines.size == bends.size and bends.all(expected => {
    lines.any(line => line.bend is some(bend) and (bend - expected).length() < 1e-4)
  })
}

// Returns the faces' areas to four places, from the largest down.
fn areas(pattern: Pattern) -> Text {
  pattern.faces.sorted_by(face => -face.area()).map(face => face.area().to_fixed(4)).join(" ")
}

test "a right triangle and its mirror image are both drawn at 45 degrees" {
  bends = outline_of([(-1.9434, 0.2113), (-0.3660, 0.6340), (-0.3660, 1.3660)])
  (left, right) = (alone(right_triangle, 45.0), alone(mirrored(right_triangle), 45.0))
  expect bend_at(left.lines, bends) and bend_at(right.lines, mirrored(bends))
  expect areas(left) == "0.5000 0.3453" and areas(right) == "0.5000 0.3453"
}

test "a hexagon that's cut into twelve right triangles gets the whole pattern" {
  x = 4.0 * row_height
  pair = [
    outline_of([(0.0, 0.0), (x, 0.0), (x, 2.0)]),
    outline_of([(0.0, 0.0), (x, -2.0), (x, 0.0)]),
  ]
  tiling = Tiling(List.filled_by(12, at => turned(pair[at % 2], 60.0 * F64(at / 2))))

  can_flip = each(false, true)
  pattern = stars.draw(tiling, 45.0, can_flip)
  expect pattern.lines.size == 36 and pattern.faces.size == 25

  cuts = pattern.groups.map(group => "{group.count()} of {group.shape.area().to_fixed(4)}")
  expect cuts.sorted().join(", ")
    == if can_flip {
      "1 of 9.1244, 12 of 0.3453, 12 of 0.5000"
    } else {
      "1 of 9.1244, 6 of 0.3453, 6 of 0.3453, 6 of 0.5000, 6 of 0.5000"
    }

  expect pattern.groups.any(group => group.count() == 1 and group.shape.outline.size == 24)
}

test "a brick with a split edge is drawn from 37 to 53 degrees, as its mirror image is" {
  pattern = alone(brick, 45.0)
  bends = outline_of([(5.25, 2.25), (0.5, 2.5), (5.75, 1.25), (1.25, 0.25), (1.25, 2.75)])
  expect bend_at(pattern.lines, bends)
  expect areas(pattern) == "4.0000 1.8750 0.3750 0.2500"

  for outline in [brick, mirrored(brick)] {
    for degrees in 37..=53 { expect alone(outline, F64(degrees)).lines.size == 5 }
    for degrees in [36.5, 53.5] { expect alone(outline, degrees) fails stars.PatternError }
  }
}

test "a pentagon gets the faces of its mirror image" {
  pattern = alone(each(pentagon, mirrored(pentagon)), 75.0)
  expect pattern.lines.size == 5 and areas(pattern) == "0.9765 0.1702 0.0211"
}

test "a polygon that can be drawn both ways has the same lines as its mirror image" {
  image = mirrored(crooked_hexagon)
  (own, other) = (alone(crooked_hexagon, 75.0), alone(image, 75.0))
  expect areas(own) == areas(other)
  expect areas(own) is "0.8092 0.5294 0.2887" | "1.3595 0.8092"
  expect have_same_lines(crooked_hexagon, own.lines, image, other.lines, can_flip: true)
}

test "if one way of settling a tie crowds the lines, the other is drawn" {
  (corners, degrees) = each(
    ([(2.0, 0.0), (2.0, 2.0), (0.0, 3.0), (-2.0, 0.0), (0.0, -1.0), (1.0, -1.0)], 83.0),
    ([(1.0, 0.0), (0.0, 2.0), (-2.0, 2.0), (-2.0, 0.0), (-1.0, -1.0), (0.0, -2.0)], 78.0),
  )

  for outline in [outline_of(corners), mirrored(outline_of(corners))] {
    expect alone(outline, degrees, tolerance: 0.04).lines.size == 6
  }
}

test "if one way crowds the lines and the other strands a ray, mirror images get the same reason" {
  outline = outline_of([(1.0, 0.0), (0.0, 2.0), (-3.0, 0.0), (0.0, -3.0), (1.0, -1.0)])
  tiling = Tiling([each(outline, mirrored(outline))], tolerance: 0.02)
  expect stars.draw_partial(tiling, 78.0).unsuitable.map(it => it.reason) == [:crowded_lines]
}

test "mirror images get the same reason when a ray points straight at both rays of an edge" {
  outline = outline_of([
    (1.0, 0.0),
    (0.99, 0.99),
    (0.01, 0.99),
    (-0.99, -0.01),
    (-1.01, -1.0),
    (-0.01, -0.99),
  ])
  (own, image) = (Tiling([outline], 0.02), Tiling([mirrored(outline)], 0.02))
  expect_same_drawing(own, image, 89.7, can_flip: true)
}

test "a shorter meeting is never passed over to make a polygon suit the angle" {
  pattern = stars.draw_partial(Tiling([rectangle(0.0, 0.0, 4.0, 2.0)]), 60.0)
  expect pattern.unsuitable.map(it => it.reason) == [:unpaired_ray]
}

// Each polygon has the same verdict in both tilings, and the same lines up to its symmetry.
fn expect_same_drawing(tiling: Tiling, other: Tiling, degrees: F64, can_flip: Bool) {
  (own, others) =
    (stars.draw_partial(tiling, degrees), stars.draw_partial(other, degrees, can_flip))
  expect own.unsuitable == others.unsuitable
  for at, outline in tiling.polygons {
    lines = own.lines.filter(line => line.polygon == at)
    other_lines = others.lines.filter(line => line.polygon == at)
    expect have_same_lines(outline, lines, other.polygons[at], other_lines, can_flip)
  }
}

fn expect_copies_agree(tiling: Tiling, degrees: F64, seed: u64) {
  moved = shuffled(tiling.polygons, seed)
  expect_same_drawing(tiling, Tiling(moved, tiling.tolerance), degrees, can_flip: false)
  expect_same_drawing(
    tiling,
    Tiling(moved.map(mirrored), tiling.tolerance),
    degrees,
    can_flip: true,
  )
}

test "a copy of a tiling gets the same lines, and its mirror image gets them mirrored" (
  family: Family,
  seed: u64,
) {
  given =
    each(lopsided_polygons(seed), lone_polygons(seed), sample(family, seed), nudged(family, seed))
  expect_copies_agree(Tiling(given.polygons, each(none, 0.0217)), given.degrees, seed)
}

// Several of this polygon's corners begin with the same step, so if rounding were allowed to pick
// the leading corner or the direction, some copies would get other lines.
test "a polygon gets the same lines at every whole degree that it's turned" {
  outline = each(crooked_hexagon, mirrored(crooked_hexagon))
  lines = alone(outline, 75.0).lines
  for degrees in 0..360 {
    other = turned(outline, F64(degrees))
    expect have_same_lines(outline, lines, other, alone(other, 75.0).lines)
  }
}

test "a polygon whose edges differ by about the tolerance gets the same lines from any corner" {
  outline = outline_of([
    (0.50007, -2.59814),
    (2.00009, -1.73199),
    (1.5, -0.86595),
    (1.50005, 0.86595),
    (-0.00007, 1.7321),
    (-1.00003, -0.00004),
  ])
  first = each(1..6)
  relisted = listed_from(outline, first)
  expect_same_drawing(Tiling([outline], 1e-4), Tiling([relisted], 1e-4), 75.0, can_flip: false)
}

test "noise of about the tolerance doesn't let a polygon's listing settle its ties" (seed: u64) {
  (outline, degrees) =
    each((right_triangle, 45.0), (brick, 45.0), (pentagon, 75.0), (crooked_hexagon, 75.0))

  var rng = random.new(seed)
  polygons = List.filled_by(30, at => {
    place = Point { x: 9.0 * F64(at), y: 0.0 }
    outline.map(corner => corner + place + Point { x: rng.float(), y: rng.float() } * 2e-4)
  })

  expect_copies_agree(Tiling(polygons, 1e-4), degrees, seed)
}

// A quarter turn takes it onto itself, but not its lines at 30 degrees.
const pinwheel = List.filled_by(16, at => {
  var corner = outline_of([(-2.0, -1.0), (-1.0, -1.0), (0.0, -1.0), (0.0, -2.0)])[at % 4]
  for _ in 0..at / 4 { corner = corner.perpendicular() }
  corner + Point { x: 2.0, y: 2.0 }
})

fn listings_both_ways(outline: [Point]) -> List<List<Point>> {
  listings(outline) + listings(outline).map(listed => listed.reversed())
}

fn lines_of(pattern: Pattern, polygon: Size) -> List<Line> {
  pattern.lines.filter(line => line.polygon == polygon)
}

test "two pinwheels give the same pattern, whichever corner each is listed from" {
  shift = Point { x: 2.0, y: 2.0 }
  moved = pinwheel.map(corner => corner + shift)
  expected = stars.draw(Tiling([pinwheel, moved]), 30.0)
  expect areas(expected)
    == "1.1443 1.1443 1.1443 1.1443 0.9613 0.9613 0.9613 0.9613 0.2887 0.2403 0.2403"
  expect expected.groups.size == 4

  for first in listings_both_ways(pinwheel) {
    for second in listings_both_ways(moved) {
      pattern = stars.draw(Tiling([first, second]), 30.0)
      expect (pattern.faces.size, pattern.groups.size) == (11, 4)
      expect are_moved(lines_of(expected, 0), lines_of(pattern, 0), Point.zero())
      expect are_moved(lines_of(expected, 0), lines_of(pattern, 1), shift)
    }
  }
}

test "a polygon that's only moved and listed another way gets the same lines, moved" (
  family: Family,
  seed: u64,
) {
  given = each(symmetric_polygons(seed), lone_polygons(seed), sample(family, seed))
  var rng = random.new(~seed)

  // At the round turns, matching corners are often level, or one above the other.
  degrees = if rng.below(2) == 0 { 15.0 * F64(rng.below(24)) } else { 360.0 * rng.float() }
  polygons = given.polygons.map(outline => turned(outline, degrees))
  shift = Point { x: rng.float(), y: rng.float() } * 100.0
  moved = polygons.map(outline => {
    listings_both_ways(outline)[rng.below(2 * outline.size)].map(corner => corner + shift)
  })

  own = stars.draw_partial(Tiling(polygons), given.degrees)
  other = stars.draw_partial(Tiling(moved), given.degrees)
  expect own.unsuitable == other.unsuitable
  for at in 0..polygons.size {
    expect are_moved(lines_of(own, at), lines_of(other, at), shift)
  }
}

test "some of the symmetric samples get lines with less symmetry" {
  var lopsided = 0
  for seed in 0..60 {
    given = symmetric_polygons(u64(seed))
    pattern = stars.draw_partial(Tiling(given.polygons), given.degrees)
    for at in 0..given.polygons.size {
      // Lines with any of the polygon's turns have their bends balanced around its center.
      center = Point { x: 12.0 * F64(at), y: 0.0 }
      var total = Point { x: 0.0, y: 0.0 }
      for bend in lines_of(pattern, at).filter_map(line => line.bend) { total += bend - center }
      if total.length() > 1e-6 { lopsided += 1 }
    }
  }

  expect lopsided >= 15
}
