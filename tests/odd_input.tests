// Input at the edges of what's allowed, and beyond them.

import random
import stars { BuiltIn, Frame, FrameError, Point, Tiling }
import ./helpers/outlines { outline_of, rectangle, turned }
import ./helpers/results { counts_of, total_area }
import ./helpers/samples { Family, sample }

test "the counts are the same at the smallest and largest sizes" {
  edge = each(1e-95, 1e99)
  pattern = stars.draw(BuiltIn.hexagons.tiling(4.0 * edge, 4.0 * edge, edge), 60.0)
  expect counts_of(pattern.groups) == [6, 7]
}

test "any numbers are either refused or drawn" (
  polygons: List<List<Point>>,
  tolerance: F64?,
  degrees: F64,
) {
  tiling = Tiling(polygons, tolerance) catch _ { return }
  if 0.0 < degrees < 90.0 {
    expect stars.draw_partial(tiling, degrees).faces.all(face => face.area() > 0.0)
  } else {
    expect stars.draw_partial(tiling, degrees) fails :bad_angle
  }
}

test "noise of about the tolerance never makes a face without area" (family: Family, seed: u64) {
  given = sample(family, seed)
  var rng = random.new(seed)
  noise = 0.03 * rng.float()
  shaken = given.polygons.map(outline => {
    outline.map(corner => corner + Point { x: rng.float(), y: rng.float() } * noise)
  })

  // With more noise than tolerance, neighbors may really overlap.
  tiling = Tiling(shaken, tolerance: 0.03) catch _ {
    expect noise > 0.02
    return
  }

  expect stars.draw_partial(tiling, given.degrees).faces.all(face => face.area() > 0.0)
}

test "a failure names the polygon" {
  sliver = rectangle(0.0, 0.0, 9.0, 1.0)
  var messages = List<Text>()
  _ = Tiling([sliver, sliver]) catch e { messages.push("{e}") }
  _ = stars.draw(Tiling([sliver]), 45.0) catch e { messages.push("{e}") }
  expect messages == [
    "polygons 0 and 1 overlap by more than the tolerance",
    "the angle doesn't suit 1 polygon. In polygon 0, a ray has no partner to meet",
  ]
}

test "a built-in tiling is refused or whole, whatever its edge length" (kind: BuiltIn, power: i16) {
  edge = 2.0.pow(F64(power % 1100) + 0.3)
  tiling = kind.tiling(4.1 * edge, 3.3 * edge, edge) catch _ {
    expect not 1e-95 < edge < 1e99
    return
  }

  expect tiling.polygons.size == kind.tiling(4.1, 3.3).polygons.size
}

test "any frame is either refused or filled" (frame: Frame) {
  fitted = stars.fit(BuiltIn.squares.tiling(3.0, 3.0), frame, 67.5) catch FrameError(_) { return }
  expect fitted.pieces.all(piece => piece.face.area() > 0.0)
}

test "a frame has the same pieces at the smallest and largest sizes, and far from the origin" {
  (edge, shift) = each((1e-95, 0.0), (1e99, 0.0), (1.0, 9e7))
  frame = Frame {
    outline: Frame.rectangle(4.0 * edge, 4.0 * edge).outline
      .map(it => it + Point { x: shift, y: shift }),
  }

  fitted = stars.fit(BuiltIn.squares.covering(frame, edge), frame, 67.5)
  expect fitted.parts.size == 64
  expect counts_of(fitted.groups) == [4, 9, 12, 16]
}

test "a frame that's right at the tolerance from a row of crossings is still filled" (
  hairs: i8,
  degrees: u8,
) {
  // Rounding decides which of the crossings count as on the edge.
  side = 4.0 + each(2e-4, -2e-4) + 2e-16 * F64(hairs)
  turn = F64(degrees)
  tiling = Tiling(BuiltIn.squares.tiling(6.0, 6.0).polygons.map(it => turned(it, turn)))
  frame = Frame { outline: turned(Frame.rectangle(side, side).outline, turn) }
  fitted = stars.fit(tiling, frame, each(45.0, 67.5, 89.9))
  expect total_area(fitted.pieces).is_near(side * side, 4.0 * side * 1.01e-4)
  expect fitted.pieces.all(piece => piece.source is not none and piece.face.area() > 0.0)
  expect fitted.pieces.count(piece => piece.is_whole) >= 9 + 4
}

test "a frame that cuts tips too sharp for floats is still filled" (depth: u8) {
  // The lines that leave a midpoint are within rounding of each other for many tolerances.
  tiling = Tiling(BuiltIn.squares.tiling(6.0, 6.0).polygons.map(it => turned(it, 20.0)), 1e-11)
  side = 3.0 + 2e-11 * F64(depth) * each(1.0, -1.0)
  frame = Frame { outline: turned(Frame.rectangle(side, side).outline, 20.0) }
  fitted = stars.fit(tiling, frame, 89.999)
  expect total_area(fitted.pieces).is_near(side * side, 1e-9)
  for piece in fitted.pieces {
    expect piece.source is some(source)
      and (piece.face.area() > 0.2) == (fitted.unframed.faces[source].area() > 0.5)
  }
}

test "a frame that's far larger than the tiling, or hardly larger than the tolerance, is filled" {
  tiling = BuiltIn.squares.tiling(3.0, 3.0)
  wedge = outline_of([(-9e7, -3e7), (9e7, 3e7), (-3e7, 9e7)])
  vast = stars.fit(tiling, Frame { outline: wedge }, 67.5)
  expect total_area(vast.pieces).is_near(9e15, 100.0)
  expect vast.pieces.count(piece => piece.source is none) == 1

  tiny = stars.fit(tiling, Frame.rectangle(1.5e-4, 1.5e-4), 67.5)
  expect tiny.pieces.size == 1 and tiny.pieces[0].source is not none
}

test "a slot that's hardly wider than the tolerance still cuts the faces apart" {
  // It runs along a line of symmetry, and both its sides pass through the same crossings.
  frame = Frame { ..Frame.rectangle(4.0, 4.0), openings: [Frame.rectangle(3.5, 1.5e-4).outline] }
  fitted = stars.fit(BuiltIn.squares.covering(frame), frame, 67.5)
  expect fitted.pieces.size == 41 + 3 and fitted.parts.size == 64
}

test "any least area is either refused or leaves the frame filled" (least_area: F64) {
  (tiling, frame) = (BuiltIn.squares.tiling(3.0, 3.0), Frame.rectangle(2.3, 3.1))
  if least_area >= 0.0 and least_area <= F64.max_value() {
    expect total_area(stars.fit(tiling, frame, 67.5, false, least_area).pieces)
      .is_near(2.3 * 3.1, 1e-9)
  } else {
    expect stars.fit(tiling, frame, 67.5, false, least_area) fails :bad_least_area
  }
}

test "scraps are joined at the smallest and largest sizes, and far from the origin" {
  (edge, shift) = each((1e-95, 0.0), (1e99, 0.0), (1.0, 9e7))
  frame = Frame {
    outline: Frame.rectangle(4.1 * edge, 4.1 * edge).outline
      .map(it => it + Point { x: shift, y: shift }),
  }

  tiling = BuiltIn.squares.covering(frame, edge)
  fitted = stars.fit(tiling, frame, 67.5, least_area: 0.01 * edge * edge)
  expect fitted.pieces.size == 41 and fitted.pieces.count(piece => piece.is_whole) == 25
}

test "scraps at tips too sharp for floats are joined, and the frame is still filled" (depth: u8) {
  tiling = Tiling(BuiltIn.squares.tiling(6.0, 6.0).polygons.map(it => turned(it, 20.0)), 1e-11)
  side = 3.0 + 2e-11 * F64(depth) * each(1.0, -1.0)
  frame = Frame { outline: turned(Frame.rectangle(side, side).outline, 20.0) }
  fitted = stars.fit(tiling, frame, 89.999, least_area: 0.1)
  expect total_area(fitted.pieces).is_near(side * side, 1e-9)
  expect fitted.pieces.all(piece => piece.is_whole or piece.face.area() >= 0.1)
}
