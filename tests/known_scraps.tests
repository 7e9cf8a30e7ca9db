// Checks how scraps are joined, on cases whose answers are known.

import stars { BuiltIn, Frame, PatternError, Point, Tiling, fit, fit_partial }
import ./helpers/outlines { outline_of, rectangle }
import ./helpers/results { cutting_list, has_outline, rounded_area, summary }
import ./helpers/screens {
  diamond_in, long_rectangle, on_squares, screen, slotted, small_square, square,
}

test "a piece with just the least area isn't a scrap" {
  expect diamond_in(square, least_area: each(2.0, 0.0, -0.0)) == diamond_in(square)
}

test "a whole piece takes all the scraps around it, even if it's under the least area" {
  (before, after) = (diamond_in(square), diamond_in(square, least_area: each(3.0, 100.0)))
  expect summary(after) == [(16.0, true, false)] and has_outline(after.pieces[0], square)
  expect cutting_list(after.groups) == [(16.0, 4, 1)]
  expect after.parts.size == 4 and after.parts == before.parts and after.unframed == before.unframed
}

test "a least area that's negative or isn't finite is refused" {
  least_area = each(-1.0, -1e-300, F64.infinity(), -F64.infinity(), F64.nan())
  expect diamond_in(square, least_area: least_area) fails :bad_least_area
  expect fit_partial(
    Tiling([square]),
    Frame { outline: square },
    45.0,
    least_area: least_area,
  ) fails :bad_least_area
}

expect "{PatternError.bad_least_area}"
  == "the least area must be a finite number, and can't be negative"

test "a scrap goes to the neighbor that it shares most with, and not to the larger" {
  outline = outline_of([(3.0, 0.0), (4.0, 0.0), (4.0, 8.0), (3.5, 8.0), (3.5, 2.5), (3.0, 1.0)])
  (before, after) = (diamond_in(outline), diamond_in(outline, least_area: 1.0))
  expect summary(before) == [(0.5, true, false), (1.5, false, false), (2.875, false, false)]
  expect summary(after) == [(2.0, false, false), (2.875, false, false)]

  joined = outline_of([(3.0, 0.0), (4.0, 0.0), (4.0, 2.0), (3.5, 2.5), (3.0, 1.0)])
  expect after.pieces.any(piece => has_outline(piece, joined))
  expect after.pieces.max_by(rounded_area) == before.pieces.max_by(rounded_area)
}

test "a piece that takes a scrap keeps its source, and loses its flat corners" {
  fitted = diamond_in(slotted, least_area: 0.2)
  expect fitted.pieces.size == 6 and fitted.groups.size == 5

  joined = outline_of([(2.0, 0.0), (2.5, 0.5), (2.5, 4.0), (2.0, 4.0), (0.0, 2.0)])
  [piece] = fitted.pieces.filter(it => has_outline(it, joined)) else panic("there should be one")
  expect rounded_area(piece) == 5.875 and piece.source == 0
}

test "a piece that takes a scrap keeps its turn in the list" {
  expect diamond_in(slotted).pieces.map(rounded_area) == [5.75, 1.5, 0.25, 2.0, 0.875, 0.125, 2.0]
  expect diamond_in(slotted, least_area: 0.2).pieces.map(rounded_area)
    == [5.875, 1.5, 0.25, 2.0, 0.875, 2.0]
}

test "a scrap with a tie goes to one of the two neighbors" {
  fitted = diamond_in(slotted, least_area: 0.3)
  expect fitted.groups.size == 4
  expect [[0.875, 1.75, 2.0, 2.0, 5.875], [1.125, 1.5, 2.0, 2.0, 5.875]].any(
    areas => areas == summary(fitted).map(it => it.0)
  )
}

test "a scrap that fills a hole leaves just its own hole" {
  lock = rectangle(1.5, 1.5, 2.5, 2.5)
  fitted = diamond_in(rectangle(-1.0, -1.0, 5.0, 5.0), [lock], least_area: 10.0)
  expect summary(fitted) == [(35.0, false, false)]
  [hole] = fitted.pieces[0].face.holes else panic("there should be one hole")
  expect hole.size == 4 and lock.all(corner => hole.has(corner))
}

test "the screen's 24 triangles go to the pieces beside them" {
  (before, after) = (screen(), screen(least_area: 25.0))
  expect after.pieces.size == 397 and after.groups.size == 11
  expect after.pieces.count(piece => piece.is_whole) == 309
  expect after.parts.size == 784 and after.parts == before.parts
  expect summary(after)[0].0 == 98.7658

  gone = before.pieces.filter(piece => not after.pieces.has(piece))
  expect gone.map(piece => (rounded_area(piece), piece.face.outline.size)).sorted_by(it => it)
    == List.filled(24, (1.6885, 3)) + List.filled(24, (1141.4721, 7))

  either_way = cutting_list(screen(can_flip: true, least_area: 25.0).groups)
  expect either_way.size == 9 and either_way.has((1143.1606, 6, 24))
}

test "the slivers around a frame of squares go to pieces that weren't whole" {
  fitted = on_squares(4.1, least_area: 0.01)
  expect on_squares(4.1).pieces.size == 57 and fitted.pieces.size == 41
  expect fitted.pieces.count(piece => piece.is_whole) == 25
}

test "scraps are joined where an unsuitable polygon is left blank" {
  tiling = Tiling([small_square, long_rectangle])
  frame = Frame { outline: rectangle(0.0, 0.0, 3.0, 2.0) }
  expect fit(tiling, frame, 60.0, least_area: 1.0) fails :unsuitable(_)
  expect summary(fit_partial(tiling, frame, 60.0, least_area: 1.0))
    == [(2.7321, true, false), (3.2679, false, false)]
}

test "a scrap with only scraps beside it goes to the piece that takes one of those" {
  outline = outline_of([(3.0, 0.0), (4.0, 0.0), (4.0, 8.0), (3.5, 8.0), (3.5, 2.5), (3.0, 1.0)])
  fitted = diamond_in(outline, least_area: 2.0)
  expect summary(fitted) == [(4.875, false, false)] and has_outline(fitted.pieces[0], outline)
  expect diamond_in(outline, least_area: 3.0) == diamond_in(outline)
}

test "a wider screen has no scrap left in its corners" {
  frame = Frame.rectangle(650.0, 900.0)
  tiling = BuiltIn.octagons_squares.covering(frame, edge_length: 40.0)
  fitted = fit(tiling, frame, 67.5, least_area: 25.0)
  expect fitted.pieces.size == 433 and fitted.groups.size == 13
  expect fit(tiling, frame, 67.5, can_flip: true, least_area: 25.0).groups.size == 10
  expect summary(fitted)[0].0 == 98.7658

  corner = outline_of([
    (325.0, 450.0),
    (296.1017, 450.0),
    (289.7056, 434.5584),
    (299.7056, 410.4163),
    (325.0, 420.8936),
  ])
  expect fitted.pieces.any(piece => has_outline(piece, corner) and rounded_area(piece) == 1094.4801)
}

test "a scrap stays if it has no neighbor, or none but scraps" {
  outline = each(rectangle(1.5, 1.5, 2.5, 2.5), slotted)
  expect diamond_in(outline, least_area: 6.0) == diamond_in(outline)
}

test "a scrap that only touches a piece at a point waits for a stretch of outline" {
  // The tips of two diamonds meet, and the scraps above and below them go to the larger.
  tiling = Tiling([square, rectangle(4.0, 0.0, 8.0, 4.0)])
  fitted = fit(tiling, Frame { outline: rectangle(2.0, 1.5, 4.5, 2.5) }, 45.0, least_area: 1.0)
  expect summary(fitted) == [(2.5, true, false)]

  // This frame narrows to nothing where the tips meet, so the small one never gets any.
  top = outline_of([(4.5, 2.5), (4.0, 2.0003), (3.5, 2.5), (2.0, 2.5)])
  bottom = top.reversed().map(corner => Point { ..corner, y: 4.0 - corner.y })
  pinched = fit(tiling, Frame { outline: top + bottom }, 45.0, least_area: 1.0)
  expect summary(pinched) == [(0.25, true, false), (1.75, true, false)]
}

test "a scrap can close a piece around an opening, which becomes a hole" {
  // The opening crosses the diamond's side, so it was a notch in both pieces.
  frame = rectangle(1.0, -1.0, 3.9, 2.0)
  fitted = diamond_in(frame, [rectangle(2.8, 0.8, 3.2, 1.2)], least_area: 3.5)
  expect diamond_in(frame, [rectangle(2.8, 0.8, 3.2, 1.2)]).pieces.all(it => it.face.holes == [])
  expect summary(fitted) == [(8.54, false, false)]
  expect fitted.pieces[0].face.holes.map(hole => hole.size) == [4]
}
