// Checks patterns in frames, on cases whose answers are known.

import stars {
  BuiltIn, Fitted, Frame, FrameError, PatternError, Piece, Point, Tiling, Unsuitable, fit,
  fit_partial,
}
import ./helpers/outlines { listed_from, outline_of, rectangle }
import ./helpers/results { counts_of, cutting_list, rounded_area, total_area }

const square = rectangle(0.0, 0.0, 4.0, 4.0)
const diamond = outline_of([(2.0, 0.0), (4.0, 2.0), (2.0, 4.0), (0.0, 2.0)])
const bowtie = outline_of([(0.0, 0.0), (4.0, 4.0), (4.0, 0.0), (0.0, 4.0)])

const slotted = outline_of([
  (0.0, 0.0),
  (4.0, 0.0),
  (4.0, 4.0),
  (3.5, 4.0),
  (3.5, 0.5),
  (2.5, 0.5),
  (2.5, 4.0),
  (0.0, 4.0),
])

// The square's lines enclose the diamond.
fn diamond_in(
  take outline: List<Point>,
  take openings: List<List<Point>> = [],
  least_area: F64 = 0.0,
) -> Fitted {
  fit(Tiling([square]), Frame { outline, openings }, 45.0, least_area: least_area)
}

// Returns each piece's area, whether it has a source and whether it's whole, smallest first.
fn summary(fitted: Fitted) -> List<(F64, Bool, Bool)> {
  fitted.pieces
    .map(piece => (rounded_area(piece), piece.source is not none, piece.is_whole))
    .sorted_by(it => it)
}

fn source_corners(fitted: Fitted, piece: Piece) -> Int? {
  piece.source.map(source => fitted.unframed.faces[source].outline.size)
}

test "a square as its own frame has the diamond, and four triangles with no source" {
  fitted = diamond_in(square)
  expect summary(fitted) == List.filled(4, (2.0, false, false)) + [(8.0, true, true)]
  expect cutting_list(fitted.groups) == [(2.0, 3, 4), (8.0, 4, 1)]
}

test "a frame along a face's sides has just that face, even if it's out by nearly the tolerance" {
  (center, scale) = (Point { x: 2.0, y: 2.0 }, each(1.0, 0.9999, 1.0001, 1.00027))
  fitted = diamond_in(diamond.map(corner => center + (corner - center) * scale))
  expect fitted.pieces == [Piece { face: fitted.unframed.faces[0], source: 0, is_whole: true }]
}

test "a frame beyond the tiling, or with no tiling, is one face with no source" {
  outline = rectangle(9.0, 9.0, 11.0, 11.0)
  fitted = each(diamond_in(outline), fit(Tiling([]), Frame { outline }, 45.0))
  expect summary(fitted) == [(4.0, false, false)]
}

test "a frame within a face is part of that face" {
  expect summary(diamond_in(rectangle(1.5, 1.5, 2.5, 2.5))) == [(1.0, true, false)]
}

test "a slot cuts a face in two" {
  fitted = diamond_in(slotted)
  expect summary(fitted) == [
    (0.125, false, false),
    (0.25, true, false),
    (0.875, false, false),
    (1.5, false, false),
    (2.0, false, false),
    (2.0, false, false),
    (5.75, true, false),
  ]

  expect fitted.groups.size == 6
  expect diamond_in(slotted.reversed()) == fitted
}

test "a face whose tip is only just cut off keeps both new corners, and isn't whole" {
  fitted = diamond_in(rectangle(-1.0, -1.0, 5.0, 3.9995))
  [cut, rest] = fitted.pieces.sorted_by(rounded_area) else panic("there should be two")
  blunted = outline_of([(2.0, 0.0), (4.0, 2.0), (2.0005, 3.9995), (1.9995, 3.9995), (0.0, 2.0)])
  expect has_outline(cut, blunted) and cut.source == 0 and not cut.is_whole
  expect rest.face.outline.size == 9 and rounded_area(rest) == 21.997 and rest.source is none

  whole = diamond_in(rectangle(-1.0, -1.0, 5.0, 3.9997)).pieces.filter(piece => piece.is_whole)
  expect whole is [piece] and has_outline(piece, diamond)
}

test "an opening within a face is a hole" {
  fitted = diamond_in(rectangle(-1.0, -1.0, 5.0, 5.0), [rectangle(1.5, 1.5, 2.5, 2.5)])
  expect summary(fitted) == [(7.0, true, false), (28.0, false, false)]
  expect fitted.pieces.all(piece => piece.face.holes.size == 1)
}

test "an opening that's just a face leaves that face out" {
  expect summary(diamond_in(rectangle(-1.0, -1.0, 5.0, 5.0), [diamond])) == [(28.0, false, false)]
}

test "a frame that isn't sound is refused, and so is a bad angle" {
  outline = rectangle(-1.0, -1.0, 5.0, 5.0)
  lock = rectangle(1.5, 1.5, 2.5, 2.5)
  expect diamond_in(outline, [rectangle(4.0, 1.5, 5.0, 2.5)]) fails :touching(:outline, :opening(0))
  expect diamond_in(outline, [rectangle(11.5, 1.5, 12.5, 2.5)]) fails :outside(0)
  expect diamond_in(outline, [lock, lock]) fails :touching(:opening(0), :opening(1))

  expect diamond_in(bowtie) fails FrameError.self_intersecting(:outline)
  expect diamond_in(Frame.rectangle(0.0, 1.0).outline) fails FrameError.too_few_corners(:outline)
  expect diamond_in(Frame.rectangle(F64.nan(), 1.0).outline) fails FrameError.out_of_range(:outline)
  expect fit(Tiling([square]), Frame { outline }, 90.0) fails :bad_angle
}

test "the angle is checked first, then the least area, and then the frame" {
  (tiling, frame) = (Tiling([square]), Frame { outline: bowtie })
  expect fit(tiling, frame, 90.0, least_area: -1.0) fails :bad_angle
  expect fit_partial(tiling, frame, 90.0, least_area: -1.0) fails :bad_angle
  expect fit(tiling, frame, 45.0, least_area: -1.0) fails :bad_least_area
  expect fit_partial(tiling, frame, 45.0, least_area: -1.0) fails :bad_least_area
  expect fit(tiling, frame, 45.0) fails FrameError.self_intersecting(:outline)
  expect fit_partial(tiling, frame, 45.0) fails FrameError.self_intersecting(:outline)
}

expect "{PatternError.bad_angle}"
  == "the contact angle must be more than 0 degrees and less than 90"

test "the message for nested openings names the inner one first" {
  (outline, lock) = (rectangle(-1.0, -1.0, 5.0, 5.0), rectangle(1.5, 1.5, 2.5, 2.5))
  var messages = List<Text>()
  _ = diamond_in(outline, [lock, square]) catch e { messages.push("{e}") }
  _ = diamond_in(outline, [square, lock]) catch e { messages.push("{e}") }
  expect messages
    == ["the frame's opening 0 is inside opening 1", "the frame's opening 1 is inside opening 0"]
}

test "a frame uses the tiling's tolerance" {
  thin = Frame.rectangle(4.0, 0.01)
  expect fit(Tiling([square]), thin, 45.0) succeeds
  expect fit(Tiling([square], 0.02), thin, 45.0) fails FrameError.too_few_corners(:outline)
}

fn on_squares(side: F64, shift: F64 = 0.0, least_area: F64 = 0.0) -> Fitted {
  half = side / 2.0
  frame = Frame { outline: rectangle(shift - half, -half, shift + half, half) }
  fit(BuiltIn.squares.covering(frame), frame, 67.5, least_area: least_area)
}

test "a frame along lines of symmetry has half and quarter stars, and no slivers" {
  fitted = on_squares(each(4.0, 4.0001, 3.9999), each(0.0, 100.0))
  expect cutting_list(fitted.groups).map(((_, corners, count)) => (corners, count))
    == [(4, 4), (5, 12), (8, 9), (8, 16)]
  for piece in fitted.pieces {
    expect piece.is_whole == (piece.face.outline.size == 8)
    expect piece.source is some(source)
      and fitted.unframed.faces[source].area().round_to(4)
        == if rounded_area(piece) == 0.7071 { 0.7071 } else { 0.2929 }
  }

  expect cutting_list(on_squares(4.0).groups).map(group => group.0)
    == [0.0732, 0.1464, 0.2929, 0.7071]
}

test "a rectangle with a negative width or height is the same frame" {
  frame = Frame.rectangle(each(4.0, -4.0), each(4.0, -4.0))
  fitted = fit(BuiltIn.squares.covering(frame), frame, 67.5)
  expect fitted.parts.size == 64 and fitted.pieces.size == 41
  expect cutting_list(fitted.groups)
    == [(0.0732, 4, 4), (0.1464, 5, 12), (0.2929, 8, 9), (0.7071, 8, 16)]
}

test "slivers that are larger than the tolerance are kept" {
  fitted = on_squares(4.002)
  tiny = fitted.pieces.filter(piece => piece.face.area() < 1e-5)
  expect fitted.pieces.size == 57 and tiny.size == 16
  for piece in tiny {
    expect piece.face.outline.size == 3
    expect piece.source is some(source)
      and fitted.unframed.faces[source].area().round_to(4) == 0.7071
  }
}

fn screen(can_flip: Bool = false, least_area: F64 = 0.0) -> Fitted {
  frame = Frame.rectangle(600.0, 900.0)
  fit(
    BuiltIn.octagons_squares.covering(frame, edge_length: 40.0),
    frame,
    67.5,
    can_flip,
    least_area,
  )
}

test "the screen is filled by 421 pieces" {
  fitted = screen()
  expect fitted.pieces.size == 421 and fitted.pieces.all(piece => piece.source is not none)
  expect total_area(fitted.pieces).is_near(540000.0, 1e-6)

  whole = fitted.pieces.filter(piece => piece.is_whole).map(piece => piece.face.outline.size)
  expect whole.sorted() == List.filled(204, 6) + List.filled(60, 8) + List.filled(45, 16)
  for piece in fitted.pieces.sorted_by(piece => piece.face.area())[..24] {
    expect rounded_area(piece) == 1.6885 and source_corners(fitted, piece) == 16
  }
}

test "the screen's mirror images only match if a piece can be turned over" {
  (face_up, either_way) =
    (cutting_list(screen().groups), cutting_list(screen(can_flip: true).groups))
  expect face_up.size == 13 and face_up[..2] == [(1.6885, 3, 12), (1.6885, 3, 12)]
  expect either_way.size == 10 and either_way[0] == (1.6885, 3, 24)
}

test "lines that are wholly inside the frame are their own parts" {
  fitted = diamond_in(square)
  expect fitted.parts.map(part => part.line) == [0, 1, 2, 3]
  expect fitted.parts.map(part => part.points) == fitted.unframed.lines.map(line => line.points())
}

test "lines that are along the frame's edge or outside it have no parts" {
  expect diamond_in(each(diamond, rectangle(9.0, 9.0, 11.0, 11.0))).parts.is_empty()
}

fn parts_of_line(fitted: Fitted, line: Size) -> List<List<Point>> {
  fitted.parts
    .filter(part => part.line == line)
    .map(part => part.points.map(point => point.map(x => x.round_to(9))))
}

test "a line that leaves the frame and comes back gives two parts" {
  fitted = diamond_in(slotted)
  expect fitted.parts.size == 6
  expect parts_of_line(fitted, 0)
    == [outline_of([(2.0, 0.0), (2.5, 0.5)]), outline_of([(3.5, 1.5), (4.0, 2.0)])]
}

test "just the stretch of a line that runs along the frame's edge is left out" {
  opening = outline_of([(2.5, 0.5), (3.5, 0.5), (3.5, 1.5)])
  shift = Point { x: 0.0002, y: -0.0002 } * each(0.0, 1.0, -1.0)
  expect parts_of_line(diamond_in(square, [opening.map(corner => corner + shift)]), 0)
    == [outline_of([(2.0, 0.0), (2.5, 0.5)]), outline_of([(3.5, 1.5), (4.0, 2.0)])]
}

test "a line stays in one part if its bend is within the tolerance of the frame's edge" {
  // At 30 degrees, the lines bend toward the square's corners.
  pattern = stars.draw(Tiling([square]), 30.0)
  at = pattern.lines.find_where(line => line.bend is some(bend) and bend.x < 2.0 and bend.y < 2.0)
    else panic("there's a bend in each quarter")
  bend = pattern.lines[at].bend else panic("it was just found")
  for (depth, count) in [(-0.0003, 1), (0.0, 1), (0.0003, 1), (0.0005, 2)] {
    reach = bend.x + bend.y + depth * 2.0.sqrt()
    outline = outline_of([(reach + 9.0, -9.0), (9.0, 9.0), (-9.0, reach + 9.0)])
    fitted = fit(Tiling([square]), Frame { outline }, 30.0)
    expect parts_of_line(fitted, at).size == count
  }
}

test "a frame along lines of symmetry has 64 parts of lines" {
  expect on_squares(each(4.0, 4.0001, 3.9999), each(0.0, 100.0)).parts.size == 64
}

test "the screen has 784 parts of 760 lines" {
  parts = screen().parts
  expect parts.size == 784 and Set.of(parts.map(part => part.line)).size == 760
}

// At 60 degrees, the square is suitable and the rectangles aren't.
const small_square = rectangle(0.0, 0.0, 2.0, 2.0)
const long_rectangle = rectangle(2.0, 0.0, 6.0, 2.0)

fn named(reports: [Unsuitable]) -> List<Size> { reports.map(report => report.polygon) }

test "an unsuitable polygon outside the frame is reported, and drawing succeeds" {
  fitted = fit(Tiling([small_square, long_rectangle]), Frame { outline: small_square }, 60.0)
  expect named(fitted.unframed.unsuitable) == [1]
  expect summary(fitted) == List.filled(4, (0.634, false, false)) + [(1.4641, true, true)]
  expect counts_of(fitted.groups) == [1, 4]
}

test "drawing fails for an unsuitable polygon in the frame, unless it's left blank" {
  tiling = Tiling([small_square, long_rectangle])
  frame = Frame { outline: rectangle(0.0, 0.0, 3.0, 2.0) }
  expect fit(tiling, frame, 60.0) fails :unsuitable(reports) and named(reports) == [1]

  fitted = fit_partial(tiling, frame, 60.0)
  expect named(fitted.unframed.unsuitable) == [1]
  expect summary(fitted).map(it => it.0) == [0.634, 0.634, 1.4641, 3.2679]
}

// Returns the polygons that drawing fails for, among a square and three rectangles.
fn in_the_way(take outline: List<Point>, take openings: List<List<Point>> = []) -> List<Size> {
  above = [rectangle(2.0, 2.0, 6.0, 4.0), rectangle(2.0, 4.0, 6.0, 6.0)]
  tiling = Tiling([long_rectangle, small_square] + above, tolerance: 0.01)
  frame = Frame { outline, openings }
  expect named(fit_partial(tiling, frame, 60.0).unframed.unsuitable) == [0, 2, 3]
  _ = fit(tiling, frame, 60.0) catch :unsuitable(reports) { return named(reports) }
  []
}

test "a polygon must reach into the frame by more than the tolerance" {
  expect in_the_way(rectangle(0.0, each(-1.0, 0.0, 0.5), 2.009, each(1.5, 2.009, 7.0))) == []
  expect in_the_way(rectangle(0.0, each(-1.0, 0.0, 0.5), 2.011, each(1.5, 2.009))) == [0]
  expect in_the_way(outline_of([(0.0, 0.0), (2.009, 1.0), (0.0, 2.0)])) == []
  expect in_the_way(outline_of([(0.0, 0.0), (2.011, 1.0), (0.0, 2.0)])) == [0]
}

test "a polygon reaches into a frame that's within it, around it or just the same" {
  expect in_the_way(rectangle(3.0, 2.5, 4.0, 3.5)) == [2]
  expect in_the_way(rectangle(2.0, 2.0, 6.0, 4.0)) == [2]
  expect in_the_way(rectangle(-9.0, -9.0, 9.0, 9.0)) == [0, 2, 3]
}

test "a polygon in an opening doesn't reach into the frame" {
  expect in_the_way(rectangle(-9.0, -9.0, 9.0, 9.0), [rectangle(2.0, 0.0, 6.0, 4.0)]) == [3]
}

// Says whether the piece has just these corners, in this order from any one of them.
fn has_outline(piece: Piece, corners: [Point]) -> Bool {
  outline = piece.face.outline.map(corner => corner.map(x => x.round_to(4)))
  first = outline.find(corners[0]) else return false
  listed_from(outline, first) == corners
}

test "a piece with just the least area isn't a scrap" {
  expect diamond_in(square, least_area: each(2.0, 0.0, -0.0)) == diamond_in(square)
}

test "a whole piece takes all the scraps around it, even if it's under the least area" {
  (before, after) = (diamond_in(square), diamond_in(square, least_area: each(3.0, 100.0)))
  expect summary(after) == [(16.0, true, false)] and has_outline(after.pieces[0], square)
  expect cutting_list(after.groups) == [(16.0, 4, 1)]
  expect after.parts.size == 4 and after.parts == before.parts and after.unframed == before.unframed
}

test "a least area that's negative or isn't finite is refused" {
  least_area = each(-1.0, -1e-300, F64.infinity(), -F64.infinity(), F64.nan())
  expect diamond_in(square, least_area: least_area) fails :bad_least_area
  expect fit_partial(
    Tiling([square]),
    Frame { outline: square },
    45.0,
    least_area: least_area,
  ) fails :bad_least_area
}

expect "{PatternError.bad_least_area}"
  == "the least area must be a finite number, and can't be negative"

test "a scrap goes to the neighbor that it shares most with, and not to the larger" {
  outline = outline_of([(3.0, 0.0), (4.0, 0.0), (4.0, 8.0), (3.5, 8.0), (3.5, 2.5), (3.0, 1.0)])
  (before, after) = (diamond_in(outline), diamond_in(outline, least_area: 1.0))
  expect summary(before) == [(0.5, true, false), (1.5, false, false), (2.875, false, false)]
  expect summary(after) == [(2.0, false, false), (2.875, false, false)]

  joined = outline_of([(3.0, 0.0), (4.0, 0.0), (4.0, 2.0), (3.5, 2.5), (3.0, 1.0)])
  expect after.pieces.any(piece => has_outline(piece, joined))
  expect after.pieces.max_by(rounded_area) == before.pieces.max_by(rounded_area)
}

test "a piece that takes a scrap keeps its source, and loses its flat corners" {
  fitted = diamond_in(slotted, least_area: 0.2)
  expect fitted.pieces.size == 6 and fitted.groups.size == 5

  joined = outline_of([(2.0, 0.0), (2.5, 0.5), (2.5, 4.0), (2.0, 4.0), (0.0, 2.0)])
  [piece] = fitted.pieces.filter(it => has_outline(it, joined)) else panic("there should be one")
  expect rounded_area(piece) == 5.875 and piece.source == 0
}

test "a piece that takes a scrap keeps its turn in the list" {
  expect diamond_in(slotted).pieces.map(rounded_area) == [5.75, 1.5, 0.25, 2.0, 0.875, 0.125, 2.0]
  expect diamond_in(slotted, least_area: 0.2).pieces.map(rounded_area)
    == [5.875, 1.5, 0.25, 2.0, 0.875, 2.0]
}

test "a scrap with a tie goes to one of the two neighbors" {
  fitted = diamond_in(slotted, least_area: 0.3)
  expect fitted.groups.size == 4
  expect [[0.875, 1.75, 2.0, 2.0, 5.875], [1.125, 1.5, 2.0, 2.0, 5.875]].any(
    areas => areas == summary(fitted).map(it => it.0)
  )
}

test "a scrap that fills a hole leaves just its own hole" {
  lock = rectangle(1.5, 1.5, 2.5, 2.5)
  fitted = diamond_in(rectangle(-1.0, -1.0, 5.0, 5.0), [lock], least_area: 10.0)
  expect summary(fitted) == [(35.0, false, false)]
  [hole] = fitted.pieces[0].face.holes else panic("there should be one hole")
  expect hole.size == 4 and lock.all(corner => hole.has(corner))
}

test "the screen's 24 triangles go to the pieces beside them" {
  (before, after) = (screen(), screen(least_area: 25.0))
  expect after.pieces.size == 397 and after.groups.size == 11
  expect after.pieces.count(piece => piece.is_whole) == 309
  expect after.parts.size == 784 and after.parts == before.parts
  expect summary(after)[0].0 == 98.7658

  gone = before.pieces.filter(piece => not after.pieces.has(piece))
  expect gone.map(piece => (rounded_area(piece), piece.face.outline.size)).sorted_by(it => it)
    == List.filled(24, (1.6885, 3)) + List.filled(24, (1141.4721, 7))

  either_way = cutting_list(screen(can_flip: true, least_area: 25.0).groups)
  expect either_way.size == 9 and either_way.has((1143.1606, 6, 24))
}

test "the slivers around a frame of squares go to pieces that weren't whole" {
  fitted = on_squares(4.1, least_area: 0.01)
  expect on_squares(4.1).pieces.size == 57 and fitted.pieces.size == 41
  expect fitted.pieces.count(piece => piece.is_whole) == 25
}

test "scraps are joined where an unsuitable polygon is left blank" {
  tiling = Tiling([small_square, long_rectangle])
  frame = Frame { outline: rectangle(0.0, 0.0, 3.0, 2.0) }
  expect fit(tiling, frame, 60.0, least_area: 1.0) fails :unsuitable(_)
  expect summary(fit_partial(tiling, frame, 60.0, least_area: 1.0))
    == [(2.7321, true, false), (3.2679, false, false)]
}

test "a scrap with only scraps beside it goes to the piece that takes one of those" {
  outline = outline_of([(3.0, 0.0), (4.0, 0.0), (4.0, 8.0), (3.5, 8.0), (3.5, 2.5), (3.0, 1.0)])
  fitted = diamond_in(outline, least_area: 2.0)
  expect summary(fitted) == [(4.875, false, false)] and has_outline(fitted.pieces[0], outline)
  expect diamond_in(outline, least_area: 3.0) == diamond_in(outline)
}

test "a wider screen has no scrap left in its corners" {
  frame = Frame.rectangle(650.0, 900.0)
  tiling = BuiltIn.octagons_squares.covering(frame, edge_length: 40.0)
  fitted = fit(tiling, frame, 67.5, least_area: 25.0)
  expect fitted.pieces.size == 433 and fitted.groups.size == 13
  expect fit(tiling, frame, 67.5, can_flip: true, least_area: 25.0).groups.size == 10
  expect summary(fitted)[0].0 == 98.7658

  corner = outline_of([
    (325.0, 450.0),
    (296.1017, 450.0),
    (289.7056, 434.5584),
    (299.7056, 410.4163),
    (325.0, 420.8936),
  ])
  expect fitted.pieces.any(piece => has_outline(piece, corner) and rounded_area(piece) == 1094.4801)
}

test "a scrap stays if it has no neighbor, or none but scraps" {
  outline = each(rectangle(1.5, 1.5, 2.5, 2.5), slotted)
  expect diamond_in(outline, least_area: 6.0) == diamond_in(outline)
}

test "a scrap that only touches a piece at a point waits for a stretch of outline" {
  // The tips of two diamonds meet, and the scraps above and below them go to the larger.
  tiling = Tiling([square, rectangle(4.0, 0.0, 8.0, 4.0)])
  fitted = fit(tiling, Frame { outline: rectangle(2.0, 1.5, 4.5, 2.5) }, 45.0, least_area: 1.0)
  expect summary(fitted) == [(2.5, true, false)]

  // This frame narrows to nothing where the tips meet, so the small one never gets any.
  top = outline_of([(4.5, 2.5), (4.0, 2.0003), (3.5, 2.5), (2.0, 2.5)])
  bottom = top.reversed().map(corner => Point { ..corner, y: 4.0 - corner.y })
  pinched = fit(tiling, Frame { outline: top + bottom }, 45.0, least_area: 1.0)
  expect summary(pinched) == [(0.25, true, false), (1.75, true, false)]
}

test "a scrap can close a piece around an opening, which becomes a hole" {
  // The opening crosses the diamond's side, so it was a notch in both pieces.
  frame = rectangle(1.0, -1.0, 3.9, 2.0)
  fitted = diamond_in(frame, [rectangle(2.8, 0.8, 3.2, 1.2)], least_area: 3.5)
  expect diamond_in(frame, [rectangle(2.8, 0.8, 3.2, 1.2)]).pieces.all(it => it.face.holes == [])
  expect summary(fitted) == [(8.54, false, false)]
  expect fitted.pieces[0].face.holes.map(hole => hole.size) == [4]
}
