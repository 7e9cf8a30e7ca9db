// Checks the pieces that fill a frame, on cases whose answers are known.

import stars { BuiltIn, Fitted, Frame, Piece, Point, Tiling, fit }
import ./helpers/outlines { outline_of, rectangle }
import ./helpers/results { cutting_list, has_outline, rounded_area, summary, total_area }
import ./helpers/screens { diamond, diamond_in, on_squares, screen, slotted, square }

fn source_corners(fitted: Fitted, piece: Piece) -> Int? {
  piece.source.map(source => fitted.unframed.faces[source].outline.size)
}

test "a square as its own frame has the diamond, and four triangles with no source" {
  fitted = diamond_in(square)
  expect summary(fitted) == List.filled(4, (2.0, false, false)) + [(8.0, true, true)]
  expect cutting_list(fitted.groups) == [(2.0, 3, 4), (8.0, 4, 1)]
}

test "a frame along a face's sides has just that face, even if it's out by nearly the tolerance" {
  (center, scale) = (Point { x: 2.0, y: 2.0 }, each(1.0, 0.9999, 1.0001, 1.00027))
  fitted = diamond_in(diamond.map(corner => center + (corner - center) * scale))
  expect fitted.pieces == [Piece { face: fitted.unframed.faces[0], source: 0, is_whole: true }]
}

test "a frame beyond the tiling, or with no tiling, is one face with no source" {
  outline = rectangle(9.0, 9.0, 11.0, 11.0)
  fitted = each(diamond_in(outline), fit(Tiling([]), Frame { outline }, 45.0))
  expect summary(fitted) == [(4.0, false, false)]
}

test "a frame within a face is part of that face" {
  expect summary(diamond_in(rectangle(1.5, 1.5, 2.5, 2.5))) == [(1.0, true, false)]
}

test "a slot cuts a face in two" {
  fitted = diamond_in(slotted)
  expect summary(fitted) == [
    (0.125, false, false),
    (0.25, true, false),
    (0.875, false, false),
    (1.5, false, false),
    (2.0, false, false),
    (2.0, false, false),
    (5.75, true, false),
  ]

  expect fitted.groups.size == 6
  expect diamond_in(slotted.reversed()) == fitted
}

test "a face whose tip is only just cut off keeps both new corners, and isn't whole" {
  fitted = diamond_in(rectangle(-1.0, -1.0, 5.0, 3.9995))
  [cut, rest] = fitted.pieces.sorted_by(rounded_area) else panic("there should be two")
  blunted = outline_of([(2.0, 0.0), (4.0, 2.0), (2.0005, 3.9995), (1.9995, 3.9995), (0.0, 2.0)])
  expect has_outline(cut, blunted) and cut.source == 0 and not cut.is_whole
  expect rest.face.outline.size == 9 and rounded_area(rest) == 21.997 and rest.source is none

  whole = diamond_in(rectangle(-1.0, -1.0, 5.0, 3.9997)).pieces.filter(piece => piece.is_whole)
  expect whole is [piece] and has_outline(piece, diamond)
}

test "an opening within a face is a hole" {
  fitted = diamond_in(rectangle(-1.0, -1.0, 5.0, 5.0), [rectangle(1.5, 1.5, 2.5, 2.5)])
  expect summary(fitted) == [(7.0, true, false), (28.0, false, false)]
  expect fitted.pieces.all(piece => piece.face.holes.size == 1)
}

test "an opening that's just a face leaves that face out" {
  expect summary(diamond_in(rectangle(-1.0, -1.0, 5.0, 5.0), [diamond])) == [(28.0, false, false)]
}

test "a frame along lines of symmetry has half and quarter stars, and no slivers" {
  fitted = on_squares(each(4.0, 4.0001, 3.9999), each(0.0, 100.0))
  expect cutting_list(fitted.groups).map(((_, corners, count)) => (corners, count))
    == [(4, 4), (5, 12), (8, 9), (8, 16)]
  for piece in fitted.pieces {
    expect piece.is_whole == (piece.face.outline.size == 8)
    expect piece.source is some(source)
      and fitted.unframed.faces[source].area().round_to(4)
        == if rounded_area(piece) == 0.7071 { 0.7071 } else { 0.2929 }
  }

  expect cutting_list(on_squares(4.0).groups).map(group => group.0)
    == [0.0732, 0.1464, 0.2929, 0.7071]
}

test "a rectangle with a negative width or height is the same frame" {
  frame = Frame.rectangle(each(4.0, -4.0), each(4.0, -4.0))
  fitted = fit(BuiltIn.squares.covering(frame), frame, 67.5)
  expect fitted.parts.size == 64 and fitted.pieces.size == 41
  expect cutting_list(fitted.groups)
    == [(0.0732, 4, 4), (0.1464, 5, 12), (0.2929, 8, 9), (0.7071, 8, 16)]
}

test "slivers that are larger than the tolerance are kept" {
  fitted = on_squares(4.002)
  tiny = fitted.pieces.filter(piece => piece.face.area() < 1e-5)
  expect fitted.pieces.size == 57 and tiny.size == 16
  for piece in tiny {
    expect piece.face.outline.size == 3
    expect piece.source is some(source)
      and fitted.unframed.faces[source].area().round_to(4) == 0.7071
  }
}

test "the screen is filled by 421 pieces" {
  fitted = screen()
  expect fitted.pieces.size == 421 and fitted.pieces.all(piece => piece.source is not none)
  expect total_area(fitted.pieces).is_near(540000.0, 1e-6)

  whole = fitted.pieces.filter(piece => piece.is_whole).map(piece => piece.face.outline.size)
  expect whole.sorted() == List.filled(204, 6) + List.filled(60, 8) + List.filled(45, 16)
  for piece in fitted.pieces.sorted_by(piece => piece.face.area())[..24] {
    expect rounded_area(piece) == 1.6885 and source_corners(fitted, piece) == 16
  }
}

test "the screen's mirror images only match if a piece can be turned over" {
  (face_up, either_way) =
    (cutting_list(screen().groups), cutting_list(screen(can_flip: true).groups))
  expect face_up.size == 13 and face_up[..2] == [(1.6885, 3, 12), (1.6885, 3, 12)]
  expect either_way.size == 10 and either_way[0] == (1.6885, 3, 24)
}
