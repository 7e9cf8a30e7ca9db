// Checks the parts of lines that are inside a frame, on cases whose answers are known.

import stars { Fitted, Frame, Point, Tiling, fit }
import ./helpers/outlines { outline_of, rectangle }
import ./helpers/screens { diamond, diamond_in, on_squares, screen, slotted, square }

test "lines that are wholly inside the frame are their own parts" {
  fitted = diamond_in(square)
  expect fitted.parts.map(part => part.line) == [0, 1, 2, 3]
  expect fitted.parts.map(part => part.points) == fitted.unframed.lines.map(line => line.points())
}

test "lines that are along the frame's edge or outside it have no parts" {
  expect diamond_in(each(diamond, rectangle(9.0, 9.0, 11.0, 11.0))).parts.is_empty()
}

fn parts_of_line(fitted: Fitted, line: Size) -> List<List<Point>> {
  fitted.parts
    .filter(part => part.line == line)
    .map(part => part.points.map(point => point.map(x => x.round_to(9))))
}

test "a line that leaves the frame and comes back gives two parts" {
  fitted = diamond_in(slotted)
  expect fitted.parts.size == 6
  expect parts_of_line(fitted, 0)
    == [outline_of([(2.0, 0.0), (2.5, 0.5)]), outline_of([(3.5, 1.5), (4.0, 2.0)])]
}

test "just the stretch of a line that runs along the frame's edge is left out" {
  opening = outline_of([(2.5, 0.5), (3.5, 0.5), (3.5, 1.5)])
  shift = Point { x: 0.0002, y: -0.0002 } * each(0.0, 1.0, -1.0)
  expect parts_of_line(diamond_in(square, [opening.map(corner => corner + shift)]), 0)
    == [outline_of([(2.0, 0.0), (2.5, 0.5)]), outline_of([(3.5, 1.5), (4.0, 2.0)])]
}

test "a line stays in one part if its bend is within the tolerance of the frame's edge" {
  // At 30 degrees, the lines bend toward the square's corners.
  pattern = stars.draw(Tiling([square]), 30.0)
  at = pattern.lines.find_where(line => line.bend is some(bend) and bend.x < 2.0 and bend.y < 2.0)
    else panic("there's a bend in each quarter")
  bend = pattern.lines[at].bend else panic("it was just found")
  for (depth, count) in [(-0.0003, 1), (0.0, 1), (0.0003, 1), (0.0005, 2)] {
    reach = bend.x + bend.y + depth * 2.0.sqrt()
    outline = outline_of([(reach + 9.0, -9.0), (9.0, 9.0), (-9.0, reach + 9.0)])
    fitted = fit(Tiling([square]), Frame { outline }, 30.0)
    expect parts_of_line(fitted, at).size == count
  }
}

test "a frame along lines of symmetry has 64 parts of lines" {
  expect on_squares(each(4.0, 4.0001, 3.9999), each(0.0, 100.0)).parts.size == 64
}

test "the screen has 784 parts of 760 lines" {
  parts = screen().parts
  expect parts.size == 784 and Set.of(parts.map(part => part.line)).size == 760
}
