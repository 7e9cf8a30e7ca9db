import ./geometry { edges }
import ./helpers { faces_in }
import /tests/helpers/outlines { at, outline_of, rectangle }

// Returns each face's area, and how many corners and holes it has.
fn summary(outlines: [List<Point>]) -> List<(F64, Int, Int)> {
  faces_in(outlines)
    .map(face => (face.area(), face.outline.size, face.holes.size))
    .sorted_by(it => it)
}

expect faces_in([]).is_empty()

test "a loop encloses one counterclockwise face, whichever way it's drawn" {
  square = rectangle(0.0, 0.0, 2.0, 2.0)
  [face] = faces_in([each(square, square.reversed())]) else panic("there should be one face")
  expect face.area() == 4.0 and square.all(corner => face.outline.has(corner))
}

test "the space between loops that touch is a face too" {
  diamonds = [at(0.0, 0.0), at(2.0, 0.0), at(0.0, 2.0), at(2.0, 2.0)].map(center => {
    outline_of([(1.0, 0.0), (0.0, 1.0), (-1.0, 0.0), (0.0, -1.0)]).map(corner => center + corner)
  })

  expect summary(diamonds) == List.filled(5, (2.0, 4, 0))
}

test "a point with a negative zero is the same point" {
  halves = [
    Segment { start: at(0.0, 0.0), end: at(1.0, 0.0) },
    Segment { start: at(1.0, -0.0), end: at(0.0, 2.0) },
    Segment { start: at(0.0, 2.0), end: at(-0.0, -0.0) },
  ]

  expect trace(copy halves[..], 1e-4).faces.map(face => face.area()) == [1.0]
}

test "an island is a hole in the nearest face around it" {
  nested = [5.0, 1.0, 3.0].map(half => rectangle(-half, -half, half, half))
  expect summary(copy nested[..]) == [(4.0, 4, 0), (32.0, 4, 1), (64.0, 4, 1)]
}

test "each side of a segment has the face that it borders, as an outline or as a hole" {
  nested = [5.0, 1.0].map(half => rectangle(-half, -half, half, half))
  traced = trace(nested.flat_map(edges), 1e-4)
  areas = traced.layout.on_left.map(face => face.map(it => traced.faces[it].area()) else 0.0)
  expect areas == List.filled_by(16, walk => [96.0, 0.0, 4.0, 96.0][walk / 8 * 2 + walk % 2])
}
