import ./geometry { edges }
import ./helpers { at, outline_of, rectangle }

fn faces_in(outlines: [List<Point>]) -> List<Face> { trace(outlines.flat_map(edges), 1e-4).faces }

// Returns each face's area, and how many corners and holes it has.
fn summary(outlines: [List<Point>]) -> List<(F64, Int, Int)> {
  faces_in(outlines)
    .map(face => (face.area(), face.outline.size, face.holes.size))
    .sorted_by(it => it)
}

expect faces_in([]).is_empty()

test "a loop encloses one counterclockwise face, whichever way it's drawn" {
  square = rectangle(0.0, 0.0, 2.0, 2.0)
  [face] = faces_in([each(square, square.reversed())]) else panic("there should be one face")
  expect face.area() == 4.0 and square.all(corner => face.outline.has(corner))
}

test "the space between loops that touch is a face too" {
  diamonds = [at(0.0, 0.0), at(2.0, 0.0), at(0.0, 2.0), at(2.0, 2.0)].map(center => {
    outline_of([(1.0, 0.0), (0.0, 1.0), (-1.0, 0.0), (0.0, -1.0)]).map(corner => center + corner)
  })

  expect summary(diamonds) == List.filled(5, (2.0, 4, 0))
}

test "a point with a negative zero is the same point" {
  halves = [
    Segment { start: at(0.0, 0.0), end: at(1.0, 0.0) },
    Segment { start: at(1.0, -0.0), end: at(0.0, 2.0) },
    Segment { start: at(0.0, 2.0), end: at(-0.0, -0.0) },
  ]

  expect trace(halves, 1e-4).faces.map(face => face.area()) == [1.0]
}

test "an island is a hole in the nearest face around it" {
  nested = [5.0, 1.0, 3.0].map(half => rectangle(-half, -half, half, half))
  expect summary(copy nested[..]) == [(4.0, 4, 0), (32.0, 4, 1), (64.0, 4, 1)]
}

test "a line that touches a side from outside doesn't give it a corner" {
  square = outline_of([(1.0, 0.0), (2.0, 0.0), (2.0, 2.0), (0.0, 2.0), (0.0, 0.0)])
  triangle = outline_of([(1.0, 0.0), (0.0, -1.0), (2.0, -1.0)])
  expect summary([square, triangle]) == [(1.0, 3, 0), (4.0, 4, 0)]
}

test "a gentle curve isn't flattened by more than the tolerance" {
  arch = List.filled_by(201, step => at(F64(step), 1e-5 * F64(step * (200 - step))))
  [face] = faces_in([arch]) else panic("there should be one face")
  expect arch.all(point => edges(face.outline).any(side => side.distance_to(point) <= 1e-4))
}

test "a sliver keeps its corners" {
  sliver = outline_of([(0.0, 0.0), (1.0, -0.00008), (2.0, 0.0), (1.0, 0.00008)])
  expect faces_in([sliver]).map(face => face.outline.size) == [4]
}

test "a hole has no flat corners either" {
  island = outline_of([(1.0, 1.0), (2.0, 1.00005), (3.0, 1.0), (2.0, 3.0)])
  faces = faces_in([rectangle(0.0, 0.0, 4.0, 4.0), island])
  expect faces.flat_map(face => face.holes).map(hole => hole.size) == [3]
}

test "each side of a segment has the face that it borders, as an outline or as a hole" {
  nested = [5.0, 1.0].map(half => rectangle(-half, -half, half, half))
  traced = trace(nested.flat_map(edges), 1e-4)
  areas = traced.on_left.map(face => face.map(it => traced.faces[it].area()) else 0.0)
  expect areas == List.filled_by(16, walk => [96.0, 0.0, 4.0, 96.0][walk / 8 * 2 + walk % 2])
}
