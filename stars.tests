import ./src/geometry { distance, heading }
import ./tests/helpers/outlines { at, listed_from, outline_of, rectangle }
import ./tests/helpers/results { corners_and_counts }

const square = rectangle(0.0, 0.0, 2.0, 2.0)

// It's so thin that at 45 degrees, the rays from its long edges hit the far side almost at once.
const sliver = rectangle(0.0, -0.1, 2.0, 0.0)

test "a square at 45 degrees gets a diamond" {
  lines = draw(Tiling([square]), 45.0).lines
  expect lines.map(line => line.points()) == [
    outline_of([(1.0, 0.0), (2.0, 1.0)]),
    outline_of([(1.0, 0.0), (0.0, 1.0)]),
    outline_of([(2.0, 1.0), (1.0, 2.0)]),
    outline_of([(1.0, 2.0), (0.0, 1.0)]),
  ]
}

test "a hexagon at 60 degrees gets a six-pointed star" {
  lines = draw(BuiltIn.hexagons.tiling(1.0, 1.0), 60.0).lines
  expect lines.size == 6
  expect lines.all(
    line => line.bend is some(bend) and distance(bend, at(0.0, 0.0)).is_near(0.5, 1e-12)
  )
}

test "the angle must be between 0 and 90 degrees" {
  degrees = each(0.0, 90.0, -30.0, 120.0, F64.nan(), F64.infinity())
  expect draw(Tiling([square]), degrees) fails :bad_angle
  expect draw_partial(Tiling([square]), degrees) fails :bad_angle
}

test "an unsuitable polygon is reported, and only draw_partial carries on" {
  tiling = Tiling([square, sliver])
  report = Unsuitable { polygon: 1, reason: :unpaired_ray }
  expect draw(tiling, 45.0) fails :unsuitable(reports) and reports == [report]

  pattern = draw_partial(tiling, 45.0)
  expect pattern.unsuitable == [report]
  expect pattern.lines.map(line => line.polygon) == [0, 0, 0, 0]
}

test "a built-in tiling suits every half degree" {
  tiling = each(BuiltIn.all).tiling(6.0, 6.0)
  for halves in 1..180 {
    expect draw(tiling, F64(halves) / 2.0).lines.size
      == tiling.polygons.sum(outline => outline.size)
  }
}

test "an angle that's just past the one for straight lines suits triangles and bowties" {
  (kind, degrees, tolerance) = each(
    (BuiltIn.triangles, 60.015, 1e-4),
    (BuiltIn.triangles, 61.0, 0.005),
    (BuiltIn.decagons_bowties, 54.0125, 1e-4),
  )

  tiling = Tiling(kind.tiling(4.0, 4.0).polygons, tolerance)
  expect draw_partial(tiling, degrees).unsuitable.is_empty()
}

test "lines meet at the very same point on part of an edge, whose corners were given apart" {
  brick = rectangle(0.0, 1.0, 2.0, 2.0)
  above = [rectangle(1.0, 2.00001, 2.0, 3.0), rectangle(0.0, 2.0, 1.0, 3.0)]
  below = [rectangle(0.0, 0.0, 1.0, 1.0), rectangle(1.0, 0.0, 2.0, 1.0)]
  lines = draw(Tiling([brick] + above + below), 30.0).lines
  ends = lines.flat_map(line => [(line.polygon, line.start), (line.polygon, line.end)])
  shared = ends.filter(((_, point)) => distance(point, at(1.5, 2.0)) < 0.01)
  expect shared.map(((polygon, _)) => polygon) == [0, 0, 1, 1]
  expect shared.all(((_, point)) => point == shared[0].1)
}

test "an angle is unsuitable if the tolerance can't tell its lines from each other or an edge" {
  expect draw(Tiling([square]), 89.9999) fails :unsuitable([
    Unsuitable { reason: :crowded_lines, .. },
  ])
  expect draw(Tiling([square]), 0.0001) fails :unsuitable([
    Unsuitable { reason: :unpaired_ray, .. },
  ])
  expect draw(Tiling([square], tolerance: 1e-9), each(0.0001, 89.9999)).lines.size == 4
}

test "squares enclose a star in each, and a petal at each inner corner" {
  pattern = draw(BuiltIn.squares.tiling(2.0, 4.0), 60.0)
  expect pattern.faces.size == 3 * 5 + 2 * 4
  expect pattern.faces.all(face => face.outline.size == 8 and face.holes.is_empty())
}

test "a polygon alone in a gap makes a hole in the face around it" {
  grid = BuiltIn.squares.tiling(4.0, 4.0).polygons
  ring = grid.filter(outline => outline.any(corner => corner.max_abs_component() > 2.0))
  pattern = draw(Tiling(ring + [rectangle(-0.5, -0.5, 0.5, 0.5)]), 45.0)
  [moat] = pattern.faces.filter(face => not face.holes.is_empty()) else panic("there should be one")

  // The gap, less the island's diamond, and the corners of the ring's squares that open onto it.
  expect moat.area().is_near(9.0 - 0.5 + (12.0 * 2.0 + 4.0) / 8.0, 1e-9)
}

test "a honeycomb of seven has seven stars, and a hexagon at each inner corner" {
  flower = BuiltIn.hexagons.tiling(4.0, 4.0)
  expect corners_and_counts(draw(flower, 60.0).groups) == [(6, 6), (12, 7)]
}

test "squares' stars and petals match at 45 degrees, and not otherwise" {
  grid = BuiltIn.squares.tiling(2.0, 4.0)
  expect corners_and_counts(draw(grid, 45.0).groups) == [(4, 23)]
  expect corners_and_counts(draw(grid, 60.0).groups) == [(8, 8), (8, 15)]
}

test "mirror images are only counted together if a piece can be turned over" {
  wedge = outline_of([(0.0, 0.0), (4.0, 0.0), (1.5, 3.0)])
  pair = Tiling([wedge, wedge.map(corner => at(corner.x, -corner.y))])
  expect corners_and_counts(draw(pair, 20.0).groups) == [(6, 1), (6, 1)]
  expect corners_and_counts(draw(pair, 20.0, can_flip: true).groups) == [(6, 2)]
}

test "a polygon in which no tie matters lists its lines as the counterclockwise way does" {
  // A parallelogram's lines tie in pairs, and one of these two prefers the clockwise way.
  orders = [1.0, -1.0].map(slant => {
    outline = outline_of([(0.0, 0.0), (4.0, 0.0), (4.0 + slant, 3.0), (slant, 3.0)])
    draw(Tiling([outline]), 30.0).lines.map(line => (line.first_ray, line.second_ray))
  })

  expect orders == [[(1, 6), (2, 5), (0, 3), (4, 7)], [(0, 3), (4, 7), (2, 5), (1, 6)]]
}

test "lines that tie are listed from the first of a polygon's matching corners, however it lies" {
  (first, turn) = (each(0..4), heading(each(0.0, 100.0, 200.0)))
  outline = listed_from(square, first).map(corner => corner.rotate(turn))
  lines = draw(Tiling([outline]), 60.0).lines
  expect lines.map(line => (line.first_ray, line.second_ray)) == [(0, 3), (1, 6), (2, 5), (4, 7)]
}
