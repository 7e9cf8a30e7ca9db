import ./geometry { edges, encloses, midpoint, signed_area }
import /tests/helpers/outlines { rectangle }

table corner_counts(kind: BuiltIn) -> List<Int> {
  :triangles                   => [3]
  :squares                     => [4]
  :hexagons                    => [6]
  :octagons_squares            => [4, 8]
  :hexagons_triangles          => [3, 6]
  :hexagons_squares_triangles  => [3, 4, 6]
  :dodecagons_triangles        => [3, 12]
  :dodecagons_hexagons_squares => [4, 6, 12]
  :decagons_bowties            => [6, 10]
}

test "a built-in tiling has the polygons that it's named for, with edges of the given length" {
  kind = each(BuiltIn.all)
  polygons = kind.tiling(30.0, 20.0, edge_length: 2.5).polygons
  expect Set.of(polygons.map(outline => outline.size)) == Set.of(corner_counts(kind))
  expect polygons.flat_map(edges).all(edge => edge.length().is_near(2.5, 1e-9))
}

test "a built-in tiling has no gaps" {
  all_edges = each(BuiltIn.all).tiling(14.0, 12.0).polygons.flat_map(edges)
  inner = all_edges.filter(edge => {
    middle = midpoint(edge.start, edge.end)
    middle.x.abs() < 5.0 and middle.y.abs() < 4.0
  })

  expect inner.size > 50
  expect inner.all(
    edge => all_edges.any(other => other.start == edge.end and other.end == edge.start)
  )
}

test "a patch has the polygons whose centers are in the rectangle, even on its border" {
  polygons = BuiltIn.squares.tiling(0.6, 0.2, edge_length: 0.1).polygons
  expect polygons.size == 7 * 3
  expect polygons.sum(signed_area).is_near(0.21, 1e-12)
}

test "a size must be a positive number" {
  bad = each(0.0, -1.0, F64.nan(), F64.infinity(), 1e300)
  expect BuiltIn.squares.tiling(bad, 1.0) fails BadSize {}
  expect BuiltIn.squares.tiling(1.0, bad) fails BadSize {}
  expect BuiltIn.squares.tiling(1.0, 1.0, bad) fails BadSize {}
  expect BuiltIn.squares.tiling(bad, bad, bad) fails BadSize {}
}

test "a tiling that covers a frame keeps its place around the origin" {
  kind = each(BuiltIn.all)
  around_origin = kind.tiling(120.0, 120.0, edge_length: 2.0).polygons
  covering = kind.covering(Frame { outline: rectangle(-43.0, 31.0, -38.0, 34.0) }, 2.0).polygons
  expect covering.size < around_origin.size / 8
  expect covering.all(outline => around_origin.any(other => {
    other.size == outline.size and distance(other[0], outline[0]) < 1e-9
  }))
}

test "a frame is covered, however far out it is" {
  x = each(0.0, -1234.5, 9e7)
  outline = rectangle(x + 0.01, -x + 0.02, x + 3.03, -x + 2.04)
  polygons = each(BuiltIn.all).covering(Frame { outline }).polygons
  expect outline.all(corner => polygons.count(polygon => encloses(polygon, corner)) == 1)
}

test "covering needs a sound frame and a positive edge length" {
  expect BuiltIn.squares.covering(Frame.rectangle(0.0, 1.0)) fails :too_few_corners(:outline)
  expect BuiltIn.squares.covering(Frame.rectangle(each(F64.nan(), 1e9), 1.0)) fails :out_of_range(
    :outline
  )

  bad = each(0.0, -1.0, F64.nan(), F64.infinity())
  expect BuiltIn.squares.covering(Frame.rectangle(1.0, 1.0), bad) fails BadSize {}
}
