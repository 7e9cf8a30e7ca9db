test "the picture has a path for each shape, and one for the lines" {
  svg = picture(stars.draw(BuiltIn.octagons_squares.tiling(6.0, 6.0), 67.5), 6.0).into_text()
  expect svg.starts_with("<svg") and svg.contains(`viewBox="-3 -3 6 6"`)
  expect svg.count("<path") == 3 + 1
}

test "a face is one closed path, the right way up" {
  corners: List<Point> = [
    Point { x: 1.0, y: 1.0 },
    Point { x: 2.0, y: 1.0 },
    Point { x: 1.0, y: 2.5 },
  ]
  expect path_around(Face { outline: corners }) == "M1.0000 -1.0000L2.0000 -1.0000L1.0000 -2.5000Z"
}
