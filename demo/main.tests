import random

fn fitted_to(kind: BuiltIn, size: F64) -> Fitted {
  frame = Frame.rectangle(size, size)
  stars.fit(kind.covering(frame), frame, 67.5)
}

test "the picture has a path for each whole shape, and one for the lines" {
  svg = picture(fitted_to(:octagons_squares, 6.0), 6.0).into_text()
  expect svg.starts_with("<svg") and svg.contains(`viewBox="-3 -3 6 6"`)
  expect svg.count("<path") == 3 + 1
}

test "a face is one closed path, the right way up" {
  corners: List<Point> = [
    Point { x: 1.0, y: 1.0 },
    Point { x: 2.0, y: 1.0 },
    Point { x: 1.0, y: 2.5 },
  ]
  expect path_around(Face { outline: corners }) == "M1.0000 -1.0000L2.0000 -1.0000L1.0000 -2.5000Z"
}

test "half and quarter stars get the color of the whole ones" {
  svg = picture(fitted_to(:squares, 4.0), 4.0).into_text()
  paths = svg.split_text("<path").list()[1..].map(path => (path.count("M"), path.count("Z")))
  expect paths == [(9 + 12 + 4, 9 + 12 + 4), (16, 16), (64, 0)]
}

test "pieces with no source are drawn too" {
  // This angle doesn't suit the triangles, but the frame is within a hexagon.
  frame = Frame.rectangle(1.0, 1.0)
  fitted = stars.fit(BuiltIn.hexagons_triangles.covering(frame), frame, 89.995)
  expect fitted.pieces.size == 7 and fitted.pieces.count(piece => piece.source is none) == 6

  paths = picture(fitted, 1.0).into_text().split_text("<path").list()[1..]
  expect paths.map(path => (path.count("Z"), path.contains(plain_color)))
    == [(1, false), (6, true), (0, false)]
}

test "each piece that the package returns is drawn once, whatever is left blank" (
  kind: BuiltIn,
  seed: u64,
) {
  var rng = random.new(seed)
  degrees = each(0.5 + 89.0 * rng.float(), 90.0 - 1e-4.pow(rng.float()), 1e-4.pow(rng.float()))
  size = 0.2 + 4.0 * rng.float()
  frame = Frame.rectangle(size, size)
  fitted = stars.fit_partial(kind.covering(frame), frame, degrees)

  svg = picture(fitted, size).into_text()
  expect svg.count("Z") == fitted.pieces.sum(piece => 1 + piece.face.holes.size)
  expect fitted.pieces.all(piece => svg.contains(path_around(piece.face)))
}
