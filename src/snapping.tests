import /tests/helpers/outlines { at, outline_of, rectangle }

const diamond = outline_of([(2.0, 0.0), (4.0, 2.0), (2.0, 4.0), (0.0, 2.0)])

// Returns what the ring becomes beside an outline, with a tolerance of 0.01.
fn snapped(ring: [Point], outline: [Point] = diamond) -> List<Point> {
  snap([copy ring], edges(outline), 0.01).rings[0].map(point => point.map(x => x.round_to(9)))
}

test "a ring that's clear of the segments stays as it is" {
  ring = each(rectangle(9.0, 9.0, 11.0, 11.0), rectangle(-0.011, -0.011, 4.011, 4.011))
  expect snapped(ring) == ring
  expect snapped(ring, []) == ring
}

test "a side goes through an end that's within the tolerance, and doesn't cross beside it" {
  y = each(-0.009, 0.0, 0.009)
  expect snapped(rectangle(-1.0, y, 5.0, 5.0))
    == outline_of([(-1.0, y), (2.0, 0.0), (5.0, y), (5.0, 5.0), (-1.0, 5.0)])
}

test "a side stops where it crosses a segment" {
  expect snapped(rectangle(-1.0, 0.5, 5.0, 5.0))
    == outline_of([(-1.0, 0.5), (1.5, 0.5), (2.5, 0.5), (5.0, 0.5), (5.0, 5.0), (-1.0, 5.0)])
}

test "a corner lands on an end, or else on a segment" {
  expect snapped(diamond.map(corner => corner + at(0.006, -0.006))) == diamond
  expect snapped(rectangle(3.004, 3.004, 5.0, 5.0))[0] == at(3.0, 3.0)
}

test "a corner that overshoots a tip by more than the tolerance leaves no spur" {
  expect snapped(diamond.map(corner => at(2.0, 2.0) + (corner - at(2.0, 2.0)) * 1.006)) == diamond
}

test "each side of a corner in a notch keeps to the segment that it runs along" {
  dart = outline_of([(0.0, 0.0), (1.0, -1.0), (0.0, 3.0), (-1.0, -1.0)])
  expect snapped([at(0.0, -0.012)] + dart[1..], dart)
    == [at(0.006, -0.006)] + dart[1..] + [at(-0.006, -0.006)]
}

test "a long, slanted side isn't near all that's in its bounds" {
  row = List.filled_by(100, x => Segment { start: at(F64(x), 0.0), end: at(F64(x), 1.0) })
  near = snap([outline_of([(-50.0, -100.0), (150.0, 100.0), (-50.0, 100.0)])], row, 0.01).near
  expect near.has(50) and near.size < 20
}

test "a corner lands on the segment that its side crosses at a slant, and not on a nearer one" {
  wedge = outline_of([(-0.014, -0.009), (5.0, 0.04), (5.0, 3.0)])
  ring = snapped(outline_of([(0.0, 0.0), (2.0, 0.0), (0.0, -2.0)]), wedge)
  expect edges(wedge)[0].distance_to(ring[0]) < 1e-8
}
