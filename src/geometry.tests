import /tests/helpers/outlines { at, outline_of, rectangle }

const base = Segment { start: at(0.0, 0.0), end: at(4.0, 0.0) }

test "the distance to a segment is to its nearest point" {
  expect base.distance_to(at(1.0, -2.0)) == 2.0
  expect base.distance_to(at(7.0, 4.0)) == 5.0
  expect base.distance_to(at(-3.0, 0.0)) == 3.0
  expect Segment { start: at(1.0, 1.0), end: at(1.0, 1.0) }.distance_to(at(1.0, 3.0)) == 2.0
}

test "segments cross only if they pass through each other" {
  expect base.crossing(Segment { start: at(0.0, -1.0), end: at(2.0, 1.0) }) == at(1.0, 0.0)
  expect base.crossing(Segment { start: at(2.0, 0.0), end: at(2.0, 1.0) }) is none
  expect base.crossing(Segment { start: at(5.0, -1.0), end: at(5.0, 1.0) }) is none
  expect base.crossing(Segment { start: at(1.0, 0.0), end: at(6.0, 0.0) }) is none
}

test "separate parts of one slanted line don't cross" {
  for tenths in 0..3600 {
    step = heading(F64(tenths) / 10.0)
    first = Segment { start: step * 0.1, end: step * 1.3 }
    expect first.crossing(Segment { start: step * 1.7, end: step * 2.9 }) is none
  }
}

test "an area's sign gives the outline's direction, even far from the origin" {
  expect signed_area(rectangle(0.0, 0.0, 2.0, 3.0)) == 6.0
  expect signed_area(rectangle(1e12, 1e12, 1e12 + 2.0, 1e12 + 3.0).reversed()) == -6.0
}

test "an outline doesn't enclose the points in its notch" {
  notched = outline_of([(0.0, 0.0), (4.0, 0.0), (4.0, 4.0), (2.0, 1.0), (0.0, 4.0)])
  expect encloses(notched, at(1.0, 1.0)) and encloses(notched.reversed(), at(3.5, 2.0))
  expect not encloses(notched, at(2.0, 2.0)) and not encloses(notched, at(-1.0, 1.0))
}
