import /tests/helpers/outlines { at, rectangle }

const pair = Layout.around([rectangle(0.0, 0.0, 1.0, 1.0), rectangle(1.0, 0.0, 2.0, 1.0)])

test "neighbors share one segment, with a region on each side" {
  expect pair.segments.size == 7
  expect along(pair.segments, 2) == Segment { start: at(1.0, 0.0), end: at(1.0, 1.0) }
  expect along(pair.segments, 3) == Segment { start: at(1.0, 1.0), end: at(1.0, 0.0) }
  expect pair.on_left[2] == 0 and pair.on_right(2) == 1
  expect pair.on_left[0] == 0 and pair.on_right(0) is none
}

test "a region that loses its number is outside" {
  second = pair.renumbered([none, some(0)], 1)
  expect second.on_left[2] is none and second.on_right(2) == 0
}
