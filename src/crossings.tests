import /tests/helpers/outlines { at }

test "a crossing is found wherever its two segments are in the list" {
  (first, second) = (each(0..4), each(0..4))
  if first >= second { return }

  var segments = List.filled_by(4, y => Segment { start: at(0.0, F64(y)), end: at(1.0, F64(y)) })
  expect find_crossing(segments) is none
  segments[second] = Segment { start: at(0.5, F64(first) - 0.5), end: at(0.5, F64(first) + 0.5) }
  expect find_crossing(segments) == (first, second)
}

test "the search finds every crossing, or stops at as many as are wanted" {
  rungs = List.filled_by(3, y => Segment { start: at(0.0, F64(y)), end: at(2.0, F64(y)) })
  segments = [Segment { start: at(1.0, -1.0), end: at(1.0, 3.0) }] + rungs
  all = List.filled_by(3, y => Crossing { first: 0, second: y + 1, point: at(1.0, F64(y)) })
  expect crossings_among(segments) == all
  expect crossings_among(segments, wanted: 2) == all[..2]
}
