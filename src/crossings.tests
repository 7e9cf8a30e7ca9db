import ./helpers { at }

test "a crossing is found wherever its two segments are in the list" {
  (first, second) = (each(0..4), each(0..4))
  if first >= second { return }

  var segments = List.filled_by(4, y => Segment { start: at(0.0, F64(y)), end: at(1.0, F64(y)) })
  expect find_crossing(segments) is none
  segments[second] = Segment { start: at(0.5, F64(first) - 0.5), end: at(0.5, F64(first) + 0.5) }
  expect find_crossing(segments) == (first, second)
}
