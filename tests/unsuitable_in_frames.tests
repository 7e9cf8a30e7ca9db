// Checks which unsuitable polygons stop a fit.

import stars { Frame, Point, Tiling, Unsuitable, fit, fit_partial }
import ./helpers/outlines { outline_of, rectangle }
import ./helpers/results { counts_of, summary }
import ./helpers/screens { long_rectangle, small_square }

fn named(reports: [Unsuitable]) -> List<Size> { reports.map(report => report.polygon) }

test "an unsuitable polygon outside the frame is reported, and drawing succeeds" {
  fitted = fit(Tiling([small_square, long_rectangle]), Frame { outline: small_square }, 60.0)
  expect named(fitted.unframed.unsuitable) == [1]
  expect summary(fitted) == List.filled(4, (0.634, false, false)) + [(1.4641, true, true)]
  expect counts_of(fitted.groups) == [1, 4]
}

test "drawing fails for an unsuitable polygon in the frame, unless it's left blank" {
  tiling = Tiling([small_square, long_rectangle])
  frame = Frame { outline: rectangle(0.0, 0.0, 3.0, 2.0) }
  expect fit(tiling, frame, 60.0) fails :unsuitable(reports) and named(reports) == [1]

  fitted = fit_partial(tiling, frame, 60.0)
  expect named(fitted.unframed.unsuitable) == [1]
  expect summary(fitted).map(it => it.0) == [0.634, 0.634, 1.4641, 3.2679]
}

// Returns the polygons that drawing fails for, among a square and three rectangles.
fn in_the_way(take outline: List<Point>, take openings: List<List<Point>> = []) -> List<Size> {
  above = [rectangle(2.0, 2.0, 6.0, 4.0), rectangle(2.0, 4.0, 6.0, 6.0)]
  tiling = Tiling([long_rectangle, small_square] + above, tolerance: 0.01)
  frame = Frame { outline, openings }
  expect named(fit_partial(tiling, frame, 60.0).unframed.unsuitable) == [0, 2, 3]
  _ = fit(tiling, frame, 60.0) catch :unsuitable(reports) { return named(reports) }
  []
}

test "a polygon must reach into the frame by more than the tolerance" {
  expect in_the_way(rectangle(0.0, each(-1.0, 0.0, 0.5), 2.009, each(1.5, 2.009, 7.0))) == []
  expect in_the_way(rectangle(0.0, each(-1.0, 0.0, 0.5), 2.011, each(1.5, 2.009))) == [0]
  expect in_the_way(outline_of([(0.0, 0.0), (2.009, 1.0), (0.0, 2.0)])) == []
  expect in_the_way(outline_of([(0.0, 0.0), (2.011, 1.0), (0.0, 2.0)])) == [0]
}

test "a polygon reaches into a frame that's within it, around it or just the same" {
  expect in_the_way(rectangle(3.0, 2.5, 4.0, 3.5)) == [2]
  expect in_the_way(rectangle(2.0, 2.0, 6.0, 4.0)) == [2]
  expect in_the_way(rectangle(-9.0, -9.0, 9.0, 9.0)) == [0, 2, 3]
}

test "a polygon in an opening doesn't reach into the frame" {
  expect in_the_way(rectangle(-9.0, -9.0, 9.0, 9.0), [rectangle(2.0, 0.0, 6.0, 4.0)]) == [3]
}
