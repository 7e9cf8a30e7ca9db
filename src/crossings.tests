import ./helpers { at }

fn line(start: Point, bend: Point?, end: Point) -> Line {
  Line { polygon: 0, first_ray: 0, second_ray: 0, start, bend, end }
}

const level = line(at(-1.0, 0.0), none, at(1.0, 0.0))

// Returns how many segments there are, and how many of them end at the origin.
fn counts(lines: [Line]) -> (Int, Int)? {
  segments = try split_lines(lines, 1e-4)
  (segments.size, segments.count(each => each.start == at(0.0, 0.0) or each.end == at(0.0, 0.0)))
}

test "lines that don't meet are only cut at their bends" {
  expect counts([level, line(at(-1.0, 2.0), at(0.0, 1.0), at(1.0, 2.0))]) == (3, 0)
}

test "three lines that cross at nearly one point share it" {
  upright = line(at(0.0, -1.0), none, at(0.0, 1.0))
  expect counts([level, upright, line(at(-1.0, -1.0), none, at(1.00002, 1.0))]) == (6, 6)
}

test "a bend that touches a line cuts it" {
  shifted = line(at(-1.0, each(0.0, 0.00003, -0.00003)), none, at(1.0, 0.0))
  expect counts([shifted, line(at(-1.0, 1.0), at(0.0, 0.0), at(1.0, 1.0))]) == (4, 4)
}

test "lines can't run together" {
  expect counts([level, line(at(0.0, 1.0), at(0.5, 0.00001), at(2.0, 0.0))]) is none
}

test "a midpoint isn't moved onto another that's within the tolerance" {
  expect counts([level, line(at(1.00002, 0.0), none, at(2.0, 1.0))]) is none
  expect counts([level, line(at(1.0, 0.0), none, at(2.0, 1.0))]) == (2, 0)
}
