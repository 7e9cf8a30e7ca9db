import random
import ./geometry { distance }
import /tests/helpers/outlines { at }

fn line(start: Point, bend: Point?, end: Point) -> Line {
  Line { polygon: 0, first_ray: 0, second_ray: 0, start, bend, end }
}

const level = line(at(-1.0, 0.0), none, at(1.0, 0.0))

// Returns how many segments there are, and how many of them end at the origin.
fn counts(lines: [Line]) -> (Int, Int)? {
  segments = (try split_lines(lines, 1e-4)).segments
  (segments.size, segments.count(each => each.start == at(0.0, 0.0) or each.end == at(0.0, 0.0)))
}

test "lines that don't meet are only cut at their bends" {
  expect counts([level, line(at(-1.0, 2.0), at(0.0, 1.0), at(1.0, 2.0))]) == (3, 0)
}

test "three lines that cross at nearly one point share it" {
  upright = line(at(0.0, -1.0), none, at(0.0, 1.0))
  slanted = line(at(-1.0, -1.0), none, at(each(1.00002, 1.00018), 1.0))
  expect counts([level, upright, slanted]) == (6, 6)
}

test "a bend that touches a line cuts it" {
  shifted = line(at(-1.0, each(0.0, 0.00003, -0.00003)), none, at(1.0, 0.0))
  expect counts([shifted, line(at(-1.0, 1.0), at(0.0, 0.0), at(1.0, 1.0))]) == (4, 4)
}

test "lines can't run together" {
  expect counts([level, line(at(0.0, 1.0), at(0.5, 0.00001), at(2.0, 0.0))]) is none
}

test "a midpoint isn't moved onto another that's within the tolerance" {
  expect counts([level, line(at(1.00002, 0.0), none, at(2.0, 1.0))]) is none
  expect counts([level, line(at(1.0, 0.0), none, at(2.0, 1.0))]) == (2, 0)
}

test "crowded lines are either refused, or cut so that they meet only at their ends" (seed: u64) {
  var rng = random.new(seed)
  for _ in 0..100 {
    points = List.filled_by(9, _ => at(rng.float(), rng.float()))
    lines = List.filled_by(3, it => line(points[3 * it], points[3 * it + 1], points[3 * it + 2]))
    segments = split_lines(lines, 0.03)?.segments else continue
    ends = segments.flat_map(segment => [segment.start, segment.end])
    expect ends.all(a => ends.all(b => a == b or distance(a, b) > 0.03))
    expect segments.all(a => a.start != a.end and segments.all(b => a.crossing(b) is none))
  }
}
