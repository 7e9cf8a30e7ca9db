import /tests/helpers/outlines { at, outline_of, rectangle }

const square = rectangle(0.0, 0.0, 2.0, 2.0)

fn meeting_of(outline: [Point], degrees: F64, first_ray: Size, second_ray: Size) -> Meeting? {
  all = meetings(outline, degrees, 1e-4)
  all.first_where(meeting => meeting.first_ray == first_ray and meeting.second_ray == second_ray)
}

test "rays from adjacent edges of a square meet on its diagonal" {
  meeting = meeting_of(square, 2.0.atan().to_degrees(), 0, 3) else panic("they should meet")
  expect meeting.bend is some(bend) and distance(bend, at(4.0 / 3.0, 2.0 / 3.0)) < 1e-12
  expect meeting.length.is_near(2.0 * 5.0.sqrt() / 3.0, 1e-12)
}

test "rays that point at each other meet without a bend, and not on the outline" {
  all = meetings(square, each(45.0, 45.0001, 44.9999), 1e-4)
  expect all.map(m => (m.first_ray, m.second_ray)) == [(0, 3), (1, 6), (2, 5), (4, 7)]
  expect all.all(m => m.bend is none and m.length.is_near(2.0.sqrt(), 1e-12))
}

test "a shallow bend is only moved halfway if the rays are within the tolerance there" {
  // The rays climb toward each other. Halfway, one is higher by half the difference in slope.
  (slope, x) = each((0.0101, 0.5), (0.0103, 0.0103 / 0.0203))
  left = Ray { origin: at(0.0, 0.0), direction: heading(0.01.atan().to_degrees()), reach: 1.0 }
  right = Ray { origin: at(1.0, 0.0), direction: -heading(-slope.atan().to_degrees()), reach: 1.0 }
  expect meet(left, right, 1e-4) is some((some(bend), _)) and bend.x.is_near(x, 1e-6)
}

test "a notch stops a ray, even if it only grazes it" {
  // Rays 0 and 3 aim at each other along the line from (4, 0) to (8, 4).
  notched_to = each((5.9, 2.1, true), (6.0, 2.0, false), (6.5, 1.5, false))
  (x, y, can_meet) = notched_to
  outline = outline_of([(0.0, 0.0), (8.0, 0.0), (8.0, 8.0), (x, y), (0.0, 8.0)])
  expect (meeting_of(outline, 45.0, 0, 3) is not none) == can_meet
}

test "rays that follow each other along one line don't meet" {
  // Rays 0 and 8 start at (2, 0) and (10, 8), on different steps of a staircase.
  stairs = outline_of([
    (0.0, 0.0),
    (4.0, 0.0),
    (4.0, 9.0),
    (8.0, 9.0),
    (8.0, 8.0),
    (12.0, 8.0),
    (12.0, 12.0),
    (0.0, 12.0),
  ])

  for degrees in 0..360 {
    turned = stairs.map(corner => corner.rotate(heading(F64(degrees))))
    expect meeting_of(turned, 45.0, 0, 8) is none
  }
}

test "rounding doesn't give a meeting to rays that follow each other, with nothing in the way" {
  for tenths in 0..3600 {
    degrees = F64(tenths) / 10.0
    behind = Ray { origin: at(0.0, 0.0), direction: heading(degrees), reach: 4.0 }
    direction = heading(degrees - 45.0).rotate(heading(45.0))
    ahead = Ray { origin: heading(degrees) * 5.0, direction, reach: 100.0 }
    expect meet(behind, ahead, 1e-4) is none and meet(ahead, behind, 1e-4) is none
  }
}
