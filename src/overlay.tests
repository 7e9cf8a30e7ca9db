import random
import ./geometry { distance }
import /tests/helpers/outlines { at, outline_of, rectangle }

const square = edges(rectangle(0.0, 0.0, 4.0, 4.0))

// Returns where each of the route's walks starts and ends.
fn Overlay.steps(self, route: [Size]) -> List<(Point, Point)> {
  route.map(walk => {
    link = @links[walk / 2]
    if walk % 2 == 0 { (link.start, link.end) } else { (link.end, link.start) }
  })
}

test "a segment and the frame are both cut where they cross" {
  overlay = lay_over(square, [rectangle(3.0, 1.0, 5.0, 2.0)], 1e-4)
  expect overlay.routes.map(route => route.size) == [1, 3, 1, 1]
  expect overlay.steps(overlay.routes[1]).map(step => step.1.y) == [1.0, 2.0, 4.0]
  expect overlay.border.size == 6 and overlay.links.size == 12
}

test "where the frame runs along a segment, they share a link" {
  overlay = lay_over(square, [rectangle(4.00005, 1.0, 5.0, 2.0)], 1e-4)
  expect overlay.links.size == 9
  expect overlay.steps(overlay.routes[1])[1] == (at(4.0, 1.0), at(4.0, 2.0))
  expect overlay.steps(overlay.border)[3] == (at(4.0, 2.0), at(4.0, 1.0))
}

test "a side that's bent onto two ends also stops at one between them that was out of its reach" {
  tips = outline_of([(1.0, 0.99999e-4), (2.0, 1.00001e-4), (3.0, 0.99999e-4)])
  segments = tips.map(tip => Segment { start: tip, end: tip + at(0.0, 1.0) })
  overlay = lay_over(segments, [rectangle(-1e6, 0.0, 1e6, 2.0)], 1e-4)
  expect overlay.steps(overlay.border).map(step => step.1).first_items(3) == tips
}

test "with a coarse tolerance and any ring, links meet only at their ends" (seed: u64) {
  var rng = random.new(seed)
  segments = List
    .filled_by(16, it => rectangle(0.0, 0.0, 0.1, 0.15)
      .map(corner => { corner + at(F64(it % 4), F64(it / 4)) * 0.25 }))
    .flat_map(edges)

  ring = List.filled_by(3 + rng.below(6), _ => at(rng.float(), rng.float()))
  overlay = lay_over(segments, [ring], 0.04)
  for a in overlay.links {
    expect overlay.links.count(b => a.crossing(b) is not none or b == a) == 1
    expect overlay.links.all(b => [b.start, b.end].all(end => {
      end == a.start or end == a.end or a.distance_to(end) > 1e-15
    }))
  }

  // The segments haven't moved, and the border is closed.
  for position, segment in segments {
    steps = overlay.steps(overlay.routes[position])
    expect steps[0].0 == segment.start and steps[steps.size - 1].1 == segment.end
    expect steps.sum(((from, to)) => distance(from, to)).is_near(segment.length(), 1e-12)
  }

  border = overlay.steps(overlay.border)
  expect List
    .filled_by(border.size, it => border[it].1 == border[(it + 1) % border.size].0)
    .all(it => it)
}
