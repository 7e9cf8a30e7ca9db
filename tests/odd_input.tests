// Input at the edges of what's allowed, and beyond them.

import random
import stars { BuiltIn, Point, Tiling }
import ./samples { Family, sample }

test "the counts are the same at the smallest and largest sizes" {
  edge = each(1e-95, 1e99)
  pattern = stars.draw(BuiltIn.hexagons.tiling(4.0 * edge, 4.0 * edge, edge), 60.0)
  expect pattern.groups.map(group => group.count()).sorted() == [6, 7]
}

test "any numbers are either refused or drawn" (
  polygons: List<List<Point>>,
  tolerance: F64?,
  degrees: F64,
) {
  tiling = Tiling(polygons, tolerance) catch _ { return }
  if 0.0 < degrees < 90.0 {
    expect stars.draw_partial(tiling, degrees).faces.all(face => face.area() > 0.0)
  } else {
    expect stars.draw_partial(tiling, degrees) fails :bad_angle
  }
}

test "noise of about the tolerance never makes a face without area" (family: Family, seed: u64) {
  given = sample(family, seed)
  var rng = random.new(seed)
  noise = 0.03 * rng.float()
  shaken = given.polygons.map(outline => {
    outline.map(corner => corner + Point { x: rng.float(), y: rng.float() } * noise)
  })

  // With more noise than tolerance, neighbors may really overlap.
  tiling = Tiling(shaken, tolerance: 0.03) catch _ {
    expect noise > 0.02
    return
  }

  expect stars.draw_partial(tiling, given.degrees).faces.all(face => face.area() > 0.0)
}

test "a failure names the polygon" {
  sliver = [(0.0, 0.0), (9.0, 0.0), (9.0, 1.0), (0.0, 1.0)].map(((x, y)) => Point { x, y })
  var messages = List<Text>()
  _ = Tiling([sliver, sliver]) catch e { messages.push("{e}") }
  _ = stars.draw(Tiling([sliver]), 45.0) catch e { messages.push("{e}") }
  expect messages == [
    "polygons 0 and 1 overlap by more than the tolerance",
    "the angle doesn't suit 1 polygon. In polygon 0, a ray has no partner to meet",
  ]
}

test "a built-in tiling is refused or whole, whatever its edge length" (kind: BuiltIn, power: i16) {
  edge = 2.0.pow(F64(power % 1100) + 0.3)
  tiling = kind.tiling(4.1 * edge, 3.3 * edge, edge) catch _ {
    expect not 1e-95 < edge < 1e99
    return
  }

  expect tiling.polygons.size == kind.tiling(4.1, 3.3).polygons.size
}
