// Checks the rules about lines on random tilings.

import stars { Line, Point, Tiling }
import ./helpers/plain { Span, degrees_between, legs, sides, winds_around }
import ./helpers/samples { Family, sample }

test "two lines leave each midpoint at the contact angle, or none if the polygon is unsuitable" (
  family: Family,
  seed: u64,
) {
  given = sample(family, seed)
  tiling = Tiling(given.polygons, tolerance: 1e-9)
  pattern = stars.draw_partial(tiling, given.degrees)
  for polygon, outline in tiling.polygons {
    own = legs(pattern.lines.filter(line => line.polygon == polygon))
    if pattern.unsuitable.any(report => report.polygon == polygon) {
      expect own.is_empty()
      continue
    }

    for side in sides(outline) {
      leaving = (own + own.map(leg => Span { from: leg.to, to: leg.from })).filter(
        leg => (leg.from - side.at(0.5)).length() < 1e-12
      )
      angles = leaving.map(leg => degrees_between(side.to - side.from, leg.to - leg.from))
      [low, high] = angles.sorted_by(angle => angle) else panic("there should be two")
      expect low.is_near(given.degrees, 1e-6) and high.is_near(180.0 - given.degrees, 1e-6)
    }
  }
}

test "no line leaves its polygon, even with a coarse tolerance" (family: Family, seed: u64) {
  given = sample(family, seed)
  tiling = Tiling(given.polygons, tolerance: each(1e-9, 0.02))
  for line in stars.draw_partial(tiling, given.degrees).lines {
    outline = tiling.polygons[line.polygon]
    for leg in legs([line]) {
      expect winds_around(outline, leg.at(0.5))
      expect sides(outline).all(side => leg.crossing(side) is none)
    }
  }
}

test "lines that end at nearly one point end at the very same point" (family: Family, seed: u64) {
  given = sample(family, seed)
  lines = stars.draw_partial(Tiling(given.polygons), given.degrees).lines
  ends = lines.flat_map(line => [line.start, line.end])
  expect ends.all(a => ends.all(b => a == b or (a - b).length() > 0.01))
}

// Pairs rays as the spec says, for a polygon that's too irregular to have ties or straight lines.
fn shortest_pairs(outline: [Point], degrees: F64) -> List<(Size, Size)>? {
  rays = sides(outline).flat_map(side => [degrees, 180.0 - degrees].map(turn => {
    radians = (side.to.y - side.from.y).atan2(side.to.x - side.from.x) + turn.to_radians()
    Span { from: side.at(0.5), to: side.at(0.5) + Point { x: radians.cos(), y: radians.sin() } }
  }))

  var free = List<Size>.filled_by(rays.size, ray => ray), pairs = List<(Size, Size)>()
  while not free.is_empty() {
    var options = List<(F64, (Size, Size))>()
    for a in free {
      for b in free.filter(other => other / 2 > a / 2) {
        (s, t) = rays[a].fractions(rays[b]) else continue
        paths = [Span { ..rays[a], to: rays[a].at(s) }, Span { ..rays[b], to: rays[b].at(t) }]
        is_clear = paths.all(path => sides(outline).all(side => path.crossing(side) is none))
        if s > 0.0 and t > 0.0 and is_clear { options.push((s + t, (a, b))) }
      }
    }

    (_, (a, b)) = try options.min_by(option => option.0)
    pairs.push((a, b))
    free.retain(ray => ray != a and ray != b)
  }

  pairs
}

test "rays are paired as a plain search for the shortest meeting pairs them" (seed: u64) {
  given = sample(:irregular, seed)
  tiling = Tiling(given.polygons, tolerance: 1e-9)
  lines = stars.draw_partial(tiling, given.degrees).lines
  for polygon, outline in tiling.polygons {
    pairs =
      lines.filter(line => line.polygon == polygon).map(line => (line.first_ray, line.second_ray))
    expect pairs.sorted() == (shortest_pairs(outline, given.degrees) else []).sorted()
  }
}

test "most samples have lines, and some polygons are unsuitable" {
  family = each(Family.all)
  var drawn = 0, unsuitable = 0
  for seed in 0..40 {
    given = sample(family, u64(seed))
    pattern = stars.draw_partial(Tiling(given.polygons), given.degrees)
    if not pattern.lines.is_empty() { drawn += 1 }
    unsuitable += pattern.unsuitable.size
  }

  expect drawn > 30 and (unsuitable > 0 or family is :built_in | :with_islands)
}
