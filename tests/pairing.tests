// Checks the pairing against a plain search that allows for ties and straight lines.

import random
import stars { BuiltIn, Line, Point, Tiling }
import ./helpers/outlines { listed_from, listings, mirrored }
import ./helpers/plain { Span, degrees_between, have_same_lines, is_clear_cut, legs, sides }
import ./helpers/samples { Family, Sample, lone_polygons, lopsided_polygons, nudged, sample }

// One way to pair two rays. The steps are how many edges apart they start.
data Option { rays: (Size, Size), paths: List<Span>, is_straight: Bool, length: F64, steps: Int }

fn options_in(outline: [Point], degrees: F64, tolerance: F64) -> List<Option> {
  rays = sides(outline).flat_map(side => [degrees, 180.0 - degrees].map(turn => {
    radians = (side.to.y - side.from.y).atan2(side.to.x - side.from.x) + turn.to_radians()
    Span { from: side.at(0.5), to: side.at(0.5) + Point { x: radians.cos(), y: radians.sin() } }
  }))

  var options = List<Option>()
  for a, first in rays {
    for b, second in rays {
      if b / 2 <= a / 2 { continue }
      gap = (second.from - first.from).length()
      is_straight = passes(first, second.from, tolerance) and passes(second, first.from, tolerance)
      (s, t) = if is_straight {
        (gap / 2.0, gap / 2.0)
      } else {
        lengths_to_bend(first, second, tolerance) else continue
      }

      if keeps_clear(Span { ..first, to: first.at(s) }, outline, a / 2, tolerance)
          and keeps_clear(Span { ..second, to: second.at(t) }, outline, b / 2, tolerance) {
        ends = if is_straight {
          [first.at(s), second.at(t)]
        } else {
          [(first.at(s) + second.at(t)) / 2.0; 2]
        }

        paths: List<Span> = [Span { ..first, to: ends[0] }, Span { ..second, to: ends[1] }]
        steps = min(b / 2 - a / 2, outline.size + a / 2 - b / 2)
        options.push(Option { rays: (a, b), paths, is_straight, length: s + t, steps })
      }
    }
  }

  options
}

// A shallow bend is halfway along its line, if the rays are within the tolerance there.
fn lengths_to_bend(first: Span, second: Span, tolerance: F64) -> (F64, F64)? {
  (s, t) = try first.fractions(second)
  if s <= 0.0 or t <= 0.0 { return none }

  half = (s + t) / 2.0
  is_shallow = degrees_between(first.to - first.from, second.from - second.to).abs() < 18.194872339
  if is_shallow and (first.at(half) - second.at(half)).length() <= tolerance {
    (half, half)
  } else {
    (s, t)
  }
}

fn passes(ray: Span, point: Point, tolerance: F64) -> Bool {
  Span { ..ray, to: ray.at(100.0) }.gap_to(point) <= tolerance
}

// Says whether a path is farther than the tolerance from every edge but the one that it leaves.
fn keeps_clear(path: Span, outline: [Point], own: Size, tolerance: F64) -> Bool {
  for at, side in sides(outline) {
    if at == own { continue }
    gaps = [
      path.gap_to(side.from),
      path.gap_to(side.to),
      side.gap_to(path.from),
      side.gap_to(path.to),
    ]
    if path.crossing(side) is not none or gaps.any(gap => gap <= tolerance) { return false }
  }

  true
}

fn Option.shares_ray(self, other: Option) -> Bool {
  [@rays.0, @rays.1].any(ray => ray == other.rays.0 or ray == other.rays.1)
}

fn Option.edges(self) -> (Int, Int) { (@rays.0 / 2, @rays.1 / 2) }

// A tie is a choice between edges. Between the same two, the shorter meeting always wins.
fn Option.beats(self, other: Option, tolerance: F64) -> Bool {
  @length < other.length - (if @edges() == other.edges() { 1e-11 } else { tolerance })
    or (@length.is_near(other.length, 1e-11) and @steps < other.steps)
}

// Returns what's chosen, for each way of settling the ties that length and steps leave open.
fn outcomes(free: [Option], tolerance: F64) -> List<List<Option>> {
  shortest = free.min_by(option => option.length) else return [[]]
  tied = free.filter(option => option.length.is_near(shortest.length, 1e-11))
  best = tied.min_by(option => option.steps) else panic("the shortest ties with itself")

  // Either the best is taken, or a rival that's as good takes one of its rays first.
  rivals = free.filter(option => option.shares_ray(best) and not best.beats(option, tolerance))
  rivals.flat_map(taken => {
    rest = outcomes(free.filter(option => not option.shares_ray(taken)), tolerance)
    rest.map(chosen => [taken] + chosen)
  })
}

fn run_together(paths: [Span]) -> Bool {
  for at, a in paths {
    for b in paths[..at] {
      shared = [a.from, a.to, b.from, b.to].filter(end => max(a.gap_to(end), b.gap_to(end)) < 1e-11)
      if shared.any(end => (end - shared[0]).length() > 1e-6) { return true }
    }
  }

  false
}

fn Option.is_drawn_as(self, line: Line) -> Bool {
  @rays == (line.first_ray, line.second_ray)
    and if line.bend is some(bend) {
      not @is_straight and (bend - @paths[0].to).length() < 1e-7
    } else {
      @is_straight
    }
}

fn expect_plain_pairing(given: Sample, tolerance: F64?) {
  tiling = Tiling(given.polygons, tolerance)
  pattern = stars.draw_partial(tiling, given.degrees)
  for polygon, outline in tiling.polygons {
    all = outcomes(options_in(outline, given.degrees, tiling.tolerance), tiling.tolerance)
    complete = all.filter(chosen => chosen.size == outline.size)
    lines = pattern.lines.filter(line => line.polygon == polygon)
    match pattern.unsuitable.first_where(report => report.polygon == polygon)?.reason {
      none => {
        expect complete.any(
          chosen => chosen.all(option => lines.any(line => option.is_drawn_as(line)))
        )
        expect not run_together(legs(lines))
      }
      some(:unpaired_ray) => { expect complete.size < all.size }
      some(:crowded_lines) => {
        expect complete.any(chosen => {
          paths = chosen.flat_map(option => option.paths)
          run_together(paths) or not is_clear_cut(paths, tiling.tolerance)
        })
      }
    }
  }
}

test "each polygon is drawn or reported as a plain search says, with ties and straight lines" (
  family: Family,
  seed: u64,
) {
  given = each(sample(family, seed), nudged(family, seed), lone_polygons(seed))
  expect_plain_pairing(given, each(1e-9, none, 0.02))
}

test "near 90 degrees, a polygon is only reported if its lines crowd each other" (
  family: Family,
  seed: u64,
) {
  // Nearly all of a regular polygon's meetings tie here, which makes the plain search slow.
  polygons = copy sample(family, seed).polygons.first_items(if family is :built_in { 1 } else { 8 })
  expect_plain_pairing(Sample { polygons, degrees: each(89.9, 89.99, 89.999) }, none)
}

// Returns the lines that a polygon on a grid gets if its ties go counterclockwise from the corner
// whose tour is first in dictionary order, or none if that strands a ray.
fn settled_one_way(outline: [Point], degrees: F64) -> List<Line>? {
  tour = listings(outline).min_by(tour_key) else panic("a polygon has corners")

  var free = options_in(tour, degrees, 1e-9), lines = List<Line>()
  while free.min_by(option => option.length) is some(shortest) {
    tied = free.filter(option => option.length.is_near(shortest.length, 1e-9))
    best = tied.min_by(it => (it.steps, it.edges())) else panic("the shortest ties with itself")
    lines.push(Line {
      polygon: 0,
      first_ray: best.rays.0,
      second_ray: best.rays.1,
      start: best.paths[0].from,
      bend: if best.is_straight { none } else { best.paths[0].to },
      end: best.paths[1].from,
    })

    free = free.filter(option => not option.shares_ray(best))
  }

  if lines.size == outline.size { lines } else { none }
}

// Lists how far each side goes ahead and to the left of the one before, in millionths.
fn tour_key(outline: [Point]) -> List<Int> {
  vectors = sides(outline).map(side => side.to - side.from)
  var key = List<Int>()
  for at, vector in vectors {
    ahead = vectors[(at - 1).floor_mod(vectors.size)].normalize_or_zero()
    for part in [ahead.dot(vector), ahead.cross(vector)] {
      key.push((part * 1e6).round().to_int() else panic("the polygon is small"))
    }
  }

  key
}

test "a polygon is drawn just when one of the two ways of settling its ties works" (seed: u64) {
  given = each(lopsided_polygons(seed), lone_polygons(seed))
  tiling = Tiling(given.polygons, tolerance: 1e-9)
  pattern = stars.draw_partial(tiling, given.degrees)
  for polygon, outline in tiling.polygons {
    lines = pattern.lines.filter(line => line.polygon == polygon)
    ways = [outline, mirrored(outline).reversed()].filter_map(shape => {
      (shape, try settled_one_way(shape, given.degrees))
    })

    clear = ways.filter(((_, way)) => not run_together(legs(way)))
    match pattern.unsuitable.first_where(report => report.polygon == polygon)?.reason {
      none => {
        expect clear.any(
          ((shape, way)) => have_same_lines(outline, lines, shape, way, can_flip: true)
        )
      }
      some(:unpaired_ray) => { expect ways.is_empty() }
      some(:crowded_lines) => { expect clear.is_empty() and not ways.is_empty() }
    }
  }
}

// Lines that would have met at a round angle miss each other here by up to a few tolerances.
test "a built-in tiling suits the angles near every round one, at any tolerance" (seed: u64) {
  var rng = random.new(seed)
  polygons = each(BuiltIn.all).tiling(4.0, 4.0).polygons
  tiling = Tiling(polygons, tolerance: 0.005 * 1e-4.pow(rng.float()))
  for round in [15.0, 18.0, 22.5, 30.0, 36.0, 45.0, 54.0, 60.0, 72.0] {
    for _ in 0..4 {
      degrees = round + (8.0 * (rng.float() - 0.5) * tiling.tolerance).to_degrees()
      expect stars.draw_partial(tiling, degrees).unsuitable.is_empty()
    }
  }
}

test "the samples have straight lines, ties that steps settle, and ties that they don't" {
  var straight = 0, settled = 0, open = 0
  for seed in 0..40 {
    given = lone_polygons(u64(seed))
    for outline in Tiling(given.polygons).polygons {
      options = options_in(outline, given.degrees, 1e-4)
      straight += options.count(option => option.is_straight)
      settled += options.count(a => {
        options.any(
          b => a.shares_ray(b) and a.length.is_near(b.length, 1e-11) and a.steps < b.steps
        )
      })

      if outcomes(options, 1e-4).size > 1 { open += 1 }
    }
  }

  expect straight > 0 and settled > 0 and open > 0
}

test "the samples have polygons that only one way draws, and some that two ways draw differently" {
  var one_way = 0, two_ways = 0
  for seed in 0..40 {
    given = lopsided_polygons(u64(seed))
    for outline in given.polygons {
      image = mirrored(outline).reversed()
      match (settled_one_way(outline, given.degrees), settled_one_way(image, given.degrees)) {
        (none, none) => {}
        (some(own), some(other)) => {
          if not have_same_lines(outline, own, image, other, can_flip: true) { two_ways += 1 }
        }
        else => one_way += 1
      }
    }
  }

  expect one_way > 0 and two_ways > 0
}
