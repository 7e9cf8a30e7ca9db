// Random frames over random tilings, which are made to fit them badly.

import random { Rng }
import stars { Face, Fitted, Frame, FrameError, Point, Tiling }
import ./outlines { outline_of }
import ./plain { Span, gap, legs, length_of, sides }
import ./results { expect_each_grouped_once, total_area }
import ./samples { Family, nudged, offset, sample }

// How a frame's corners are placed. Most are put on the pattern's bends, crossings and lines, or
// are then shaken by about the tolerance.
pub type Placing = anywhere | exact | shaken

// The frame is the given one as a face, with its close corners merged.
pub data Case {
  fitted: Fitted,
  given: Frame,
  frame: Face,
  tolerance: F64,
  tiling: Tiling,
  degrees: F64,
}

pub fn random_case(family: Family, placing: Placing, seed: u64, tolerance: F64? = none) -> Case {
  given = if placing is :shaken and seed % 2 == 0 {
    nudged(family, seed)
  } else {
    sample(family, seed)
  }

  tiling = Tiling(given.polygons, tolerance)
  pattern = stars.draw_partial(tiling, given.degrees)
  spans = legs(pattern.lines) + sides(tiling.polygons.first() else triangle)
  var rng = random.new(seed +% 1)
  var openings = rng.below(3)
  loop {
    // Openings are seldom sound, so they get many tries.
    if openings > 0 and rng.below(60) == 0 { openings -= 1 }
    rings = List.filled_by(1 + openings, at => {
      ring = if at == 0 or rng.below(2) == 0 or pattern.faces.is_empty() {
        ring_among(edit rng, spans, placing, if at == 0 { 9.0 } else { 1.0 })
      } else {
        copy pattern.faces[rng.below(pattern.faces.size)].outline
      }

      noise = if placing is :shaken { 3.0 * tiling.tolerance } else { 0.0 }
      ring.map(corner => corner + offset(edit rng) * noise)
    })

    // Many of these frames aren't sound.
    frame = Frame { outline: rings[0], openings: copy rings[1..] }
    fitted = stars.fit_partial(tiling, frame, given.degrees) catch FrameError(_) { continue }
    expect fitted.unframed == pattern
    merged = rings.map(ring => without_close_corners(ring, tiling.tolerance))
    return Case {
      fitted,
      given: frame,
      frame: Face { outline: merged[0], holes: copy merged[1..] },
      tolerance: tiling.tolerance,
      tiling,
      degrees: given.degrees,
    }
  }
}

// A run of close corners that fits within the tolerance is one corner, halfway between its ends.
fn without_close_corners(ring: [Point], tolerance: F64) -> List<Point> {
  var runs = List<List<Point>>()
  for side in sides(ring) {
    if runs.is_empty() or length_of([side]) > tolerance { runs.push([]) }
    runs[runs.size - 1].push(side.to)
  }

  if (ring[1] - ring[0]).length() <= tolerance and runs.pop() is some(last) {
    runs[0] = last + runs[0]
  }

  merged = runs.flat_map(run => {
    middle = (run[0] + run[run.size - 1]) / 2.0
    if run.all(it => (it - middle).length() <= tolerance / 2.0) { [middle] } else { copy run }
  })

  is_tangled = sides(merged).any(a => sides(merged).any(b => a.crossing(b) is not none))
  if is_tangled { thinned(ring, tolerance) } else { thinned(merged, 1e-3 * tolerance) }
}

// As in a tiling, a corner that's within the tolerance of an earlier one is the same corner.
fn thinned(ring: [Point], tolerance: F64) -> List<Point> {
  var kept = List<Point>()
  for corner in ring {
    if kept.all(other => (corner - other).length() > tolerance) { kept.push(corner) }
  }

  kept
}

// The strips can't see an upright side, so this has none.
pub const triangle = outline_of([(0.0, 0.0), (1.0, 0.1), (0.3, 1.0)])

// Returns a ring around some point, which is usually concave. Some of its sides follow the spans.
fn ring_among(edit rng: Rng, spans: [Span], placing: Placing, reach: F64) -> List<Point> {
  center = spans[rng.below(spans.size)].from + offset(edit rng)
  near = spans.filter(span => span.gap_to(center) < reach)
  var corners = List<Point>()
  for _ in 0..3 + rng.below(6) {
    if placing is :anywhere or rng.below(5) == 0 {
      corners.push(center + offset(edit rng) * reach)
    } else {
      span = near[rng.below(near.size)]
      for _ in 0..1 + rng.below(2) {
        corners.push(span.at([0.0, 1.0, 0.5, 2.0, -1.0][rng.below(5)]))
      }
    }
  }

  corners.sort_by(corner => (corner.y - center.y).atan2(corner.x - center.x))
  if rng.below(2) == 0 { corners } else { corners.reversed() }
}

// Checks what holds for any pieces that fill a frame of this area, whatever they were cut from. The
// spans are those that they run along, each of which can be out by the tolerance.
pub fn expect_filled(fitted: Fitted, area: F64, spans: [Span], tolerance: F64) {
  expect fitted.pieces.all(piece => piece.face.area() > 0.0)
  expect total_area(fitted.pieces).is_near(area, tolerance * length_of(spans))
  expect_each_grouped_once(fitted.groups, fitted.pieces.size)
}

// Returns random points that are just clear of the spans, and about as many for each set of them. A
// side can move by the tolerance as it's cut, and again when a flat corner is dropped.
pub fn probes_beside(sets: [List<Span>], tolerance: F64, seed: u64) -> List<Point> {
  (choices, all) = (sets.filter(set => not set.is_empty()), sets.flatten())
  var rng = random.new(seed), probes = List<Point>()
  for _ in 0..60 {
    spans = rng.choice(choices) else break
    point = spans[rng.below(spans.size)].at(rng.float()) + offset(edit rng) * (20.0 * tolerance)
    if gap(all, point) > 2.0 * tolerance { probes.push(point) }
  }

  probes
}
