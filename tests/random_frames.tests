// Checks the rules about frames, on random tilings and on frames that are made to fit them badly.

import random
import stars { BuiltIn, Fitted, Frame, FrameError, Point }
import ./helpers/cases { Case, Placing, expect_filled, probes_beside, random_case, triangle }
import ./helpers/plain {
  Span, area_of, borders_of, covers, gap, is_clear_cut, legs, length_of, sides,
}
import ./helpers/regions { enclosed_regions }
import ./helpers/results { pieces_at }
import ./helpers/samples { Family, offset }

test "the pieces are just the regions that the lines and the frame enclose" (
  family: Family,
  seed: u64,
) {
  // With a finer tolerance, there would be slivers and gaps that the strips take for rounding.
  Case { fitted, frame, tolerance, .. } = random_case(family, each(:anywhere, :exact), seed, 1e-5)
  spans = legs(fitted.unframed.lines) + borders_of(frame)
  if not is_clear_cut(spans, tolerance) { return }

  regions = enclosed_regions(spans).filter(region => covers(frame, region.probe))
  expect fitted.pieces.size == regions.size
  for region in regions {
    [piece] =
      pieces_at(fitted.pieces, region.probe) else panic("one piece should cover each region")
    expect piece.face.area()
      .is_near(region.area, tolerance * length_of(borders_of(piece.face)) / 2.0)
    expect piece.source == fitted.unframed.faces.find_where(face => covers(face, region.probe))

    whole_area = piece.source.map(source => fitted.unframed.faces[source].area())
    expect piece.is_whole == (whole_area is some(area) and area.is_near(piece.face.area(), 1e-12))
  }
}

test "the pieces fill the frame, however near its edge is to the lines" (
  family: Family,
  placing: Placing,
  seed: u64,
) {
  expect_cut_to_frame(random_case(family, placing, seed, each(none, 0.02)), seed)
}

test "a frame's edge passes halfway between two corners that are within the tolerance" {
  seed: u64 = 9065912935487501233
  expect_cut_to_frame(random_case(:built_in, :shaken, seed, 0.02), seed)
}

test "the pieces fill a frame whose corners are closer together than the tolerance" (
  family: Family,
  placing: Placing,
  seed: u64,
) {
  case = random_case(family, placing, seed, 0.02)
  rings = ([case.frame.outline] + case.frame.holes).map(ring => sides(ring).flat_map(side => {
    count = (length_of([side]) / 0.013).ceil().to_int() else panic("the frame is small")
    List.filled_by(count, at => side.at(F64(at) / F64(count)))
  }))

  // With so many corners, a sharp tip comes within the tolerance of touching itself.
  fine = Frame { outline: rings[0], openings: copy rings[1..] }
  fitted = stars.fit_partial(case.tiling, fine, case.degrees) catch FrameError(_) { return }
  expect_cut_to_frame(Case { ..case, fitted }, seed)
}

fn expect_cut_to_frame(case: Case, seed: u64) {
  Case { fitted, frame, tolerance, .. } = case
  (edge, lines) = (borders_of(frame), legs(fitted.unframed.lines))
  both = edge + lines
  expect_filled(fitted, area_of(frame), both, tolerance)

  // No corner sticks out, and each is on a line or on the frame's edge.
  for side in fitted.pieces.flat_map(piece => borders_of(piece.face)) {
    expect covers(frame, side.from) or gap(edge, side.from) <= 1.01 * tolerance
    expect gap(both, side.from) <= 2.0 * tolerance
  }

  for point in probes_beside([edge, lines], tolerance, seed) {
    sources = pieces_at(fitted.pieces, point).map(piece => piece.source)
    source = fitted.unframed.faces.find_where(face => covers(face, point))
    expect sources == if covers(frame, point) { [source] } else { [] }
  }
}

test "the parts are just what's inside the frame of each line" (
  family: Family,
  placing: Placing,
  seed: u64,
) {
  Case { fitted, frame, tolerance, .. } = random_case(family, placing, seed, each(none, 0.02))
  edge = borders_of(frame)
  for at, line in fitted.unframed.lines {
    own = legs([line])
    var kept = List<Span>()
    for part in fitted.parts.filter(it => it.line == at) {
      expect 2 <= part.points.size <= line.points().size
      kept.extend(sides(part.points)[..part.points.size - 1])
    }

    for point in kept.flat_map(span => [span.from, span.at(0.37), span.to]) {
      expect gap(own, point) < 1e-12
      expect covers(frame, point) or gap(edge, point) <= 2.0 * tolerance
    }

    for point in own.flat_map(leg => [0.003, 0.21, 0.58, 0.997].map(it => leg.at(it))) {
      if gap(edge, point) > 2.0 * tolerance and covers(frame, point) {
        expect kept.count(span => span.gap_to(point) < 1e-12) == 1
      }
    }
  }
}

test "shaking a frame by less than the tolerance makes no slivers and no more parts" (
  family: Family,
  seed: u64,
) {
  Case { fitted, frame, tolerance, tiling, degrees, .. } = random_case(family, :exact, seed)
  if not is_clear_cut(legs(fitted.unframed.lines) + borders_of(frame), 2.0 * tolerance) { return }

  var rng = random.new(seed)
  rings = ([frame.outline] + frame.holes).map(ring => {
    ring.map(corner => corner + offset(edit rng) * (1.4 * tolerance))
  })

  shaken =
    stars.fit_partial(tiling, Frame { outline: rings[0], openings: copy rings[1..] }, degrees)
  expect shaken.parts.map(part => part.line) == fitted.parts.map(part => part.line)
  expect origins(shaken) == origins(fitted)
}

fn origins(fitted: Fitted) -> List<(Int, Bool)> {
  fitted.pieces.map(piece => (piece.source else -1, piece.is_whole)).sorted()
}

test "a frame that's parallel to a face's sides, and within the tolerance, has no parts" {
  kind = each(BuiltIn.all)
  tiling = kind.tiling(5.0, 5.0)
  margin = each(-0.9, -0.3, 0.3, 0.9) * tiling.tolerance
  for group in stars.draw(tiling, kind.classic_angle).groups {
    fitted =
      stars.fit(tiling, Frame { outline: grown(group.shape.outline, margin) }, kind.classic_angle)

    // At a sharp corner, the frame can end more than the tolerance from the face's.
    expect fitted.parts.all(part => length_of(sides(part.points)) < 20.0 * tiling.tolerance)
    large = fitted.pieces.filter(it => length_of(sides(it.face.outline)) > 20.0 * tiling.tolerance)
    expect large.map(piece => piece.source) == [some(group.faces[0])]
  }
}

fn grown(outline: [Point], margin: F64) -> List<Point> {
  moved = sides(outline).map(side => {
    outward = (side.from - side.to).perpendicular().normalize_or_zero() * margin
    Span { from: side.from + outward, to: side.to + outward }
  })

  List.filled_by(moved.size, at => {
    (fraction, _) =
      moved[at].fractions(moved[(at + 1) % moved.size]) else panic("no corner is flat")
    moved[at].at(fraction)
  })
}

test "a built-in tiling gives every piece a source, at any angle" (kind: BuiltIn, seed: u64) {
  var rng = random.new(seed)
  corner = offset(edit rng) * 100.0
  frame = Frame { outline: triangle.map(it => corner + it * (0.1 + 4.0 * rng.float())) }
  degrees = each(0.5, 89.5, 18.0 * F64(1 + rng.below(4)), 1.0 + 88.0 * rng.float())
  fitted = stars.fit(kind.covering(frame, 2.0), frame, degrees)
  expect fitted.pieces.all(piece => piece.source is not none)
}

test "within a hair of 0 or 90 degrees, so does one whose polygons all suit the angle" (
  kind: BuiltIn,
  seed: u64,
) {
  var rng = random.new(seed)
  corner = offset(edit rng) * 100.0
  frame = Frame { outline: triangle.map(it => corner + it * (0.1 + 4.0 * rng.float())) }
  hair = 1e-4.pow(rng.float())
  fitted = stars.fit_partial(kind.covering(frame, 2.0), frame, each(hair, 90.0 - hair))
  if fitted.unframed.unsuitable.is_empty() {
    expect fitted.pieces.all(piece => piece.source is not none)
  }
}

test "the random frames have openings, split lines and run along them" {
  cases = List.filled_by(100, seed => random_case(Family.all[seed % 4], :exact, u64(seed)))
  expect cases.count(it => not it.frame.holes.is_empty()) >= 20
  expect cases.count(it => it.fitted.pieces.any(piece => piece.is_whole)) >= 20
  expect cases.count(
    it => Set.of(it.fitted.parts.map(part => part.line)).size < it.fitted.parts.size
  ) >= 10
  expect cases.count(it => {
    spans = legs(it.fitted.unframed.lines)
    borders_of(it.frame).any(side => gap(spans, side.at(0.37)) < 1e-9)
  }) >= 10

  expect cases.count(it => {
    is_clear_cut(legs(it.fitted.unframed.lines) + borders_of(it.frame), 2.0 * it.tolerance)
  }) >= 80
}
