// Slow and obvious geometry, which shares no code with the package.

import stars { Face, Line, Point }

pub data Span { from: Point, to: Point }

pub fn sides(outline: [Point]) -> List<Span> {
  List.filled_by(outline.size, at => Span {
    from: outline[at],
    to: outline[(at + 1) % outline.size],
  })
}

pub fn legs(lines: [Line]) -> List<Span> {
  lines.flat_map(line => sides(line.points()).first_items(line.points().size - 1).map(leg => leg))
}

pub fn Span.at(self, fraction: F64) -> Point { @from + (@to - @from) * fraction }

pub fn Span.gap_to(self, point: Point) -> F64 {
  along = @to - @from
  if along.dot(point - @from) <= 0.0 { return (point - @from).length() }
  if along.dot(point - @to) >= 0.0 { return (point - @to).length() }
  along.cross(point - @from).abs() / along.length()
}

pub fn borders_of(face: Face) -> List<Span> { sides(face.outline) + face.holes.flat_map(sides) }

pub fn gap(spans: [Span], point: Point) -> F64 {
  var least = F64.infinity()
  for span in spans { least = min(least, span.gap_to(point)) }
  least
}

pub fn length_of(spans: [Span]) -> F64 { spans.sum(span => (span.to - span.from).length()) }

// The rings may run in either direction.
pub fn area_of(face: Face) -> F64 {
  areas = ([face.outline] + face.holes).map(ring => {
    sides(ring).sum(side => side.from.cross(side.to)).abs() / 2.0
  })

  areas[0] - areas[1..].sum()
}

// Returns how far along each span their lines cross, as fractions. It's none if they're parallel.
pub fn Span.fractions(self, other: Span) -> (F64, F64)? {
  (a, b, gap) = (@to - @from, other.to - other.from, other.from - @from)
  if a.cross(b).abs() < 1e-9 * a.length() * b.length() { return none }
  (gap.cross(b) / a.cross(b), gap.cross(a) / a.cross(b))
}

pub fn Span.crossing(self, other: Span) -> Point? {
  (own, others) = try @fractions(other)
  if 1e-9 < own < 1.0 - 1e-9 and 1e-9 < others < 1.0 - 1e-9 { @at(own) } else { none }
}

pub fn degrees_between(a: Point, b: Point) -> F64 { a.cross(b).atan2(a.dot(b)).to_degrees() }

// Adds up the angles that the sides span, as seen from the point.
pub fn winds_around(outline: [Point], point: Point) -> Bool {
  sides(outline).sum(side => degrees_between(side.from - point, side.to - point)).abs() > 180.0
}

pub fn covers(face: Face, point: Point) -> Bool {
  winds_around(face.outline, point) and not face.holes.any(hole => winds_around(hole, point))
}

// Returns the spans' ends and crossings.
pub fn landmarks(spans: [Span]) -> List<Point> {
  var points = List<Point>()
  for at, span in spans {
    points.extend([span.from, span.to] + spans[..at].filter_map(other => span.crossing(other)))
  }

  points
}

// Says whether every end and crossing is either right on a span or well away from it, and likewise
// for each other. Then the tolerance has nothing to merge, and there's just one right answer.
pub fn is_clear_cut(spans: [Span], tolerance: F64) -> Bool {
  points = landmarks(spans)
  points.all(point => {
    gaps = spans.map(span => span.gap_to(point)) + points.map(other => (other - point).length())
    gaps.all(gap => gap < 1e-9 or gap > 2.0 * tolerance)
  })
}

// Says whether one outline can be laid on the other so that their lines land on each other too.
pub fn have_same_lines(
  outline: [Point],
  lines: [Line],
  other: [Point],
  other_lines: [Line],
  can_flip: Bool = false,
) -> Bool {
  base = sides(outline)[0]
  for side in sides(other) {
    for flip in [1.0, -1.0].first_items(if can_flip { 2 } else { 1 }) {
      for onto in [side, Span { from: side.to, to: side.from }] {
        corners = laid_on(outline, base, onto, flip)
        if corners.all(corner => other.any(it => (it - corner).length() < 1e-7))
            and lines.size == other_lines.size
            and lines.all(line => has_line(other_lines, laid_on(line.points(), base, onto, flip))) {
          return true
        }
      }
    }
  }

  false
}

// Says whether the other lines are just these, moved without being turned.
pub fn are_moved(lines: [Line], others: [Line], shift: Point) -> Bool {
  lines.size == others.size
    and lines.all(line => has_line(others, line.points().map(point => point + shift)))
}

// Moves the points so that one span starts and heads as the other does. A flip of -1 mirrors them.
fn laid_on(points: [Point], base: Span, onto: Span, flip: F64) -> List<Point> {
  from = (base.to - base.from).normalize_or_zero()
  to = (onto.to - onto.from).normalize_or_zero()
  points.map(point => {
    offset = point - base.from
    onto.from + to * from.dot(offset) + to.perpendicular() * (flip * from.cross(offset))
  })
}

fn has_line(lines: [Line], points: [Point]) -> Bool {
  lines.any(line => {
    line.points().size == points.size
      and points.all(point => line.points().any(it => (it - point).length() < 1e-7))
  })
}
