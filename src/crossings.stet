// Cuts one polygon's lines wherever they cross or touch. Lines stay inside their polygon, so those
// of different polygons only ever meet at their ends.

import ./geometry { Point, Segment }
import ./joining
import ./lines { Line }
import ./nearby { Index }

// Two positions in a list of points.
type Link = (Size, Size)

// Returns segments that meet only at their ends, where they share the very same point. Returns none
// if two lines run together, or crowd each other so that the tolerance can't tell them apart, since
// the faces between them couldn't be cut out.
pub fn split_lines(lines: [Line], tolerance: F64) -> List<Segment>? {
  claim if result is some(segments) {
    every line in lines { keep_line(segments, line, tolerance) }
  }

  // Welding keeps the earlier of two points. So the midpoints, which neighbors share, come first.
  var points = List.filled_by(2 * lines.size, at => if at % 2 == 0 {
    lines[at / 2].start
  } else {
    lines[at / 2].end
  })

  var routes = List<List<Size>>()
  for at, line in lines {
    invariant points.size >= 2 * lines.size and routes.size == at
    invariant every route in routes { route.size >= 2 and route.all(it => it < points.size) }

    if line.bend is some(bend) {
      routes.push([2 * at, points.size, 2 * at + 1])
      points.push(bend)
    } else {
      routes.push([2 * at, 2 * at + 1])
    }
  }

  points.append(crossing_points(lines.flat_map(legs_of)))
  (nodes, node_of) = joining.weld(points, tolerance)
  index = joining.index_of(nodes)

  var links = Set<Link>(), segments = List<Segment>()
  for at, line in lines {
    invariant every done in 0..at { keep_line(segments, lines[done], tolerance) }

    stops = stops_along(routes[at].map(point => node_of[point]), nodes, index, tolerance)

    // If a midpoint had moved, the neighbor's lines would no longer meet this one.
    if not is_very_same(nodes[stops[0]], line.start)
        or not is_very_same(nodes[stops[stops.size - 1]], line.end) {
      return none
    }

    steps = List<Link>.filled_by(
      stops.size - 1,
      step => (min(stops[step], stops[step + 1]), max(stops[step], stops[step + 1])),
    )
    for link in steps {
      if link.0 == link.1 or not links.add(link) { return none }
    }

    pieces = segments_between(nodes, steps)
    spec path = stops.map(stop => nodes[stop])
    prove leads(path, line.start, line.end, pieces)
    prove has_bend(routes[at], points, line)
    prove line.bend is none or stops.has(node_of[routes[at][1]])
    prove visits_bend(path, line, tolerance)
    prove keep_line(pieces, line, tolerance)
    prove every done in 0..=at { keep_line(segments + pieces, lines[done], tolerance) } by {
      more_segments_keep_line(segments, pieces, lines[done], tolerance)
    }

    segments.append(pieces)
  }

  // Moving a line onto a node may have pushed it across another.
  if joining.find_crossing(segments) is none { segments } else { none }
}

spec fn has_bend(route: [Size], points: [Point], line: Line) -> Bool {
  bend = line.bend else return true
  route.size == 3 and route[1] < points.size and identical(points[route[1]], bend)
}

// Returns the route's nodes, with the others that lie on the way between them.
fn stops_along(route: [Size], nodes: [Point], index: Index, tolerance: F64) -> List<Size> {
  proved require route.size >= 2 and route.all(node => node < nodes.size)
  proved require joining.is_index_of(index, nodes)

  claim result.size >= 2 and result.all(node => node < nodes.size)
  claim every node in route { result.has(node) }

  var stops: List<Size> = [route[0]]
  for at in 1..route.size {
    stops.append(joining.points_between(nodes, index, route[at - 1], route[at], tolerance))
    stops.push(route[at])
  }

  stops
}

fn is_very_same(a: Point, b: Point) -> Bool {
  claim result == identical(a, b)

  a.x.bits() == b.x.bits() and a.y.bits() == b.y.bits()
}

// The segments lead without a break from the very point where the line starts to the very point
// where it ends, and pass within the tolerance of its bend.
pub spec fn keep_line(segments: [Segment], line: Line, tolerance: F64) -> Bool {
  opaque

  any path: List<Point> {
    leads(path, line.start, line.end, segments) and visits_bend(path, line, tolerance)
  }
}

spec fn visits_bend(path: [Point], line: Line, tolerance: F64) -> Bool {
  bend = line.bend else return true
  any point in path {
    joining.is_within(point, bend, tolerance) or identical(point, bend)
  }
}

spec fn leads(path: [Point], from: Point, to: Point, segments: [Segment]) -> Bool {
  path.size >= 2
    and identical(path[0], from)
    and identical(path[path.size - 1], to)
    and every at in 1..path.size {
      any segment in segments {
        identical(segment, Segment { start: path[at - 1], end: path[at] })
          or identical(segment, Segment { start: path[at], end: path[at - 1] })
      }
    }
}

pub proof fn more_segments_keep_line(
  before: [Segment],
  after: [Segment],
  line: Line,
  tolerance: F64,
) {
  claim if keep_line(before, line, tolerance) or keep_line(after, line, tolerance) {
    keep_line(before + after, line, tolerance)
  }
}

fn segments_between(points: [Point], links: [Link]) -> List<Segment> {
  proved require every (from, to) in links { from < points.size and to < points.size }

  links.map(((from, to)) => Segment { start: points[from], end: points[to] })
}

fn legs_of(line: Line) -> List<Segment> {
  bend = line.bend else return [Segment { start: line.start, end: line.end }]
  [Segment { start: line.start, end: bend }, Segment { start: bend, end: line.end }]
}

fn crossing_points(segments: [Segment]) -> List<Point> {
  var points = List<Point>()
  for at, segment in segments {
    for other in segments[..at] {
      if segment.crossing(other) is some(point) { points.push(point) }
    }
  }

  points
}
