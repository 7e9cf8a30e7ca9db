// Cuts one polygon's lines wherever they cross or touch. Lines stay inside their polygon, so those
// of different polygons only ever meet at their ends.

import ./crossings { find_crossing }
import ./geometry { Point, Segment }
import ./lines { Line, legs_of }
import ./nearby { Index }
import ./points { index_of, is_index_of, is_on_leg, is_very_same, is_within, stops_along, weld }

// Two positions in a list of points.
type Link = (Size, Size)

// The segments are in the order of their lines, and there's a count of them for each line.
pub data Split { segments: List<Segment> = [], counts: List<Size> = [] }

pub spec fn are_counts_of(counts: [Size], lines: [Line], segments: [Segment]) -> Bool {
  counts.size == lines.size and counts.sum() == segments.size
}

// Returns segments that meet only at their ends, where they share the very same point. Returns none
// if two lines run together, or crowd each other so that the tolerance can't tell them apart, since
// the faces between them couldn't be cut out.
pub fn split_lines(lines: [Line], tolerance: F64) -> Split? {
  claim if result is some(split) {
    every line in lines { keep_line(split.segments, line, tolerance) }
  }

  claim if result is some(split) { are_on_lines(split.segments, lines, tolerance) }
  claim if result is some(split) { are_counts_of(split.counts, lines, split.segments) }

  (points, routes) = routes_of(lines)
  (nodes, node_of) = weld(points, tolerance)
  index = index_of(nodes)

  var used = Set<Link>(), segments = List<Segment>(), counts = List<Size>()
  for at, line in lines {
    // The segments so far follow each line that's done, and go nowhere else.
    invariant are_on_lines(segments, lines, tolerance)
    invariant every done in 0..at { keep_line(segments, lines[done], tolerance) }

    route = routes[at].map(point => node_of[point])
    own = try split_line(line, route, nodes, index, edit used, tolerance)
    prove every done in 0..=at { keep_line(segments + own, lines[done], tolerance) } by {
      more_segments_keep_line(segments, own, lines[done], tolerance)
    }

    counts.push(own.size)
    segments.append(own)
  }

  // Moving a line onto a node may have pushed it across another.
  if find_crossing(segments) is none { Split { segments, counts } } else { none }
}

// Returns the lines' ends, bends and crossings, and each line's route through those points.
fn routes_of(lines: [Line]) -> (List<Point>, List<List<Size>>) {
  claim result.1.size == lines.size
  claim every at, route in result.1 { is_route_of(route, result.0, lines[at]) }

  // Welding keeps the earlier of two points. So the midpoints, which neighbors share, come first.
  var points = List.filled_by(2 * lines.size, at => if at % 2 == 0 {
    lines[at / 2].start
  } else {
    lines[at / 2].end
  })

  var routes = List<List<Size>>()
  for at, line in lines {
    invariant points.size >= 2 * lines.size and routes.size == at

    // Bends are only added at the end, so the earlier routes still name the same points.
    invariant every done, route in routes { is_route_of(route, points, lines[done]) }

    if line.bend is some(bend) {
      routes.push([2 * at, points.size, 2 * at + 1])
      points.push(bend)
    } else {
      routes.push([2 * at, 2 * at + 1])
    }
  }

  points.append(crossing_points(lines.flat_map(legs_of)))
  (points, routes)
}

// Cuts one line at each node on its route, and adds its links to those that are used. Returns none
// if an end of it has moved, or a link has no length or was used already.
fn split_line(
  line: Line,
  route: [Size],
  nodes: [Point],
  index: Index,
  edit used: Set<Link>,
  tolerance: F64,
) -> List<Segment>? {
  proved require is_welded_route_of(route, nodes, line, tolerance) and is_index_of(index, nodes)

  claim if result is some(segments) { keep_line(segments, line, tolerance) }
  claim if result is some(segments) {
    every it in segments { is_along(it.start, it.end, line, tolerance) }
  }

  stops = stops_along(route, nodes, index, tolerance)

  // If a midpoint had moved, the neighbor's lines would no longer meet this one.
  if not is_very_same(nodes[stops[0]], line.start)
      or not is_very_same(nodes[stops[stops.size - 1]], line.end) {
    return none
  }

  links = List<Link>.filled_by(
    stops.size - 1,
    step => (min(stops[step], stops[step + 1]), max(stops[step], stops[step + 1])),
  )
  for link in links {
    if link.0 == link.1 or not used.add(link) { return none }
  }

  segments = segments_between(nodes, links)
  spec path = stops.map(stop => nodes[stop])
  spec course = route.map(node => nodes[node])
  prove is_course_of(course, line, tolerance)
  prove every step in 1..path.size { runs_along(path[step - 1], path[step], course, tolerance) }
  prove every step in 1..path.size { is_along(path[step - 1], path[step], line, tolerance) }

  // Each step of the path is one segment, which may point either way.
  prove every step in 1..path.size {
    identical(segments[step - 1], Segment { start: path[step - 1], end: path[step] })
      or identical(segments[step - 1], Segment { start: path[step], end: path[step - 1] })
  }

  prove leads(path, line.start, line.end, segments)
  prove line.bend is none or stops.has(route[1])
  prove visits_bend(path, line, tolerance)
  segments
}

spec fn is_route_of(route: [Size], points: [Point], line: Line) -> Bool {
  route.size == (if line.bend is none { 2 } else { 3 })
    and route.all(it => it < points.size)
    and identical(points[route[0]], line.start)
    and identical(points[route[route.size - 1]], line.end)
    and if line.bend is some(bend) { identical(points[route[1]], bend) }
}

// The same after welding, which may have moved the bend by the tolerance, and the ends too.
spec fn is_welded_route_of(route: [Size], nodes: [Point], line: Line, tolerance: F64) -> Bool {
  route.size == (if line.bend is none { 2 } else { 3 })
    and route.all(it => it < nodes.size)
    and if line.bend is some(bend) {
      is_within(nodes[route[1]], bend, tolerance) or identical(nodes[route[1]], bend)
    }
}

// The segments lead without a break from the very point where the line starts to the very point
// where it ends. They keep to the line all the way, and pass within the tolerance of its bend.
pub spec fn keep_line(segments: [Segment], line: Line, tolerance: F64) -> Bool {
  opaque

  any path: List<Point> {
    leads(path, line.start, line.end, segments)
      and visits_bend(path, line, tolerance)
      and every step in 1..path.size { is_along(path[step - 1], path[step], line, tolerance) }
  }
}

// There's no segment where there's no line.
pub spec fn are_on_lines(segments: [Segment], lines: [Line], tolerance: F64) -> Bool {
  every segment in segments {
    any line in lines { is_along(segment.start, segment.end, line, tolerance) }
  }
}

// Both points are within the tolerance of one leg of the line, whose bend may have moved as far.
spec fn is_along(a: Point, b: Point, line: Line, tolerance: F64) -> Bool {
  opaque

  any course: List<Point> {
    is_course_of(course, line, tolerance) and runs_along(a, b, course, tolerance)
  }
}

spec fn is_course_of(course: [Point], line: Line, tolerance: F64) -> Bool {
  course.size == (if line.bend is none { 2 } else { 3 })
    and identical(course[0], line.start)
    and identical(course[course.size - 1], line.end)
    and if line.bend is some(bend) {
      is_within(course[1], bend, tolerance) or identical(course[1], bend)
    }
}

spec fn runs_along(a: Point, b: Point, course: [Point], tolerance: F64) -> Bool {
  any leg in 1..course.size {
    is_on_leg(a, course[leg - 1], course[leg], tolerance)
      and is_on_leg(b, course[leg - 1], course[leg], tolerance)
  }
}

spec fn visits_bend(path: [Point], line: Line, tolerance: F64) -> Bool {
  bend = line.bend else return true
  any point in path { is_within(point, bend, tolerance) or identical(point, bend) }
}

spec fn leads(path: [Point], from: Point, to: Point, segments: [Segment]) -> Bool {
  path.size >= 2
    and identical(path[0], from)
    and identical(path[path.size - 1], to)
    and every at in 1..path.size {
      any segment in segments {
        identical(segment, Segment { start: path[at - 1], end: path[at] })
          or identical(segment, Segment { start: path[at], end: path[at - 1] })
      }
    }
}

pub proof fn more_segments_keep_line(
  before: [Segment],
  after: [Segment],
  line: Line,
  tolerance: F64,
) {
  claim if keep_line(before, line, tolerance) or keep_line(after, line, tolerance) {
    keep_line(before + after, line, tolerance)
  }
}

fn segments_between(points: [Point], links: [Link]) -> List<Segment> {
  proved require every (from, to) in links { from < points.size and to < points.size }

  links.map(((from, to)) => Segment { start: points[from], end: points[to] })
}

// This isn't `crossings_among`, which finds them in another order and measures each along the other
// segment. Either would change which point is kept. A polygon has too few legs to need an index.
fn crossing_points(segments: [Segment]) -> List<Point> {
  var points = List<Point>()
  for at, segment in segments {
    for other in segments[..at] {
      if segment.crossing(other) is some(point) { points.push(point) }
    }
  }

  points
}
