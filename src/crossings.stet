// Cuts one polygon's lines wherever they cross or touch. Lines stay inside their polygon, so those
// of different polygons only ever meet at their ends.

import ./geometry { Point, Segment }
import ./joining
import ./lines { Line }

// Returns segments that meet only at their ends, where they share the very same point. Returns none
// if two lines run together, or crowd each other so that the tolerance can't tell them apart, since
// the faces between them couldn't be cut out.
pub fn split_lines(lines: [Line], tolerance: F64) -> List<Segment>? {
  // Welding keeps the earlier of two points. So the midpoints, which neighbors share, come first.
  var points = lines.flat_map(line => [line.start, line.end]), legs = List<(Size, Size)>()
  for at, line in lines {
    if line.bend is some(bend) {
      legs.push((2 * at, points.size))
      legs.push((points.size, 2 * at + 1))
      points.push(bend)
    } else {
      legs.push((2 * at, 2 * at + 1))
    }
  }

  points.append(crossing_points(segments_between(points, legs)))
  (nodes, node_of) = joining.weld(points, tolerance)
  index = joining.index_of(nodes)

  var links = Set<(Size, Size)>()
  for (start, end) in legs {
    (from, to) = (node_of[start], node_of[end])
    stops = [from] + joining.points_between(nodes, index, from, to, tolerance) + [to]
    for at in 1..stops.size {
      link = (min(stops[at - 1], stops[at]), max(stops[at - 1], stops[at]))
      if link.0 == link.1 or links.has(link) { return none }
      links.add(link)
    }
  }

  // Moving a line onto a node may have pushed it across another.
  segments = segments_between(nodes, links.keys())
  if joining.find_crossing(segments) is none { segments } else { none }
}

fn segments_between(points: [Point], links: [(Size, Size)]) -> List<Segment> {
  links.map(((from, to)) => Segment { start: points[from], end: points[to] })
}

fn crossing_points(segments: [Segment]) -> List<Point> {
  var points = List<Point>()
  for at, segment in segments {
    for other in segments[..at] {
      if segment.crossing(other) is some(point) { points.push(point) }
    }
  }

  points
}
