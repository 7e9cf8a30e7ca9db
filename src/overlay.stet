// Lays a frame's edge over some segments, and cuts both wherever they meet.

import ./crossings { crossings_among }
import ./geometry { Point, Segment, edges }
import ./layout { are_below }
import ./points { index_of, stops_along, weld }
import ./snapping

// Points that are this close, for the size of their coordinates, only differ by rounding. That's at
// most a hundredth of the tolerance.
const rounding_per_coordinate = 1e-14

// Snapping has found nearly all the crossings, and a second round makes the rest. More are only
// needed if rounding one crossing makes another.
const max_rounds = 8

// A route is a list of walks along links, which are numbered as in a Layout.
pub data Overlay {
  // These meet only at their ends, and share the very same point there.
  links: List<Segment>,
  // Each segment's route, from its start to its end.
  routes: List<List<Size>>,
  // The walks that the frame's edge takes. It can take one twice, or both ways.
  border: List<Size>,
}

pub spec fn Overlay.is_in_range(self) -> Bool {
  are_walks(@border, @links) and every route in @routes { are_walks(route, @links) }
}

pub spec fn are_walks(route: [Size], links: [Segment]) -> Bool {
  every walk in route { walk < 2 * links.size }
}

// The segments must meet only at their ends. They aren't moved, beyond rounding.
pub fn lay_over(segments: [Segment], rings: [List<Point>], tolerance: F64) -> Overlay {
  claim result.is_in_range() and result.routes.size == segments.size

  snapped = snapping.snap(rings, segments, tolerance)
  (nodes, paths) = cut(snapped.near.map(at => segments[at]) + snapped.rings.flat_map(edges))

  var path_of = List<Size?>.filled(segments.size, none)
  for path, at in snapped.near {
    invariant path_of.size == segments.size and are_below(path_of, snapped.near.size)

    path_of[at] = path
  }

  var links = Links {}, routes = List<List<Size>>(), border = List<Size>()
  for at, segment in segments {
    invariant routes.size == at and every route in routes { are_walks(route, links.all) }

    if path_of[at] is some(path) {
      routes.push(links.route_through(paths[path], nodes))
    } else {
      routes.push([2 * links.all.size])
      links.all.push(segment)
    }
  }

  for path in paths[snapped.near.size..] { border.append(links.route_through(path, nodes)) }

  Overlay { links: links.all, routes, border }
}

// The Map has the walk from one node to another.
type Links { all: List<Segment> = [], walks: Map<(Size, Size), Size> = Map() }
  claim every _, walk in @walks { walk < 2 * @all.size }

// Adds whichever of the path's links are new.
fn Links.route_through(edit self, path: [Size], nodes: [Point]) -> List<Size> {
  proved require path.all(node => node < nodes.size)

  claim @all.size >= old @all.size and are_walks(result, @all)

  var route = List<Size>()
  for step in 1..path.size {
    invariant @all.size >= old @all.size and are_walks(route, @all)
    invariant every _, walk in @walks { walk < 2 * @all.size }

    (from, to) = (path[step - 1], path[step])
    if @walks.get((from, to)) is some(walk) {
      route.push(walk)
    } else {
      route.push(2 * @all.size)
      @walks[(from, to)] = 2 * @all.size
      @walks[(to, from)] = 2 * @all.size + 1
      @all.push(Segment { start: nodes[from], end: nodes[to] })
    }
  }

  route
}

// Returns the points where the segments end or meet, and each segment's path through them.
fn cut(segments: [Segment]) -> (List<Point>, List<List<Size>>) {
  claim result.1.size == segments.size
  claim every path in result.1 { path.all(node => node < result.0.size) }

  var nodes = List.filled_by(2 * segments.size, at => if at % 2 == 0 {
    segments[at / 2].start
  } else {
    segments[at / 2].end
  })

  var paths = List<List<Size>>.filled_by(segments.size, at => [2 * at, 2 * at + 1])
  largest = nodes.map(node => node.max_abs_component()).max_by(it => it) else 0.0
  hair = rounding_per_coordinate * largest
  for _ in 0..max_rounds {
    invariant every path in paths { path.size > 0 and path.all(node => node < nodes.size) }

    // Welding keeps the earlier of two points, so the segments' own ends stay where they are.
    (welded, node_of) = weld(nodes, hair)
    index = index_of(welded)
    paths = paths.map(path => {
      var route = path.map(node => node_of[node])
      route.dedup()
      stops_along(route, welded, index, hair)
    })

    nodes = welded

    found = crossings_among(steps_of(paths, nodes))
    if found.is_empty() { break }
    nodes.append(found.map(crossing => crossing.point))
  }

  (nodes, paths)
}

// Returns a segment for each step of each path.
fn steps_of(paths: [List<Size>], nodes: [Point]) -> List<Segment> {
  proved require every path in paths { path.all(node => node < nodes.size) }

  var steps = List<Segment>()
  for path in paths {
    for at in 1..path.size {
      steps.push(Segment { start: nodes[path[at - 1]], end: nodes[path[at]] })
    }
  }

  steps
}
