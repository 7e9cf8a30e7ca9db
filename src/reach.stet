// Finds which of a tiling's polygons reach into a frame. They're cut to the frame as faces would
// be, so an overlap that's within the tolerance leaves no piece.

import ./cutout { cut_out }
import ./faces { Face, are_below }
import ./geometry { Point, Segment, edges }

// Returns the positions of the polygons that reach in by more than the tolerance. They must all be
// from one tiling, so that they run counterclockwise and share their edges exactly.
pub fn reaching_in(polygons: [Face], rings: [List<Point>], tolerance: F64) -> List<Size> {
  claim every position in result { position < polygons.size }

  var segments = List<Segment>(), on_left = List<Size?>(), backs = Map<(Place, Place), Size>()
  for position, polygon in polygons {
    invariant on_left.size == 2 * segments.size and are_below(on_left, polygons.size)
    invariant every _, walk in backs { walk < on_left.size }

    for side in edges(polygon.outline) {
      invariant every _, walk in backs { walk < on_left.size }

      (start, end) = (place_of(side.start), place_of(side.end))
      if backs.get((start, end)) is some(walk) {
        on_left[walk] = position
      } else {
        backs[(end, start)] = on_left.size + 1
        segments.push(side)
        on_left.extend([some(position), none])
      }
    }
  }

  pieces = cut_out(segments, polygons, on_left, rings, tolerance).pieces
  var inside = pieces.filter_map(piece => piece.source).sorted()
  inside.dedup()
  inside
}

type Place = (u64, u64)

fn place_of(point: Point) -> Place { (point.x.bits(), point.y.bits()) }
