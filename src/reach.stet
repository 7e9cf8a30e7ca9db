// Finds which of a tiling's polygons reach into a frame. They're cut to the frame as faces would
// be, so an overlap that's within the tolerance leaves no piece.

import ./cutout { cut_out }
import ./faces { Face }
import ./geometry { Point }
import ./layout { Layout }

// Returns the positions of the polygons that reach in by more than the tolerance. They must all be
// from one tiling.
pub fn reaching_in(polygons: [Face], rings: [List<Point>], tolerance: F64) -> List<Size> {
  claim every position in result { position < polygons.size }

  layout = Layout.around(polygons.map(polygon => polygon.outline))
  pieces = cut_out(layout, polygons, rings, tolerance).pieces
  var inside = pieces.filter_map(piece => piece.source).sorted()
  inside.dedup()
  inside
}
