// Segments, and what lies on each side of them.
//
// A walk is one side of a segment. Walk 2i goes forward along segment i, walk 2i + 1 goes back, and
// each has its own side on its left.

import ./geometry { Point, Segment, edges }
import ./points { PointKey, key_of }

// Segments that divide the plane into regions, such as a pattern's faces or a frame's pieces. A
// region is named by its position in a list of those.
pub type Layout {
  // These meet only at their ends, and share the very same point there.
  pub readonly segments: List<Segment>,
  // The region on the left of each walk, or none if that side is outside them all.
  pub readonly on_left: List<Size?>,
  pub readonly region_count: Size,
}
  claim @on_left.size == 2 * @segments.size and are_below(@on_left, @region_count)

pub spec fn are_below(positions: [Size?], count: Int) -> Bool {
  every position in positions {
    if position is some(at) { at < count }
  }
}

internal fn Layout.new(
  take segments: List<Segment>,
  take on_left: List<Size?>,
  region_count: Size,
) -> Layout {
  proved require on_left.size == 2 * segments.size and are_below(on_left, region_count)

  Layout { segments, on_left, region_count }
}

// Returns the layout whose regions are these outlines. They must run counterclockwise and share
// their edges exactly, as a tiling's polygons do.
pub fn Layout.around(outlines: [List<Point>]) -> Layout {
  claim result.region_count == outlines.size

  // `backs` has the walk that a neighbor would take along each edge, by its start and its end.
  var segments = List<Segment>(), on_left = List<Size?>(), backs = Map<(PointKey, PointKey), Size>()
  for region, outline in outlines {
    invariant every _, walk in backs { walk < on_left.size }

    for side in edges(outline) {
      (start, end) = (key_of(side.start), key_of(side.end))
      if backs.get((start, end)) is some(walk) {
        on_left[walk] = region
      } else {
        backs[(end, start)] = on_left.size + 1
        segments.push(side)
        on_left.extend([some(region), none])
      }
    }
  }

  Layout { segments, on_left, region_count: outlines.size }
}

// Returns the same segments, with each region under its new number. One that has none is outside.
internal fn Layout.renumbered(take self, numbers: [Size?], region_count: Size) -> Layout {
  proved require numbers.size == @region_count and are_below(numbers, region_count)

  claim result.region_count == region_count

  on_left = @on_left.map(region => numbers[try region])
  Layout { segments: take @segments, on_left, region_count }
}

internal fn Layout.on_right(self, walk: Size) -> Size? {
  proved require walk < @on_left.size

  @on_left[opposite(walk)]
}

// Returns a walk's segment, turned to run the way that the walk does.
internal fn along(segments: [Segment], walk: Size) -> Segment {
  proved require walk < 2 * segments.size

  segment = segments[walk / 2]
  if walk % 2 == 0 { segment } else { Segment { start: segment.end, end: segment.start } }
}

pub fn opposite(walk: Size) -> Int {
  claim result != walk and result >= 0 and result / 2 == walk / 2

  if walk % 2 == 0 { walk + 1 } else { walk - 1 }
}
