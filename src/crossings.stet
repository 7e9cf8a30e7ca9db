// Finds where segments pass through each other, without comparing every two.

import ./geometry { Point, Segment }
import ./nearby { Bounds, Index }

// Two segments, by their positions in a list, and the point where they cross.
pub data Crossing { first: Size, second: Size, point: Point }

// Returns the crossings in the order of their segments. It stops once it has as many as are wanted,
// since a tangle can have one for every two segments.
pub fn crossings_among(segments: [Segment], wanted: Size? = none) -> List<Crossing> {
  require wanted != 0

  claim every crossing in result { crossing.first < crossing.second < segments.size }

  bounds = segments.map(segment => Bounds.along(segment))
  index = Index(bounds)
  var found = List<Crossing>()
  for first, segment in segments {
    for second in index.overlapping(bounds[first]) {
      if second > first and segment.crossing(segments[second]) is some(point) {
        found.push(Crossing { first, second, point })
        if found.size == wanted { return found }
      }
    }
  }

  found
}

// Returns the positions of two segments that pass through each other, the lower first.
pub fn find_crossing(segments: [Segment]) -> (Size, Size)? {
  claim if result is some((first, second)) { first < second < segments.size }

  crossings_among(segments, wanted: 1).first().map(crossing => (crossing.first, crossing.second))
}
