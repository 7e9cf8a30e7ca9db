// Finds where segments pass through each other, without comparing every two.

import ./geometry { Segment }
import ./nearby { Bounds, Index }

// Returns the positions of two segments that pass through each other, the lower first.
pub fn find_crossing(segments: [Segment]) -> (Size, Size)? {
  claim if result is some((first, second)) { first < second < segments.size }

  bounds = segments.map(segment => Bounds.of([segment.start, segment.end]))
  index = Index(bounds)
  for at, segment in segments {
    for other in index.overlapping(bounds[at]) {
      if other > at and segment.crossing(segments[other]) is not none { return (at, other) }
    }
  }

  none
}
