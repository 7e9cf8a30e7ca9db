// Finds the regions that some spans enclose, without following their borders as the package does.
// The plane is cut into upright strips at every end and crossing. The spans divide each strip into
// cells, and cells that touch across a cut are in one region.

import graph { UnionFind }
import stars { Point }
import ./plain { Span, landmarks }

// The probe is a point that's well inside the region.
pub data Region { area: F64, probe: Point }

// The part of a strip that's between two spans. A side is a lower and an upper y.
data Cell {
  between: (Span?, Span?),
  left: (F64, F64),
  right: (F64, F64),
  area: F64,
  center: Point,
  room: F64,
}

// Anything smaller than this is rounding error.
const hair = 1e-9

pub fn enclosed_regions(spans: [Span]) -> List<Region> {
  cuts = landmarks(spans).map(point => point.x).sorted_by(x => x)
  var cells = List<Cell>(), joined = UnionFind(), previous_start = 0
  for at in 1..cuts.size {
    if cuts[at] - cuts[at - 1] < hair { continue }
    start = cells.size
    cells.append(cells_between(spans, cuts[at - 1], cuts[at]))
    for cell in start..cells.size {
      for before in previous_start..start {
        (own, other) = (cells[cell].left, cells[before].right)

        // A cut may pass so near a region's tip that the opening is no wider than rounding error.
        if min(own.1, other.1) - max(own.0, other.0) > 1e3 * hair
            or cells[cell].between == cells[before].between {
          _ = joined.union(cell, before)
        }
      }
    }

    previous_start = start
  }

  // The outside has no end, so its area is infinite.
  var regions = List<Region>()
  labels = joined.labels(cells.size)
  for _, members in List<Size>.filled_by(cells.size, at => at).group_by(at => labels[at]) {
    area = members.sum(at => cells[at].area)
    roomiest = members.max_by(at => cells[at].room) else panic("a group has a member")
    if area.is_finite() and area > hair * 1e-3 {
      regions.push(Region { area, probe: cells[roomiest].center })
    }
  }

  regions
}

fn cells_between(spans: [Span], left: F64, right: F64) -> List<Cell> {
  middle = (left + right) / 2.0
  var passing = spans.filter(span => (span.from.x < middle) != (span.to.x < middle))
  passing.sort_by(span => height_at(span, left) + height_at(span, right))
  heights = passing.map(span => (height_at(span, left), height_at(span, right)))
  levels = [(-F64.infinity(), -F64.infinity())] + heights + [(F64.infinity(), F64.infinity())]

  List.filled_by(levels.size - 1, at => {
    (low, high) = (levels[at], levels[at + 1])
    height = (high.0 - low.0 + high.1 - low.1) / 2.0
    Cell {
      between: (passing.get(at - 1), passing.get(at)),
      left: (low.0, high.0),
      right: (low.1, high.1),
      area: height * (right - left),
      center: Point { x: middle, y: (low.0 + low.1 + height) / 2.0 },
      room: min(height, right - left),
    }
  })
}

fn height_at(span: Span, x: F64) -> F64 { span.at((x - span.from.x) / (span.to.x - span.from.x)).y }
