// This file is only here for its proofs. It has no "pub module" line, so the package's users can't
// import it.

import ./src/scraps { are_joined }
import ./src/tiling { is_same_corner }
import ./stars { Frame, Line, Point, Tiling, draw_partial, fit_partial }

// If two rays leave one edge from its two sides, their lines end at the very same point. Two edges
// count as one if their corners are within the tolerance.
pub fn neighbors_meet(tiling: Tiling, degrees: F64, can_flip: Bool) -> List<Line> {
  claim if succeeds {
    identical(result, draw_partial(tiling, degrees, can_flip).lines)
  }

  claim if succeeds {
    every a in result {
      every b in result { meet_on_shared_edges(tiling, a, b) }
    }
  }

  lines = draw_partial(tiling, degrees, can_flip).lines
  prove every a in lines {
    every b in lines { meet_on_shared_edges(tiling, a, b) }
  } by {
    sums_commute(tiling.polygons[a.polygon], a.first_ray / 2)
    sums_commute(tiling.polygons[a.polygon], a.second_ray / 2)
  }

  lines
}

// Adding the ends of an edge rounds the same way in either order.
proof fn sums_commute(outline: [Point], side: Int) {
  require 0 <= side < outline.size

  spec a = outline[side]
  spec b = outline[(side + 1) % outline.size]
  claim identical(a.x + b.x, b.x + a.x) and identical(a.y + b.y, b.y + a.y)
}

spec fn meet_on_shared_edges(tiling: Tiling, a: Line, b: Line) -> Bool {
  (not share_edge(tiling, a, a.first_ray, b, b.first_ray) or identical(a.start, b.start))
    and (not share_edge(tiling, a, a.first_ray, b, b.second_ray) or identical(a.start, b.end))
    and (not share_edge(tiling, a, a.second_ray, b, b.second_ray) or identical(a.end, b.end))
}

// Neighbors run along their shared edge in opposite directions.
spec fn share_edge(tiling: Tiling, a: Line, a_ray: Int, b: Line, b_ray: Int) -> Bool {
  (own, other) = (tiling.polygons[a.polygon], tiling.polygons[b.polygon])
  is_same_corner(own[a_ray / 2], other[(b_ray / 2 + 1) % other.size], tiling.tolerance)
    and is_same_corner(other[b_ray / 2], own[(a_ray / 2 + 1) % own.size], tiling.tolerance)
}

// A least area never changes the lines, and only takes scraps off the list.
pub proof fn only_scraps_come_off(
  tiling: Tiling,
  frame: Frame,
  degrees: F64,
  can_flip: Bool,
  least_area: F64,
) {
  spec before = fit_partial(tiling, frame, degrees, can_flip)
  spec after = fit_partial(tiling, frame, degrees, can_flip, least_area)
  claim if fit_partial(tiling, frame, degrees, can_flip, least_area) succeeds {
    identical(after.unframed, before.unframed)
      and identical(after.parts, before.parts)
      and are_joined(after.pieces, before.pieces, least_area)
  }
}
