// Defines the terms that the claims in stars.stet use. Nothing here is built into a program.

part of stars

import ./lines { follow_shortest }
import ./pairing { strands_a_ray }
import ./rays

// Each of the first `done` polygons is either reported and blank, or has each ray in just one line.
spec fn pairs_each_ray_once(
  tiling: Tiling,
  drawn: [Line],
  unsuitable: [Unsuitable],
  done: Int,
) -> Bool {
  every polygon, outline in tiling.polygons {
    if polygon < done {
      if unsuitable.any(report => report.polygon == polygon) {
        every line in drawn { line.polygon != polygon }
      } else {
        every ray in 0..2 * outline.size { drawn.count(line => line.has_ray(polygon, ray)) == 1 }
      }
    }
  }
}

// Each of the first `done` polygons that isn't reported has the lines of its shortest meetings.
spec fn pairs_shortest_first(
  tiling: Tiling,
  degrees: F64,
  drawn: [Line],
  unsuitable: [Unsuitable],
  done: Int,
) -> Bool {
  every polygon, outline in tiling.polygons {
    if polygon < done and not unsuitable.any(report => report.polygon == polygon) {
      follow_shortest(
        drawn,
        polygon,
        rays.meetings(outline, degrees, tiling.tolerance),
        tiling.tolerance,
      )
    }
  }
}

spec fn has_cause(tiling: Tiling, degrees: F64, report: Unsuitable) -> Bool {
  outline = tiling.polygons.get(report.polygon) else return false
  match report.reason {
    :unpaired_ray => strands_a_ray(
      2 * outline.size,
      rays.meetings(outline, degrees, tiling.tolerance),
      tiling.tolerance,
    )
    :crowded_lines => {
      ways = lines_in(report.polygon, outline, degrees, tiling.tolerance)
      ways.size > 0
        and every drawn in ways { splitting.split_lines(drawn, tiling.tolerance) is none }
    }
  }
}

spec fn all_join_midpoints(tiling: Tiling, drawn: [Line]) -> Bool {
  every line in drawn {
    line.polygon < tiling.polygons.size and line.joins_midpoints(tiling.polygons[line.polygon])
  }
}

// The faces are all those of some segments that follow every line from midpoint to midpoint, and go
// nowhere else.
spec fn has_every_face(traced: [Face], drawn: [Line], tolerance: F64) -> Bool {
  any segments: List<Segment> {
    faces.are_all_traced(traced, segments, tolerance)
      and are_on_lines(segments, drawn, tolerance)
      and every line in drawn { keep_line(segments, line, tolerance) }
  }
}

spec fn groups_each_face(pattern: Pattern, tolerance: F64, can_flip: Bool) -> Bool {
  groups.holds_each_once(pattern.groups, pattern.faces.size)
    and groups.shapes_fit(pattern.groups, pattern.faces, tolerance, can_flip)
}

spec fn groups_each_piece(fitted: Fitted, tolerance: F64, can_flip: Bool) -> Bool {
  groups.holds_each_once(fitted.groups, fitted.pieces.size)
    and groups.shapes_fit(
      fitted.groups,
      fitted.pieces.map(piece => piece.face),
      tolerance,
      can_flip,
    )
}
