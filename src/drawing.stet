// Draws a whole tiling, for both `draw_partial` and `fit_partial`.

part of stars

import ./faces { Traced }
import ./geometry { Segment }
import ./layout { Layout }
import ./lines { lines_in }
import ./splitting { Split, are_counts_of, are_on_lines, keep_line }

// A pattern, the layout of its faces, and how many of that layout's segments each line has.
type Drawing { pattern: Pattern, layout: Layout, counts: List<Size> }

fn drawing_of(tiling: Tiling, degrees: F64, can_flip: Bool) -> Drawing {
  spec drawn_lines = result.pattern.lines
  spec reports = result.pattern.unsuitable
  claim pairs_each_ray_once(tiling, drawn_lines, reports, tiling.polygons.size)
  claim pairs_shortest_first(tiling, degrees, drawn_lines, reports, tiling.polygons.size)
  claim every report in reports { has_cause(tiling, degrees, report) }
  claim all_join_midpoints(tiling, drawn_lines)
  claim has_every_face(result.pattern.faces, drawn_lines, tiling.tolerance)
  claim groups_each_face(result.pattern, tiling.tolerance, can_flip)
  claim are_counts_of(result.counts, drawn_lines, result.layout.segments)
  claim result.layout.region_count == result.pattern.faces.size

  var all_lines = List<Line>(), unsuitable = List<Unsuitable>()
  var segments = List<Segment>(), counts = List<Size>()
  for polygon, outline in tiling.polygons {
    invariant every line in all_lines { line.polygon < polygon }
    invariant every report in unsuitable { report.polygon < polygon }
    invariant pairs_each_ray_once(tiling, all_lines, unsuitable, polygon)

    // A later polygon never changes what was drawn or reported for an earlier one.
    invariant pairs_shortest_first(tiling, degrees, all_lines, unsuitable, polygon)

    // A report is only added where its cause has just been found.
    invariant every report in unsuitable { has_cause(tiling, degrees, report) }
    invariant every line in all_lines { keep_line(segments, line, tiling.tolerance) }
    invariant are_on_lines(segments, all_lines, tiling.tolerance)

    ways = lines_in(polygon, outline, degrees, tiling.tolerance)
    (drawn, split) = first_uncrowded(ways, tiling.tolerance) else {
      reason: Reason = if ways.is_empty() { :unpaired_ray } else { :crowded_lines }
      unsuitable.push(Unsuitable { polygon, reason })
      continue
    }

    prove every line in all_lines + drawn {
      keep_line(segments + split.segments, line, tiling.tolerance)
    }

    all_lines.append(drawn)
    segments.append(split.segments)
    counts.append(split.counts)
  }

  Traced { faces: traced, layout } = faces.trace(segments, tiling.tolerance)
  grouped = groups.group_faces(traced, tiling.tolerance, can_flip)
  pattern = Pattern { lines: all_lines, faces: traced, groups: grouped, unsuitable }
  Drawing { pattern, layout, counts }
}

// Returns the first of a polygon's sets of lines that can be cut into segments, and the segments.
fn first_uncrowded(ways: [List<Line>], tolerance: F64) -> (List<Line>, Split)? {
  for drawn in ways {
    if splitting.split_lines(drawn, tolerance) is some(split) { return (drawn, split) }
  }

  none
}
