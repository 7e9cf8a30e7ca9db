// Derives geometric star patterns from a tiling of polygons, by Hankin's method of polygons in
// contact.

pub module

must only panic explicitly
must terminate

import ./src/built_in
import ./src/cutout
import ./src/faces { Traced }
import ./src/frame { rings_of }
import ./src/geometry { Segment }
import ./src/groups
import ./src/layout { Layout }
import ./src/lines { follow_shortest, lines_in }
import ./src/pairing { strands_a_ray }
import ./src/parts
import ./src/rays
import ./src/reach
import ./src/scraps
import ./src/splitting { Split, are_counts_of, are_on_lines, keep_line }
import ./src/tiling

pub type Point = geometry.Point
pub type Tiling = tiling.Tiling
pub type TilingError = tiling.TilingError
pub type BuiltIn = built_in.BuiltIn
pub type BadSize = built_in.BadSize
pub type Frame = frame.Frame
pub type FramePart = frame.FramePart
pub type FrameError = frame.FrameError
pub type Line = lines.Line
pub type LinePart = parts.LinePart
pub type Face = faces.Face
pub type Group = groups.Group
pub type Piece = cutout.Piece

pub data Pattern {
  // These are in the order of their polygons.
  lines: List<Line>,
  // Every region that the lines enclose. Those that are open to the outside aren't faces.
  faces: List<Face>,
  // Each face is in exactly one of these.
  groups: List<Group>,
  // The polygons that have no lines. Only `draw_partial` returns any.
  unsuitable: List<Unsuitable>,
}

// What there is to cut for a frame.
pub data Fitted {
  // The whole pattern, as `draw_partial` returns it. It lists all the unsuitable polygons.
  unframed: Pattern,
  // The parts of its lines that are inside the frame, in the order of those lines.
  parts: List<LinePart>,
  // Every region inside the frame, with the scraps joined to their neighbors.
  pieces: List<Piece>,
  // Each piece is in exactly one of these, whose `faces` are positions in `pieces`.
  groups: List<Group>,
}

pub data Unsuitable { polygon: Size, reason: Reason }

pub table Reason | description: Str {
  unpaired_ray   | "a ray has no partner to meet"
  crowded_lines  | "two lines run together, or too close to tell apart"
}

pub type PatternError = bad_angle | bad_least_area | unsuitable(List<Unsuitable>)

PatternError is Shown {
  fn text(self) -> Text {
    match self {
      :bad_angle => "the contact angle must be more than 0 degrees and less than 90"
      :bad_least_area => "the least area must be a finite number, and can't be negative"
      :unsuitable(reports) => {
        count = reports.size.with_noun("polygon", "polygons")
        first = reports.first() else return "the angle doesn't suit the tiling"
        "the angle doesn't suit {count}. In polygon {first.polygon}, {first.reason.description}"
      }
    }
  }
}

// Draws the pattern whose rays leave each edge at this contact angle to it. It fails, and lists the
// polygons, if any are unsuitable for that angle. Pass `can_flip` if a piece may be turned over,
// so that mirror images are counted together.
pub fn draw(tiling: Tiling, degrees: F64, can_flip: Bool = false) -> Pattern fails PatternError {
  claim never panics
  claim terminates
  claim if succeeds { identical(result, draw_partial(tiling, degrees, can_flip)) }
  claim succeeds
    == (0.0 < degrees < 90.0 and draw_partial(tiling, degrees, can_flip).unsuitable.is_empty())
  claim if succeeds {
    pairs_each_ray_once(tiling, result.lines, [], tiling.polygons.size)
  }

  pattern = draw_partial(tiling, degrees, can_flip)
  if not pattern.unsuitable.is_empty() { fail :unsuitable(pattern.unsuitable) }
  pattern
}

// Like `draw`, but leaves the unsuitable polygons blank and lists them in the pattern.
pub fn draw_partial(tiling: Tiling, degrees: F64, can_flip: Bool = false) -> Pattern
    fails PatternError {
  claim if succeeds {
    pairs_each_ray_once(tiling, result.lines, result.unsuitable, tiling.polygons.size)
  }

  claim if succeeds {
    pairs_shortest_first(tiling, degrees, result.lines, result.unsuitable, tiling.polygons.size)
  }

  claim if succeeds {
    every report in result.unsuitable { has_cause(tiling, degrees, report) }
  }

  claim if succeeds { all_join_midpoints(tiling, result.lines) }
  claim if succeeds { has_every_face(result.faces, result.lines, tiling.tolerance) }
  claim if succeeds { groups_each_face(result, tiling.tolerance, can_flip) }
  claim fails == not (0.0 < degrees < 90.0)
  claim never panics
  claim terminates

  if not (0.0 < degrees < 90.0) { fail :bad_angle }
  drawing_of(tiling, degrees, can_flip).pattern
}

// Like `draw`, but returns just the pieces that fill a frame. It only fails for the unsuitable
// polygons that reach into the frame by more than the tolerance, and then lists those. A piece that
// isn't whole and is under the least area is a scrap. It's joined to a neighbor that isn't one, in
// as many rounds as that takes, and stays as it is if it never gets such a neighbor.
pub fn fit(
  tiling: Tiling,
  frame: Frame,
  degrees: F64,
  can_flip: Bool = false,
  least_area: F64 = 0.0,
) -> Fitted fails PatternError | FrameError {
  claim never panics
  claim terminates
  claim if succeeds {
    identical(result, fit_partial(tiling, frame, degrees, can_flip, least_area))
  }

  claim if fit_partial(tiling, frame, degrees, can_flip, least_area) succeeds
      and draw(tiling, degrees, can_flip) succeeds {
    succeeds
  }

  fitted = fit_partial(tiling, frame, degrees, can_flip, least_area)
  reports = fitted.unframed.unsuitable
  if reports.is_empty() { return fitted }

  blank = reports.map(report => Face { outline: tiling.polygons[report.polygon] })
  inside = reach.reaching_in(blank, rings_of(frame, tiling.tolerance), tiling.tolerance)
  if not inside.is_empty() { fail :unsuitable(inside.map(at => reports[at])) }
  fitted
}

// Like `fit`, but leaves all the unsuitable polygons blank.
pub fn fit_partial(
  tiling: Tiling,
  frame: Frame,
  degrees: F64,
  can_flip: Bool = false,
  least_area: F64 = 0.0,
) -> Fitted fails PatternError | FrameError {
  claim if succeeds {
    identical(result.unframed, draw_partial(tiling, degrees, can_flip))
  }

  claim if succeeds { groups_each_piece(result, tiling.tolerance, can_flip) }
  claim if succeeds {
    every part in result.parts { part.is_on(result.unframed.lines) }
  }

  claim if succeeds {
    every piece in result.pieces { piece.is_from(result.unframed.faces) }
  }

  claim fails
    == (not (0.0 < degrees < 90.0)
      or not (0.0 <= least_area < F64.infinity())
      or rings_of(frame, tiling.tolerance) fails)
  claim never panics
  claim terminates

  if not (0.0 < degrees < 90.0) { fail :bad_angle }
  if least_area < 0.0 or not least_area.is_finite() { fail :bad_least_area }
  rings = rings_of(frame, tiling.tolerance)

  Drawing { pattern, layout, counts } = drawing_of(tiling, degrees, can_flip)

  // The block frees the cutout's layout before grouping, which is when the most memory is in use.
  (pieces, stretches) = {
    cut = cutout.cut_out(layout, pattern.faces, rings, tiling.tolerance)
    (scraps.join(cut.pieces, cut.layout, least_area, tiling.tolerance), cut.stretches)
  }

  grouped = groups.group_faces(pieces.map(piece => piece.face), tiling.tolerance, can_flip)
  inside = parts.parts_of(pattern.lines, counts, layout.segments, stretches)
  Fitted { unframed: pattern, parts: inside, pieces, groups: grouped }
}

// A pattern, the layout of its faces, and how many of that layout's segments each line has.
type Drawing { pattern: Pattern, layout: Layout, counts: List<Size> }

fn drawing_of(tiling: Tiling, degrees: F64, can_flip: Bool) -> Drawing {
  spec drawn_lines = result.pattern.lines
  spec reports = result.pattern.unsuitable
  claim pairs_each_ray_once(tiling, drawn_lines, reports, tiling.polygons.size)
  claim pairs_shortest_first(tiling, degrees, drawn_lines, reports, tiling.polygons.size)
  claim every report in reports { has_cause(tiling, degrees, report) }
  claim all_join_midpoints(tiling, drawn_lines)
  claim has_every_face(result.pattern.faces, drawn_lines, tiling.tolerance)
  claim groups_each_face(result.pattern, tiling.tolerance, can_flip)
  claim are_counts_of(result.counts, drawn_lines, result.layout.segments)
  claim result.layout.region_count == result.pattern.faces.size

  var all_lines = List<Line>(), unsuitable = List<Unsuitable>()
  var segments = List<Segment>(), counts = List<Size>()
  for polygon, outline in tiling.polygons {
    invariant every line in all_lines { line.polygon < polygon }
    invariant every report in unsuitable { report.polygon < polygon }
    invariant pairs_each_ray_once(tiling, all_lines, unsuitable, polygon)

    // A later polygon never changes what was drawn or reported for an earlier one.
    invariant pairs_shortest_first(tiling, degrees, all_lines, unsuitable, polygon)

    // A report is only added where its cause has just been found.
    invariant every report in unsuitable { has_cause(tiling, degrees, report) }
    invariant every line in all_lines { keep_line(segments, line, tiling.tolerance) }
    invariant are_on_lines(segments, all_lines, tiling.tolerance)

    ways = lines_in(polygon, outline, degrees, tiling.tolerance)
    (drawn, split) = first_uncrowded(ways, tiling.tolerance) else {
      reason: Reason = if ways.is_empty() { :unpaired_ray } else { :crowded_lines }
      unsuitable.push(Unsuitable { polygon, reason })
      continue
    }

    prove every line in all_lines + drawn {
      keep_line(segments + split.segments, line, tiling.tolerance)
    }

    all_lines.append(drawn)
    segments.append(split.segments)
    counts.append(split.counts)
  }

  Traced { faces: traced, layout } = faces.trace(segments, tiling.tolerance)
  grouped = groups.group_faces(traced, tiling.tolerance, can_flip)
  pattern = Pattern { lines: all_lines, faces: traced, groups: grouped, unsuitable }
  Drawing { pattern, layout, counts }
}

// Returns the first of a polygon's sets of lines that can be cut into segments, and the segments.
fn first_uncrowded(ways: [List<Line>], tolerance: F64) -> (List<Line>, Split)? {
  for drawn in ways {
    if splitting.split_lines(drawn, tolerance) is some(split) { return (drawn, split) }
  }

  none
}

// Each of the first `done` polygons is either reported and blank, or has each ray in just one line.
spec fn pairs_each_ray_once(
  tiling: Tiling,
  drawn: [Line],
  unsuitable: [Unsuitable],
  done: Int,
) -> Bool {
  every polygon, outline in tiling.polygons {
    if polygon < done {
      if unsuitable.any(report => report.polygon == polygon) {
        every line in drawn { line.polygon != polygon }
      } else {
        every ray in 0..2 * outline.size { drawn.count(line => line.has_ray(polygon, ray)) == 1 }
      }
    }
  }
}

// Each of the first `done` polygons that isn't reported has the lines of its shortest meetings.
spec fn pairs_shortest_first(
  tiling: Tiling,
  degrees: F64,
  drawn: [Line],
  unsuitable: [Unsuitable],
  done: Int,
) -> Bool {
  every polygon, outline in tiling.polygons {
    if polygon < done and not unsuitable.any(report => report.polygon == polygon) {
      follow_shortest(
        drawn,
        polygon,
        rays.meetings(outline, degrees, tiling.tolerance),
        tiling.tolerance,
      )
    }
  }
}

spec fn has_cause(tiling: Tiling, degrees: F64, report: Unsuitable) -> Bool {
  outline = tiling.polygons.get(report.polygon) else return false
  match report.reason {
    :unpaired_ray => strands_a_ray(
      2 * outline.size,
      rays.meetings(outline, degrees, tiling.tolerance),
      tiling.tolerance,
    )
    :crowded_lines => {
      ways = lines_in(report.polygon, outline, degrees, tiling.tolerance)
      ways.size > 0
        and every drawn in ways { splitting.split_lines(drawn, tiling.tolerance) is none }
    }
  }
}

spec fn all_join_midpoints(tiling: Tiling, drawn: [Line]) -> Bool {
  every line in drawn {
    line.polygon < tiling.polygons.size and line.joins_midpoints(tiling.polygons[line.polygon])
  }
}

// The faces are all those of some segments that follow every line from midpoint to midpoint, and go
// nowhere else.
spec fn has_every_face(traced: [Face], drawn: [Line], tolerance: F64) -> Bool {
  any segments: List<Segment> {
    faces.are_all_traced(traced, segments, tolerance)
      and are_on_lines(segments, drawn, tolerance)
      and every line in drawn { keep_line(segments, line, tolerance) }
  }
}

spec fn groups_each_face(pattern: Pattern, tolerance: F64, can_flip: Bool) -> Bool {
  groups.holds_each_once(pattern.groups, pattern.faces.size)
    and groups.shapes_fit(pattern.groups, pattern.faces, tolerance, can_flip)
}

spec fn groups_each_piece(fitted: Fitted, tolerance: F64, can_flip: Bool) -> Bool {
  groups.holds_each_once(fitted.groups, fitted.pieces.size)
    and groups.shapes_fit(
      fitted.groups,
      fitted.pieces.map(piece => piece.face),
      tolerance,
      can_flip,
    )
}
