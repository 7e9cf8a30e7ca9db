// Derives geometric star patterns from a tiling of polygons, by Hankin's method of polygons in
// contact.

pub module

must only panic explicitly
must terminate

import ./src/built_in
import ./src/cutout
import ./src/faces
import ./src/frame { rings_of }
import ./src/geometry
import ./src/groups
import ./src/lines
import ./src/parts
import ./src/reach
import ./src/scraps
import ./src/tiling

part src/drawing, src/promises

pub type Point = geometry.Point
pub type Tiling = tiling.Tiling
pub type TilingError = tiling.TilingError
pub type BuiltIn = built_in.BuiltIn
pub type BadSize = built_in.BadSize
pub type Frame = frame.Frame
pub type FramePart = frame.FramePart
pub type FrameError = frame.FrameError
pub type Line = lines.Line
pub type LinePart = parts.LinePart
pub type Face = faces.Face
pub type Group = groups.Group
pub type Piece = cutout.Piece

pub data Pattern {
  // These are in the order of their polygons.
  lines: List<Line>,
  // Every region that the lines enclose. Those that are open to the outside aren't faces.
  faces: List<Face>,
  // Each face is in exactly one of these.
  groups: List<Group>,
  // The polygons that have no lines. Only `draw_partial` returns any.
  unsuitable: List<Unsuitable>,
}

// What there is to cut for a frame.
pub data Fitted {
  // The whole pattern, as `draw_partial` returns it. It lists all the unsuitable polygons.
  unframed: Pattern,
  // The parts of its lines that are inside the frame, in the order of those lines.
  parts: List<LinePart>,
  // Every region inside the frame, with the scraps joined to their neighbors.
  pieces: List<Piece>,
  // Each piece is in exactly one of these, whose `faces` are positions in `pieces`.
  groups: List<Group>,
}

pub data Unsuitable { polygon: Size, reason: Reason }

pub table Reason | description: Str {
  unpaired_ray   | "a ray has no partner to meet"
  crowded_lines  | "two lines run together, or too close to tell apart"
}

pub type PatternError = bad_angle | bad_least_area | unsuitable(List<Unsuitable>)

PatternError is Shown {
  fn text(self) -> Text {
    match self {
      :bad_angle => "the contact angle must be more than 0 degrees and less than 90"
      :bad_least_area => "the least area must be a finite number, and can't be negative"
      :unsuitable(reports) => {
        count = reports.size.with_noun("polygon", "polygons")
        first = reports.first() else return "the angle doesn't suit the tiling"
        "the angle doesn't suit {count}. In polygon {first.polygon}, {first.reason.description}"
      }
    }
  }
}

// Draws the pattern whose rays leave each edge at this contact angle to it. It fails, and lists the
// polygons, if any are unsuitable for that angle. Pass `can_flip` if a piece may be turned over,
// so that mirror images are counted together.
pub fn draw(tiling: Tiling, degrees: F64, can_flip: Bool = false) -> Pattern fails PatternError {
  claim never panics
  claim terminates
  claim if succeeds { identical(result, draw_partial(tiling, degrees, can_flip)) }
  claim succeeds
    == (0.0 < degrees < 90.0 and draw_partial(tiling, degrees, can_flip).unsuitable.is_empty())
  claim if succeeds {
    pairs_each_ray_once(tiling, result.lines, [], tiling.polygons.size)
  }

  pattern = draw_partial(tiling, degrees, can_flip)
  if not pattern.unsuitable.is_empty() { fail :unsuitable(pattern.unsuitable) }
  pattern
}

// Like `draw`, but leaves the unsuitable polygons blank and lists them in the pattern.
pub fn draw_partial(tiling: Tiling, degrees: F64, can_flip: Bool = false) -> Pattern
    fails PatternError {
  claim if succeeds {
    pairs_each_ray_once(tiling, result.lines, result.unsuitable, tiling.polygons.size)
  }

  claim if succeeds {
    pairs_shortest_first(tiling, degrees, result.lines, result.unsuitable, tiling.polygons.size)
  }

  claim if succeeds {
    every report in result.unsuitable { has_cause(tiling, degrees, report) }
  }

  claim if succeeds { all_join_midpoints(tiling, result.lines) }
  claim if succeeds { has_every_face(result.faces, result.lines, tiling.tolerance) }
  claim if succeeds { groups_each_face(result, tiling.tolerance, can_flip) }
  claim fails == not (0.0 < degrees < 90.0)
  claim never panics
  claim terminates

  if not (0.0 < degrees < 90.0) { fail :bad_angle }
  drawing_of(tiling, degrees, can_flip).pattern
}

// Like `draw`, but returns just the pieces that fill a frame. It only fails for the unsuitable
// polygons that reach into the frame by more than the tolerance, and then lists those. A piece that
// isn't whole and is under the least area is a scrap. It's joined to a neighbor that isn't one, in
// as many rounds as that takes, and stays as it is if it never gets such a neighbor.
pub fn fit(
  tiling: Tiling,
  frame: Frame,
  degrees: F64,
  can_flip: Bool = false,
  least_area: F64 = 0.0,
) -> Fitted fails PatternError | FrameError {
  claim never panics
  claim terminates
  claim if succeeds {
    identical(result, fit_partial(tiling, frame, degrees, can_flip, least_area))
  }

  claim if fit_partial(tiling, frame, degrees, can_flip, least_area) succeeds
      and draw(tiling, degrees, can_flip) succeeds {
    succeeds
  }

  fitted = fit_partial(tiling, frame, degrees, can_flip, least_area)
  reports = fitted.unframed.unsuitable
  if reports.is_empty() { return fitted }

  blank = reports.map(report => Face { outline: tiling.polygons[report.polygon] })
  inside = reach.reaching_in(blank, rings_of(frame, tiling.tolerance), tiling.tolerance)
  if not inside.is_empty() { fail :unsuitable(inside.map(at => reports[at])) }
  fitted
}

// Like `fit`, but leaves all the unsuitable polygons blank.
pub fn fit_partial(
  tiling: Tiling,
  frame: Frame,
  degrees: F64,
  can_flip: Bool = false,
  least_area: F64 = 0.0,
) -> Fitted fails PatternError | FrameError {
  claim if succeeds {
    identical(result.unframed, draw_partial(tiling, degrees, can_flip))
  }

  claim if succeeds { groups_each_piece(result, tiling.tolerance, can_flip) }
  claim if succeeds {
    every part in result.parts { part.is_on(result.unframed.lines) }
  }

  claim if succeeds {
    every piece in result.pieces { piece.is_from(result.unframed.faces) }
  }

  claim fails
    == (not (0.0 < degrees < 90.0)
      or not (0.0 <= least_area < F64.infinity())
      or rings_of(frame, tiling.tolerance) fails)
  claim never panics
  claim terminates

  if not (0.0 < degrees < 90.0) { fail :bad_angle }
  if least_area < 0.0 or not least_area.is_finite() { fail :bad_least_area }
  rings = rings_of(frame, tiling.tolerance)

  Drawing { pattern, layout, counts } = drawing_of(tiling, degrees, can_flip)

  // The block frees the cutout's layout before grouping, which is when the most memory is in use.
  (pieces, stretches) = {
    cut = cutout.cut_out(layout, pattern.faces, rings, tiling.tolerance)
    (scraps.join(cut.pieces, cut.layout, least_area, tiling.tolerance), cut.stretches)
  }

  grouped = groups.group_faces(pieces.map(piece => piece.face), tiling.tolerance, can_flip)
  inside = parts.parts_of(pattern.lines, counts, layout.segments, stretches)
  Fitted { unframed: pattern, parts: inside, pieces, groups: grouped }
}
