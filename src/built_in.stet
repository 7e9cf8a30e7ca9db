// The tilings that come with the package. Each is one cell of polygons, repeated in rows.

import ./frame { Frame, FrameError, rings_of }
import ./geometry { Point, centroid, distance, heading }
import ./nearby { Bounds }
import ./tiling { Tiling, default_precision, is_tolerance }

// Each has a contact angle, in degrees, that gives a well-known pattern.
pub table BuiltIn             | classic_angle: F64 {
  triangles                   | 30.0
  squares                     | 67.5
  hexagons                    | 60.0
  octagons_squares            | 67.5
  hexagons_triangles          | 75.0
  hexagons_squares_triangles  | 60.0
  dodecagons_triangles        | 60.0
  dodecagons_hexagons_squares | 60.0
  decagons_bowties            | 54.0
}

// A size wasn't a positive number, or floats can't hold a patch of that size precisely enough.
pub data BadSize {}

BadSize is Shown {
  fn text(self) -> Text {
    "the width, height and edge length must be positive, and not extreme"
  }
}

// Beyond this, the farthest corners would be out of a Tiling's range.
const max_edges_across = 1e8

// Returns the polygons whose centers are in a rectangle around the origin. They all have edges of
// the same length.
pub fn BuiltIn.tiling(self, width: F64, height: F64, edge_length: F64 = 1.0) -> Tiling
    fails BadSize {
  (across, up) = (width / edge_length, height / edge_length)
  if not (edge_length > 0.0 and 0.0 < across <= max_edges_across and 0.0 < up <= max_edges_across) {
    fail BadSize {}
  }

  // The slack keeps rounding from taking a polygon on one border and leaving its twin on the other.
  limit = Point { x: across, y: up } / 2.0 + 1e-6
  cell_of(self).patch(Bounds { low: -limit, high: limit }, edge_length)
}

// Returns a part of the same tiling that covers the frame, wherever that lies. It goes far enough
// that no region in the frame is open to the outside, at an angle that suits all its polygons.
pub fn BuiltIn.covering(self, frame: Frame, edge_length: F64 = 1.0) -> Tiling
    fails BadSize | FrameError {
  tolerance = edge_length * default_precision
  if not is_tolerance(tolerance) { fail BadSize {} }
  _ = rings_of(frame, tolerance)

  // A face can stretch from one side of a polygon, past its farthest corner, to the center of the
  // next polygon.
  cell = cell_of(self)
  area = Bounds.of(frame.outline.map(corner => corner / edge_length))
  cell.patch(area.grown(3.0 * cell.radius()), edge_length)
}

// Returns the polygons whose centers are in an area, which is measured in edges.
fn Cell.patch(self, area: Bounds, edge_length: F64) -> Tiling fails BadSize {
  polygons = @fill(area).map(outline => outline.map(corner => corner * edge_length))
  Tiling(polygons) catch e {
    match e {
      :bad_tolerance | :out_of_range(_) | :too_few_corners(_) => fail BadSize {}
      :self_intersecting(_) | :overlapping(_, _) =>
        panic("a built-in tiling's polygons fit together")
    }
  }
}

// The edges are 1 long. In a staggered tiling, every other row is shifted by half a cell.
type Cell { width: F64, height: F64, is_staggered: Bool, polygons: List<List<Point>> }
  claim every outline in @polygons { outline.size > 0 }

// Returns the greatest distance from a polygon's center to one of its corners.
fn Cell.radius(self) -> F64 {
  var greatest = 0.0
  for outline in @polygons {
    for corner in outline {
      greatest = max(greatest, distance(centroid(outline), corner))
    }
  }

  greatest
}

fn Cell.fill(self, area: Bounds) -> List<List<Point>> {
  (left, right) = (-cells_to_reach(-area.low.x, @width), cells_to_reach(area.high.x, @width))
  (bottom, top) = (-cells_to_reach(-area.low.y, @height), cells_to_reach(area.high.y, @height))

  var polygons = List<List<Point>>()
  for row in bottom..=top {
    shift = if @is_staggered and row % 2 != 0 { 0.5 } else { 0.0 }
    for column in left..=right {
      origin = Point { x: (F64(column) + shift) * @width, y: F64(row) * @height }
      for outline in @polygons {
        if area.overlaps(Bounds.at(origin + centroid(outline))) {
          polygons.push(outline.map(corner => origin + corner))
        }
      }
    }
  }

  polygons
}

// The extra cells allow for a row's shift, and for polygons that aren't at their cell's origin.
fn cells_to_reach(position: F64, cell_size: F64) -> Int {
  ((position / cell_size).ceil() + 1.0).to_int(-(1 << 32), 1 << 32)
    else panic("the patch's size was checked")
}

fn cell_of(kind: BuiltIn) -> Cell {
  match kind {
    :triangles => honeycomb(1.0, [regular(3, 30.0), beyond(3, 3, 30.0)])
    :squares => Cell { width: 1.0, height: 1.0, is_staggered: false, polygons: [regular(4, 0.0)] }
    :hexagons => honeycomb(2.0 * apothem(6), [regular(6, 0.0)])
    :octagons_squares => {
      polygons: List<List<Point>> = [regular(8, 0.0), beyond(8, 4, 45.0)]
      Cell { width: 2.0 * apothem(8), height: 2.0 * apothem(8), is_staggered: false, polygons }
    }
    :hexagons_triangles =>
      honeycomb(2.0, [regular(6, 30.0), beyond(6, 3, 30.0), beyond(6, 3, 90.0)])
    :hexagons_squares_triangles => {
      // These triangles touch the hexagon with a corner.
      triangles = [30.0, 90.0].map(degrees => {
        moved(regular(3, degrees), heading(degrees) * (radius(6) + radius(3)))
      })

      honeycomb(2.0 * apothem(6) + 1.0, ringed_by_squares(6) + triangles)
    }
    :dodecagons_triangles =>
      honeycomb(2.0 * apothem(12), [regular(12, 0.0), beyond(12, 3, 30.0), beyond(12, 3, 90.0)])
    :dodecagons_hexagons_squares => {
      hexagons = [30.0, 90.0].map(degrees => beyond(12, 6, degrees))
      honeycomb(2.0 * apothem(12) + 1.0, ringed_by_squares(12) + hexagons)
    }
    :decagons_bowties => decagon_cell()
  }
}

// A cell that has six neighbors, all at the same distance.
fn honeycomb(spacing: F64, take polygons: List<List<Point>>) -> Cell {
  proved require every outline in polygons { outline.size > 0 }

  Cell { width: spacing, height: spacing * heading(60.0).y, is_staggered: true, polygons }
}

// The other three squares of the ring belong to the neighboring cells.
fn ringed_by_squares(sides: Size) -> List<List<Point>> {
  [regular(sides, 0.0), beyond(sides, 4, 0.0), beyond(sides, 4, 60.0), beyond(sides, 4, 120.0)]
}

// Each decagon shares an edge with four others, and a bowtie fills the gap above it.
fn decagon_cell() -> Cell {
  step = heading(36.0) * (2.0 * apothem(10))
  lower = [126.0, 90.0, 54.0].map(degrees => heading(degrees) * radius(10))
  upper = lower.map(corner => Point { x: 0.0, y: 2.0 * step.y } - corner)
  polygons: List<List<Point>> = [regular(10, 0.0), lower + upper]
  Cell { width: 2.0 * step.x, height: step.y, is_staggered: true, polygons }
}

// Returns a regular polygon around the origin, with an edge that faces the given way.
fn regular(sides: Size, degrees: F64) -> List<Point> {
  List.filled_by(
    sides,
    at => heading(degrees + (F64(at) + 0.5) * 360.0 / F64(sides)) * radius(sides),
  )
}

// Returns the regular polygon that shares an edge with `regular(inner_sides, degrees)`.
fn beyond(inner_sides: Size, sides: Size, degrees: F64) -> List<Point> {
  moved(regular(sides, degrees + 180.0), heading(degrees) * (apothem(inner_sides) + apothem(sides)))
}

fn moved(outline: [Point], offset: Point) -> List<Point> { outline.map(corner => corner + offset) }

// The distance from a regular polygon's center to a corner.
fn radius(sides: Size) -> F64 { 0.5 / heading(180.0 / F64(sides)).y }

// The distance from a regular polygon's center to an edge.
fn apothem(sides: Size) -> F64 { radius(sides) * heading(180.0 / F64(sides)).x }
