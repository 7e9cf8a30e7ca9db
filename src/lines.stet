// Draws the lines inside one polygon of a tiling.

import ./geometry { Point, Segment, edge, midpoint }
import ./pairing { is_shortest_first, strands_a_ray }
import ./rays { Meeting }

// Two paired rays of a polygon. The line runs from the midpoint where the first ray starts, by the
// bend if there is one, to the midpoint where the second starts. Ray 2i leans toward the end of
// edge i, which runs from the polygon's corner i to the next, and ray 2i + 1 leans toward its
// start.
pub data Line {
  polygon: Size,
  first_ray: Size,
  second_ray: Size,
  start: Point,
  bend: Point?,
  end: Point,
}

// Returns the two or three points that the line joins.
pub fn Line.points(self) -> List<Point> {
  if @bend is some(bend) { [@start, bend, @end] } else { [@start, @end] }
}

// This isn't a method, since the package's users would then get it too.
pub fn legs_of(line: Line) -> List<Segment> {
  bend = line.bend else return [Segment { start: line.start, end: line.end }]
  [Segment { start: line.start, end: bend }, Segment { start: bend, end: line.end }]
}

pub spec fn Line.has_ray(self, polygon: Int, ray: Int) -> Bool {
  @polygon == polygon and (@first_ray == ray or @second_ray == ray)
}

pub spec fn Line.joins_midpoints(self, outline: [Point]) -> Bool {
  @first_ray < @second_ray < 2 * outline.size
    and is_midpoint(@start, outline, @first_ray / 2)
    and is_midpoint(@end, outline, @second_ray / 2)
}

spec fn is_midpoint(point: Point, outline: [Point], side: Int) -> Bool {
  (from, to) = (outline[side], outline[(side + 1) % outline.size])
  identical(point.x, (from.x + to.x) * 0.5) and identical(point.y, (from.y + to.y) * 0.5)
}

// The polygon has a line for each meeting of some shortest-first choice.
pub spec fn follow_shortest(
  lines: [Line],
  polygon: Int,
  meetings: [Meeting],
  tolerance: F64,
) -> Bool {
  any chosen: List<Meeting> {
    is_shortest_first(chosen, meetings, tolerance) and every pair in chosen {
      any line in lines {
        line.polygon == polygon
          and line.first_ray == pair.first_ray
          and line.second_ray == pair.second_ray
          and identical(line.bend, pair.bend)
      }
    }
  }
}

// Returns the polygon's lines for each way of settling its ties that leaves no ray without a
// partner, with the way to prefer first.
pub fn lines_in(polygon: Size, outline: [Point], degrees: F64, tolerance: F64) -> List<List<Line>> {
  require tolerance.is_finite() and tolerance >= 0.0

  spec meetings = rays.meetings(outline, degrees, tolerance)
  claim result.size == 2 or strands_a_ray(2 * outline.size, meetings, tolerance)
  claim every lines in result { follow_shortest(lines, polygon, meetings, tolerance) }
  claim every lines in result {
    every line in lines { line.joins_midpoints(outline) }
  }

  claim every lines in result {
    every line in lines { line.polygon == polygon }
  }

  claim every lines in result {
    every ray in 0..2 * outline.size { lines.count(line => line.has_ray(polygon, ray)) == 1 }
  }

  ways = pairing.pair_up(outline, rays.meetings(outline, degrees, tolerance), tolerance)
  ways.map(chosen => lines_of(polygon, outline, chosen))
}

fn lines_of(polygon: Size, outline: [Point], chosen: [Meeting]) -> List<Line> {
  proved require every meeting in chosen { meeting.second_ray < 2 * outline.size }

  chosen.map(meeting => Line {
    polygon,
    first_ray: meeting.first_ray,
    second_ray: meeting.second_ray,
    start: origin_of(outline, meeting.first_ray),
    bend: meeting.bend,
    end: origin_of(outline, meeting.second_ray),
  })
}

fn origin_of(outline: [Point], ray: Size) -> Point {
  proved require ray < 2 * outline.size

  side = edge(outline, ray / 2)
  midpoint(side.start, side.end)
}
