// Sends two rays into a polygon from each edge's midpoint, and finds where they meet.
//
// The polygon runs counterclockwise. Ray 2i leans toward the end of edge i, and ray 2i + 1 leans
// toward its start.

import ./geometry { Point, Segment, distance, edges, heading, midpoint }

// This is for a bend of about 18 degrees. A sharper one at most triples an error in a corner.
const shallow_bend_cosine = 0.95

// A way to pair two rays. If they point straight at each other, there's no bend. The length is how
// far the two travel in all.
pub data Meeting { first_ray: Size, second_ray: Size, bend: Point?, length: F64 }
  where first_ray < second_ray

pub spec fn Meeting.has_ray(self, ray: Int) -> Bool { @first_ray == ray or @second_ray == ray }

// The direction's length is 1. The reach is how far the ray goes before it comes within the
// tolerance of a corner or another edge.
type Ray { origin: Point, direction: Point, reach: F64 }

// Returns every meeting of two rays inside the polygon.
pub fn meetings(outline: [Point], degrees: F64, tolerance: F64) -> List<Meeting> {
  claim every meeting in result {
    meeting.second_ray < 2 * outline.size and meeting.length >= 0.0
  }

  claim are_all_meetings(result, rays_of(outline, degrees, tolerance), 2 * outline.size, tolerance)

  rays = rays_of(outline, degrees, tolerance)
  var found = List<Meeting>()
  for first_ray, first in rays {
    // The two rays of one edge only meet where they start.
    for second_ray in (first_ray / 2 + 1) * 2..rays.size {
      invariant are_all_meetings(found, rays, first_ray, tolerance)
      invariant every done in (first_ray / 2 + 1) * 2..second_ray {
        is_offered(first_ray, done, found, rays, tolerance)
      }

      (bend, length) = meet(first, rays[second_ray], tolerance) else continue
      found.push(Meeting { first_ray, second_ray, bend, length })
    }
  }

  found
}

// The list has every meeting that one of the first `done` rays has with a later edge's ray, and
// nothing that isn't a meeting.
spec fn are_all_meetings(found: [Meeting], rays: [Ray], done: Int, tolerance: F64) -> Bool {
  (every it in found {
    it.second_ray < rays.size
      and identical(
        meet(rays[it.first_ray], rays[it.second_ray], tolerance),
        some((it.bend, it.length)),
      )
  })
    and every second in 0..rays.size {
      every first in 0..min(done, second / 2 * 2) {
        is_offered(first, second, found, rays, tolerance)
      }
    }
}

spec fn is_offered(first: Int, second: Int, found: [Meeting], rays: [Ray], tolerance: F64) -> Bool {
  meet(rays[first], rays[second], tolerance) is none
    or found.any(it => it.first_ray == first and it.second_ray == second)
}

fn rays_of(outline: [Point], degrees: F64, tolerance: F64) -> List<Ray> {
  claim result.size == 2 * outline.size

  sides = edges(outline)
  turns = [heading(degrees), heading(180.0 - degrees)]
  List.filled_by(2 * sides.size, ray => {
    side = sides[ray / 2]
    origin = midpoint(side.start, side.end)
    direction = (side.vector() / side.length()).rotate(turns[ray % 2])

    var reach = F64.infinity()
    for at, other in sides {
      if reach_to_corner(origin, direction, other.start, tolerance) is some(length) {
        reach = min(reach, length)
      }

      if at != ray / 2 and reach_to_edge(origin, direction, other, tolerance) is some(length) {
        reach = min(reach, length)
      }
    }

    Ray { origin, direction, reach }
  })
}

fn reach_to_corner(origin: Point, direction: Point, corner: Point, tolerance: F64) -> F64? {
  (ahead, aside) = (direction.dot(corner - origin), direction.cross(corner - origin))
  if aside.abs() > tolerance { return none }

  half_chord = (tolerance * tolerance - aside * aside).sqrt()
  if ahead + half_chord < 0.0 { none } else { ahead - half_chord }
}

fn reach_to_edge(origin: Point, direction: Point, edge: Segment, tolerance: F64) -> F64? {
  along = edge.vector() / edge.length()
  (height, climb) = (along.cross(origin - edge.start), along.cross(direction))
  length = if height.abs() <= tolerance {
    0.0
  } else if height * climb < 0.0 {
    (height.abs() - tolerance) / climb.abs()
  } else {
    return none
  }

  if 0.0 <= edge.fraction_at(origin + direction * length) <= 1.0 { length } else { none }
}

// Returns the bend and the length of two rays' meeting.
fn meet(a: Ray, b: Ray, tolerance: F64) -> (Point?, F64)? {
  claim if result is some((_, length)) { length >= 0.0 }

  // Rays that point at each other always make a straight line, unless something is in the way.
  spec span = (b.origin - a.origin).length()
  claim if a.aims_at(b.origin, tolerance) and b.aims_at(a.origin, tolerance) {
    (result is some((none, _))) == (span / 2.0 <= a.reach and span / 2.0 <= b.reach)
  }

  gap = b.origin - a.origin
  if a.aims_at(b.origin, tolerance) and b.aims_at(a.origin, tolerance) {
    return if gap.length() / 2.0 <= min(a.reach, b.reach) { (none, gap.length()) } else { none }
  }

  sine = a.direction.cross(b.direction)
  if sine == 0.0 { return none }

  (a_length, b_length) =
    evened(a, b, gap.cross(b.direction) / sine, gap.cross(a.direction) / sine, tolerance)
  if not (0.0 < a_length <= a.reach and 0.0 < b_length <= b.reach) { return none }

  // If the rays follow each other along one line, those lengths are nothing but rounding error.
  (a_tip, b_tip) = (a.at(a_length), b.at(b_length))
  if distance(a_tip, b_tip) > tolerance { return none }
  (some(midpoint(a_tip, b_tip)), a_length + b_length)
}

// Where two rays nearly face each other, a tiny error in a corner slides their crossing a long way
// along them, and copies of one face would no longer match. So if they're within the tolerance of
// each other halfway, they meet there. Returns how far each goes.
fn evened(a: Ray, b: Ray, a_length: F64, b_length: F64, tolerance: F64) -> (F64, F64) {
  half = (a_length + b_length) / 2.0
  if min(a_length, b_length) > 0.0
      and -a.direction.dot(b.direction) > shallow_bend_cosine
      and distance(a.at(half), b.at(half)) <= tolerance {
    (half, half)
  } else {
    (a_length, b_length)
  }
}

fn Ray.at(self, length: F64) -> Point { @origin + @direction * length }

fn Ray.aims_at(self, point: Point, tolerance: F64) -> Bool {
  @direction.dot(point - @origin) > 0.0 and @direction.cross(point - @origin).abs() <= tolerance
}
