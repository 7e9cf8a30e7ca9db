import ./geometry { heading }
import ./rays
import /tests/helpers/outlines { listed_from, outline_of, rectangle }

fn meetings_of(pairs: [(Size, Size)]) -> List<Meeting> {
  pairs.map(((first_ray, second_ray)) => Meeting { first_ray, second_ray, bend: none, length: 1.0 })
}

test "a ray goes to the first meeting that can have it" {
  offered = meetings_of([(0, 3), (0, 2), (1, 3), (1, 2)])
  var is_paired = [false; 4]
  expect take_in_turn(offered, edit is_paired) == meetings_of([(0, 3), (1, 2)])
}

test "nothing is paired if a ray would be left over" {
  two_edges = outline_of([(0.0, 0.0), (1.0, 0.0)])
  expect pair_up(two_edges, meetings_of([(0, 3), (0, 2)]), 1e-4).is_empty()
  expect pair_up(two_edges, [], 1e-4).is_empty()

  in_turn: List<List<Meeting>> = meetings_of([(0, 3), (0, 2), (1, 3)]).map(meeting => [meeting])
  expect settle(in_turn, [0, 1, 2, 3]).1 == [true, false, false, true]
}

// Returns the pairs of rays, numbered as if the list of corners hadn't been shifted.
fn pairs_in(given: [Point], shift: Size, turn: F64, degrees: F64) -> List<(Int, Int)>? {
  outline = listed_from(given, shift).map(corner => corner.rotate(heading(turn)))
  ways = pair_up(outline, rays.meetings(outline, degrees, 1e-4), 1e-4)
  chosen = try ways.first()
  pairs = chosen.map(meeting => {
    first = (meeting.first_ray + 2 * shift) % (2 * outline.size)
    second = (meeting.second_ray + 2 * shift) % (2 * outline.size)
    (min(first, second), max(first, second))
  })

  pairs.sorted()
}

test "a tie goes to adjacent edges" {
  // Pairing the top with the bottom is just as short, but would strand the rays from the sides.
  pairs = pairs_in(rectangle(0.0, 0.0, 2.0, 1.0), each(0..4), each(0.0, 17.0, 100.0), 45.0)
  expect pairs == [(0, 2), (1, 7), (3, 5), (4, 6)]
}

test "a polygon gets the same pairs however it's turned or listed" {
  corners = each(
    [
      (0.0, 0.0),
      (1.0, 0.0),
      (2.0, 0.0),
      (2.0, 1.0),
      (1.0, 1.0),
      (1.0, 2.0),
      (0.0, 2.0),
      (0.0, 1.0),
    ],
    [(0.0, 0.0), (2.0, 0.0), (2.0, 1.0), (1.0, 1.0), (1.0, 2.0), (0.0, 2.0)],
    [(0.0, 0.0), (2.0, 0.0), (2.0, 1.0), (1.0, 1.0), (0.0, 1.0)],
    [(0.0, 0.0), (3.0, 0.0), (2.0, 1.0), (1.0, 1.0)],
    [(0.0, 0.0), (1.0, 0.0), (0.0, 1.0)],
    // At 60 degrees, this one has a tie that only the leading corner settles.
    [(0.0, 0.0), (2.0, 0.0), (3.0, 0.0), (3.5, 0.8660254), (3.0, 1.7320508), (1.0, 1.7320508)],
  )

  outline = outline_of(corners)
  for step in 1..12 {
    degrees = 7.5 * F64(step)
    for shift in 0..outline.size {
      turned = pairs_in(outline, shift, 37.0 * F64(shift + 1), degrees)
      expect turned == pairs_in(outline, 0, 0.0, degrees)
    }
  }
}
