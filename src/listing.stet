// Decides the order in which a polygon's lines are listed. Nothing here changes which rays are
// paired.
//
// The order has to stay as it is, because it shows in every answer. Faces are traced in the order
// of the lines, so it decides the order of the faces, pieces and groups, each outline's first
// corner and each group's shape. Callers refer to lines and faces by those positions.
//
// It can't just be the order in which a tour takes the meetings. That depends on how the polygon
// lies and on which tour it prefers, so turning a square would shuffle its lines, though it has no
// tie that matters. The order goes by how the caller listed the corners instead.

import ./rays { Meeting }
import ./tours { Tour, numbers_from, rank }

// The pairs that a tour leads to.
pub data Way { tour: Tour, pairs: List<Meeting> }

// Returns each way's pairs, in order. The ways stay in order too, unless they pair the same rays.
// Then they only differ in how they're listed, and the counterclockwise one is first.
internal fn in_listed_order(ways: [Way], ties: [List<Meeting>]) -> List<List<Meeting>> {
  proved require every way in ways {
    every pair in way.pairs { pair.second_ray < way.tour.ray_numbers.size }
  }

  claim result.size == ways.size
  claim every pairs in result {
    any way in ways { is_permutation(pairs, way.pairs) }
  }

  var listed = ways.map(way => way.listed(ties))
  if ways is [first, second] and first.tour.is_clockwise and first.rays() == second.rays() {
    listed.reverse()
  }

  listed
}

// The shortest come first. Those that tie are ranked as if the tour had started from the first of
// its leaders, and not from the leftmost.
fn Way.listed(self, ties: [List<Meeting>]) -> List<Meeting> {
  proved require every pair in @pairs { pair.second_ray < @tour.ray_numbers.size }

  claim is_permutation(result, @pairs)

  // There's only no leader if the polygon has no corners.
  start = @tour.leaders.first() else 0
  ray_numbers = numbers_from(start, @tour.ray_numbers.size, @tour.is_clockwise)
  @pairs.sorted_by(pair => (tie_of(pair, ties), rank(pair, ray_numbers)))
}

fn Way.rays(self) -> List<(Size, Size)> {
  @pairs.map(pair => (pair.first_ray, pair.second_ray)).sorted()
}

// Returns the position of a meeting's tie. The ties and their meetings are in order of length.
fn tie_of(meeting: Meeting, ties: [List<Meeting>]) -> Int {
  ties.partition_point(tie => tie.last() is some(longest) and longest.length < meeting.length)
}
