import random
import /tests/helpers/outlines { at }

expect Index([]).overlapping(Bounds.of([at(0.0, 0.0)])).is_empty()

test "the index finds what a search of everything finds" (seed: u64, count: u8) {
  var rng = random.new(seed)

  // Whole numbers make many of the boxes touch exactly.
  boxes = List.filled_by(count, _ => (rng.below(30), rng.below(30), rng.below(6), rng.below(6)))
  bounds = boxes.map(((x, y, width, height)) => {
    Bounds.of([at(F64(x + width), F64(y)), at(F64(x), F64(y + height))])
  })

  (left, bottom) = (rng.below(30), rng.below(30))
  var expected = List<Size>()
  for position, (x, y, width, height) in boxes {
    if x - 2 <= left <= x + width + 2 and y - 2 <= bottom <= y + height + 2 {
      expected.push(position)
    }
  }

  expect Index(bounds).overlapping(Bounds.of([at(F64(left), F64(bottom))]).grown(2.0)) == expected
}

test "bounds with a NaN overlap nothing, and don't hide the others" {
  bounds = List.filled_by(20, x => Bounds.of([at(if x == 3 { F64.nan() } else { F64(x) }, 0.0)]))
  expect Index(bounds).overlapping(Bounds.of([at(2.0, 0.0), at(4.0, 0.0)])) == [2, 4]
}
