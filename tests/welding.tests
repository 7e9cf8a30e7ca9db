// Checks that neighbors are welded, on random walls of bricks whose corners don't quite agree.

import random
import stars { Point, Tiling }
import ./helpers/outlines { listed_from }
import ./helpers/plain { sides }

// Returns three rows of bricks, each one to three units long.
fn wall(seed: u64) -> List<List<Point>> {
  var rng = random.new(seed), bricks = List<List<Point>>()
  for row in 0..3 {
    var left = rng.below(2)
    while left < 6 {
      right = left + 1 + rng.below(3)
      corners = [(left, row), (right, row), (right, row + 1), (left, row + 1)]
      bricks.push(corners.map(((x, y)) => Point { x: F64(x), y: F64(y) }))
      left = right
    }
  }

  rng.shuffle(edit bricks)
  bricks
}

// Turns the wall, moves each corner by less than a quarter of the default tolerance, and reverses
// some of the bricks.
fn roughened(bricks: [List<Point>], turn: Point, seed: u64) -> List<List<Point>> {
  var rng = random.new(~seed)
  bricks.map(brick => {
    moved = brick.map(it => it.rotate(turn) + Point { x: rng.float(), y: rng.float() } * 1.5e-5)
    if rng.below(2) == 0 { moved } else { moved.reversed() }
  })
}

test "a brick gets just the corners that touch it, and shares each part of an edge exactly" (
  seed: u64,
  radians: u8,
) {
  (bricks, turn) = (wall(seed), Point { x: F64(radians).cos(), y: F64(radians).sin() })
  welded = Tiling(roughened(bricks, turn, seed)).polygons
  places = Set.of(bricks.flatten().map(corner => (Int(corner.x), Int(corner.y)))).keys()
  corners = places.map(((x, y)) => Point { x: F64(x), y: F64(y) })
  for at, brick in bricks {
    expected = sides(brick).flat_map(side => {
      touching = corners.filter(corner => corner != side.to and side.gap_to(corner) == 0.0)
      touching.sorted_by(corner => (corner - side.from).length()).map(corner => corner.rotate(turn))
    })

    first =
      welded[at].find_min_by(corner => (corner - expected[0]).length()) else panic("no corners")
    outline = listed_from(welded[at], first)
    expect outline.size == expected.size
    for step, corner in outline { expect (corner - expected[step]).length() < 2.5e-5 }
  }

  all = welded.flatten()
  expect all.all(a => all.all(b => a == b or (a - b).length() > 0.5))
}
