// Random tilings and angles, for the tests of the rules.

import random { Rng }
import stars { BuiltIn, Point, Tiling }
import ./outlines { at, listed_from, outline_of, turned }
import ./plain { sides }

// The rows of the slanted grid are this far apart, so that its triangles have sides of 1.
pub const row_height = 0.75.sqrt()

// The step from one row to the next, on each grid.
const square_up = at(0.0, 1.0)
const slanted_up = at(0.5, row_height)

pub type Family = built_in | irregular | on_lattice | with_islands

pub data Sample { polygons: List<List<Point>>, degrees: F64 }

pub fn sample(family: Family, seed: u64) -> Sample {
  var rng = random.new(seed)
  polygons = match family {
    :built_in => BuiltIn.all[rng.below(BuiltIn.all.size)].tiling(5.0, 4.0).polygons
    :irregular => merged_cells(edit rng, 0.4)
    :on_lattice => merged_cells(edit rng, 0.0)
    :with_islands => ponds(edit rng)
  }

  // Round angles make ties, and lines that meet exactly.
  degrees = match rng.below(3) {
    0 => 15.0 * F64(1 + rng.below(5))
    1 => 9.0 * F64(1 + rng.below(9))
    else => 1.0 + 88.0 * rng.float()
  }

  // Some polygons are left out, and the rest are turned, moved and listed in different ways.
  radians = 7.0 * rng.float()
  (turn, offset) =
    (Point { x: radians.cos(), y: radians.sin() }, Point { x: 9.0 * rng.float(), y: -3.0 })
  var kept = List<List<Point>>()
  for polygon in polygons {
    if rng.below(if family is :with_islands { 40 } else { 8 }) == 0 { continue }
    first = rng.below(polygon.size)
    moved = listed_from(polygon, first).map(corner => corner.rotate(turn) + offset)
    kept.push(if rng.below(2) == 0 { moved } else { moved.reversed() })
  }

  Sample { polygons: kept, degrees }
}

// Uses an angle that's just off a round one, so that lines which would have met exactly now miss
// each other, by anything from far less than the default tolerance to far more.
pub fn nudged(family: Family, seed: u64) -> Sample {
  var rng = random.new(~seed)
  round = [30.0, 36.0, 45.0, 54.0, 60.0, 67.5, 72.0, 75.0][rng.below(8)]
  Sample { ..sample(family, seed), degrees: round + (rng.float() - 0.5) * 0.001.pow(rng.float()) }
}

// Returns separate polygons with their corners on a square or a slanted grid, and an angle that
// lines up with it. They have far more ties than the polygons of the other samples.
pub fn lone_polygons(seed: u64) -> Sample {
  var rng = random.new(seed)
  is_square = rng.below(2) == 0
  up = if is_square { square_up } else { slanted_up }
  spokes = [(1, 0), (1, 1), (0, 1), (-1, 1), (-1, 0), (-1, -1), (0, -1), (1, -1)]
  polygons = List.filled_by(10, position => {
    var corners = List<Point>()
    for at, (x, y) in spokes {
      if at % 2 == 1 and rng.below(2) == 0 { continue }
      reach = F64(1 + rng.below(2))
      corners.push(
        Point { x: F64(x) * reach + 9.0 * F64(position), y: 0.0 } + up * (F64(y) * reach)
      )
    }

    corners
  })

  Sample { polygons, degrees: if is_square { 45.0 } else { 30.0 * F64(1 + rng.below(2)) } }
}

// Returns separate polygons of three to six corners on a small square or slanted grid, and a round
// angle. Few have any symmetry, and in a few of each thousand it matters how a tie is settled.
pub fn lopsided_polygons(seed: u64) -> Sample {
  var rng = random.new(seed)
  up = if rng.below(3) == 0 { square_up } else { slanted_up }
  var polygons = List<List<Point>>()
  while polygons.size < 100 {
    var corners = List.filled_by(3 + rng.below(4), _ => {
      Point { x: F64(rng.below(5) - 2), y: 0.0 } + up * F64(rng.below(5) - 2)
    })

    // An outline can't touch itself if it goes around a point by less than half a turn at a time.
    center = Point { x: 0.013, y: 0.01 }
    corners.sort_by(corner => (corner.y - center.y).atan2(corner.x - center.x))
    if sides(corners).all(side => (side.from - center).cross(side.to - center) > 0.0) {
      polygons.push(corners.map(corner => corner + Point { x: 9.0 * F64(polygons.size), y: 0.0 }))
    }
  }

  Sample { polygons, degrees: [30.0, 45.0, 45.0, 60.0, 75.0, 75.0][rng.below(6)] }
}

// Returns separate polygons on a square or a slanted grid, and a round angle. Each is made of equal
// arms around its center, and a few get lines with less symmetry than that.
pub fn symmetric_polygons(seed: u64) -> Sample {
  var rng = random.new(seed)
  arms = [2, 3, 4, 6][rng.below(4)]
  up = if arms % 3 == 0 { slanted_up } else { square_up }
  var polygons = List<List<Point>>()
  while polygons.size < 30 {
    arm = List.filled_by(2 + rng.below(2), _ => {
      Point { x: F64(rng.below(7) - 3), y: 0.0 } + up * F64(rng.below(7) - 3)
    })

    corners = List.filled_by(arms, at => turned(arm, 360.0 * F64(at) / F64(arms))).flatten()
    place = Point { x: 12.0 * F64(polygons.size), y: 0.0 }
    _ = Tiling([corners]) catch _ { continue }
    polygons.push(corners.map(corner => corner + place))
  }

  Sample { polygons, degrees: 15.0 * F64(1 + rng.below(5)) }
}

// Returns the same tiling, turned and moved, with each polygon listed from some corner in either
// direction.
pub fn shuffled(polygons: [List<Point>], seed: u64) -> List<List<Point>> {
  var rng = random.new(~seed)
  (degrees, offset) = (360.0 * rng.float(), Point { x: 9.0 * rng.float(), y: 9.0 * rng.float() })
  polygons.map(polygon => {
    first = rng.below(polygon.size)
    moved = turned(listed_from(polygon, first), degrees).map(corner => corner + offset)
    if rng.below(2) == 0 { moved } else { moved.reversed() }
  })
}

// Each of these has a tie that matters, the first two at 45 degrees and the others at 75.
pub const right_triangle = outline_of([(0.0, 0.0), (-4.0 * row_height, 0.0), (0.0, 2.0)])
pub const brick = outline_of([(0.0, 0.0), (6.0, 0.0), (6.0, 3.0), (2.0, 3.0), (0.0, 3.0)])

pub const pentagon = in_rows([(1.0, 0), (1.0, 2), (-2.0, 0), (-1.0, -2), (0.5, -1)])

pub const crooked_hexagon =
  in_rows([(0.5, -3), (2.0, -2), (1.5, -1), (1.5, 1), (0.0, 2), (-1.0, 0)])

// Each corner is an x and a row of the slanted grid.
fn in_rows(corners: [(F64, Int)]) -> List<Point> {
  corners.map(((x, row)) => at(x, F64(row) * row_height))
}

// Returns a point of the square around the origin whose sides are 1.
pub fn offset(edit rng: Rng) -> Point { Point { x: rng.float() - 0.5, y: rng.float() - 0.5 } }

// Ways to divide a block of two by two cells, whose corners are numbered in rows of three.
const divisions: List<List<List<Int>>> = [
  [[0, 1, 4, 3], [1, 2, 5, 4], [3, 4, 7, 6], [4, 5, 8, 7]],
  [[0, 1, 2, 5, 8, 7, 6, 3]],
  [[0, 1, 2, 5, 4, 3], [3, 4, 5, 8, 7, 6]],
  [[0, 1, 2, 5, 4, 7, 6, 3], [4, 5, 8, 7]],
  [[0, 1, 3], [1, 2, 5, 7, 6, 3], [5, 8, 7]],
  [[0, 1, 2, 4], [2, 5, 8, 7, 6, 3, 0, 4]],
]

// Returns convex and concave polygons on a square or a slanted grid, whose points are moved at
// random.
fn merged_cells(edit rng: Rng, jitter: F64) -> List<List<Point>> {
  up = if rng.below(2) == 0 { square_up } else { slanted_up }
  grid = List.filled_by(25, at => {
    Point { x: F64(at % 5) + jitter * rng.float(), y: 0.0 }
      + up * (F64(at / 5) + jitter * rng.float())
  })

  var polygons = List<List<Point>>()
  for block in [0, 2, 10, 12] {
    for corners in divisions[rng.below(divisions.size)] {
      polygons.push(corners.map(corner => grid[block + corner / 3 * 5 + corner % 3]))
    }
  }

  polygons
}

// Returns a row of three square gaps with a border of squares. Each gap has up to two islands,
// which make holes in the face that covers it. There are few ways to place them, so gaps often have
// the same holes, or holes that are turned or mirrored.
fn ponds(edit rng: Rng) -> List<List<Point>> {
  var polygons = List<List<Point>>()
  for x in 0..10 {
    for y in 0..4 {
      if x % 3 == 0 or y % 3 == 0 { polygons.push(square(Point { x: F64(x), y: F64(y) }, 0.5)) }
    }
  }

  spots = [Point { x: 0.6, y: 0.25 }, Point { x: -0.5, y: -0.1 }, Point { x: -0.1, y: 0.6 }]
  for pond in 0..3 {
    (quarters, mirror) = (rng.below(4), if rng.below(2) == 0 { 1.0 } else { -1.0 })
    for spot in [spots[0], spots[1 + rng.below(2)]].first_items([0, 1, 1, 2, 2, 2][rng.below(6)]) {
      var offset = Point { x: spot.x * mirror, y: spot.y }
      for _ in 0..quarters { offset = offset.perpendicular() }
      half = if rng.below(6) == 0 { 0.15 } else { 0.2 }
      polygons.push(square(Point { x: 3.0 * F64(pond) + 1.5, y: 1.5 } + offset, half))
    }
  }

  polygons
}

fn square(center: Point, half: F64) -> List<Point> {
  [(-half, -half), (half, -half), (half, half), (-half, half)].map(
    ((x, y)) => center + Point { x, y }
  )
}
