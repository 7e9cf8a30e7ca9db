import ./geometry { heading }
import /tests/helpers/outlines { at, outline_of, rectangle }

const square = rectangle(0.0, 0.0, 1.0, 1.0)

expect Tiling([]).polygons.is_empty()

test "a clockwise polygon is reversed, and a repeated corner is dropped" {
  expect Tiling([square.reversed()]).polygons == [square]
  expect Tiling([square + [square[0]]]).polygons == [square]
}

test "corners that nearly agree become the very same point" {
  tiling = Tiling([square, rectangle(1.00001, 0.00001, 2.0, 1.0)])
  expect tiling.polygons[1] == outline_of([(1.0, 0.0), (2.0, 0.00001), (2.0, 1.0), (1.0, 1.0)])
}

test "the tolerance says how near is near enough" {
  apart = [square, rectangle(1.01, 0.0, 3.0, 1.0)]
  expect Tiling(apart).tolerance == 1e-4
  expect Tiling(apart).polygons == apart
  expect Tiling(apart, tolerance: 0.02).polygons[1] == rectangle(1.0, 0.0, 3.0, 1.0)
}

test "an edge is split where a neighbor's corners lie on it" {
  tiling = Tiling([rectangle(-1.0, 1.0, 3.0, 2.0), square, rectangle(-2.0, 2.0, 2.0, 3.0)])
  expect tiling.polygons[0] == outline_of([
    (-1.0, 1.0),
    (0.0, 1.0),
    (1.0, 1.0),
    (3.0, 1.0),
    (3.0, 2.0),
    (2.0, 2.0),
    (-1.0, 2.0),
  ])

  expect tiling.polygons[1] == square
  expect tiling.polygons[2].size == 5
}

test "a polygon needs three corners" {
  corners = each([], [(5.0, 5.0)], [(5.0, 5.0), (6.0, 5.0)], [(5.0, 5.0), (5.0, 5.0), (5.0, 5.0)])
  expect Tiling([square, outline_of(corners)]) fails :too_few_corners(1)
  expect Tiling([square, outline_of(corners)], tolerance: 0.01) fails :too_few_corners(1)
}

test "a corner must be in range" {
  x = each(F64.nan(), F64.infinity(), -1e200, 1e9)
  expect Tiling([square, [at(5.0, 0.0), at(x, 1.0), at(5.0, 2.0)]]) fails :out_of_range(1)
}

test "the tolerance must be a length" {
  expect Tiling(
    [square],
    tolerance: each(0.0, -1.0, F64.nan(), F64.infinity()),
  ) fails :bad_tolerance
}

test "a polygon can't cross or touch itself" {
  corners = each(
    [(5.0, 0.0), (7.0, 2.0), (7.0, 0.0), (5.0, 2.0)],
    [(5.0, 0.0), (7.0, 0.0), (7.0, 2.0), (6.0, 0.0), (5.0, 2.0)],
    [(5.0, 0.0), (6.0, 0.0), (7.0, 0.0)],
  )

  expect Tiling([square, outline_of(corners)]) fails :self_intersecting(1)
}

test "a corner can't be on both edges of a sharp tip, and the failure points to the tolerance" {
  wedge = outline_of([(0.0, 0.0), (1.0, 0.0), (1.0, 0.05)])
  below = rectangle(0.001, -1.0, 1.0, 0.0)
  expect Tiling([wedge, below]) fails :self_intersecting(0)
  expect "{TilingError.self_intersecting(0)}".contains("within the tolerance")
  expect Tiling([wedge, below], tolerance: 1e-5).polygons[0].size == 4
}

test "polygons can't overlap, even if no edges cross" {
  other = each(
    square.reversed(),
    rectangle(0.5, 0.5, 2.0, 2.0),
    rectangle(0.25, 0.25, 0.75, 0.75),
    rectangle(-1.0, -1.0, 2.0, 2.0),
    outline_of([(0.5, 0.0), (1.0, 0.5), (0.5, 1.0), (0.0, 0.5)]),
    outline_of([(0.0, 0.0), (3.0, -3.0), (3.0, 3.0), (1.0, 1.0)]),
  )

  expect Tiling([square, other]) fails :overlapping(0, 1)
}

test "a polygon can fill another's notch" {
  notched = outline_of([(0.0, 0.0), (4.0, 0.0), (4.0, 4.0), (2.0, 1.0), (0.0, 4.0)])
  expect Tiling([notched, outline_of([(4.0, 4.0), (2.0, 1.0), (0.0, 4.0)])]).polygons.size == 2
}

type Step = Int where 0 <= it <= 3
data Block { left: Step, bottom: Step, extra_width: Step, extra_height: Step }

fn Block.right(self) -> Int { @left + @extra_width + 1 }
fn Block.top(self) -> Int { @bottom + @extra_height + 1 }

test "rectangles are refused exactly when they overlap" (a: Block, b: Block, degrees: u8) {
  outlines = [a, b].map(block => {
    upright = rectangle(F64(block.left), F64(block.bottom), F64(block.right()), F64(block.top()))
    upright.map(corner => corner.rotate(heading(F64(degrees))))
  })

  if a.left < b.right() and b.left < a.right() and a.bottom < b.top() and b.bottom < a.top() {
    expect Tiling(outlines) fails :overlapping(0, 1)
  } else {
    expect Tiling(outlines).polygons.size == 2
  }
}
