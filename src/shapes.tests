import ./geometry { heading }
import /tests/helpers/outlines { at, listed_from, outline_of, rectangle }

// It has no symmetry, so it differs from its mirror image.
const boot = outline_of([(0.0, 0.0), (2.0, 0.0), (2.0, 1.0), (1.0, 1.0), (1.0, 3.0), (0.0, 3.0)])

fn fit(shape: [Point], face: [Point], can_flip: Bool = false) -> Bool {
  fits(Face { outline: copy shape }, Face { outline: copy face }, 1e-4, can_flip)
}

test "a shape fits wherever it's moved, and whichever corner is first" (turn: u8, x: i16, y: i16) {
  shift = each(0..6)
  moved = listed_from(boot, shift)
    .map(corner => { corner.rotate(heading(F64(turn) * 1.5)) + at(F64(x), F64(y)) })

  expect fit(boot, moved)
}

test "a mirror image only fits if the piece can be turned over" {
  other_foot = boot.reversed().map(corner => at(corner.y, corner.x))
  expect not fit(boot, other_foot)
  expect fit(boot, other_foot, can_flip: true) and fit(boot, boot, can_flip: true)
}

test "a corner can be out by less than the tolerance, and no more" {
  (corner, way) = (each(0..6), heading(each(0.0, 90.0, 225.0)))
  var changed = copy boot
  changed[corner] = boot[corner] + way * 0.00005
  expect fit(boot, changed)
  changed[corner] = boot[corner] + way * 0.0003
  expect not fit(boot, changed, can_flip: true)
}

test "the same angles, edges or area aren't enough" {
  square = rectangle(0.0, 0.0, 5.0, 5.0)
  expect not fit(square, rectangle(0.0, 0.0, 5.01, 5.01))
  expect not fit(square, outline_of([(0.0, 0.0), (5.0, 0.0), (8.0, 4.0), (3.0, 4.0)]))
  expect not fit(square, rectangle(0.0, 0.0, 6.25, 4.0))
  expect not fit(square, boot)
}

fn square_with_hole(left: F64, bottom: F64) -> Face {
  hole = rectangle(left, bottom, left + 1.0, bottom + 1.0).reversed()
  Face { outline: rectangle(0.0, 0.0, 7.0, 7.0), holes: [hole] }
}

test "holes have to be in the same place" {
  shape = square_with_hole(1.0, 2.0)
  expect fits(shape, square_with_hole(4.0, 1.0), 1e-4, false)
  expect not fits(shape, square_with_hole(2.0, 1.0), 1e-4, false)
  expect fits(shape, square_with_hole(2.0, 1.0), 1e-4, true)
  expect not fits(shape, square_with_hole(3.0, 3.0), 1e-4, true)
  expect not fits(Face { outline: shape.outline }, shape, 1e-4, true)
}

test "two holes can't both stand for one of the face's, and leave another unmatched" {
  speck = outline_of([(0.5, 2.0), (0.5, 2.00002), (0.50002, 2.0)])
  twins = Face { outline: boot, holes: [speck, speck.map(corner => corner + at(0.00005, 0.0))] }
  apart = Face { outline: boot, holes: [speck, speck.map(corner => corner + at(0.0, -1.5))] }
  expect not fits(twins, apart, 1e-4, true) and not fits(apart, twins, 1e-4, true)
}

test "a hole needs the same size, turn and number of corners" {
  other = each(
    rectangle(1.0, 2.0, 2.0, 3.001),
    outline_of([(1.5, 1.8), (2.2, 2.5), (1.5, 3.2), (0.8, 2.5)]),
    outline_of([(1.0, 2.0), (2.0, 2.0), (2.0, 3.0)]),
  )

  shape = square_with_hole(1.0, 2.0)
  expect not fits(shape, Face { ..shape, holes: [other.reversed()] }, 1e-4, true)
}
