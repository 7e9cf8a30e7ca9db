import /tests/helpers/outlines { listed_from, outline_of }

test "a left turn and a right turn by the same angle aren't tied for the leading corner" {
  steps = outline_of([(0.0, 1.0), (0.0, -1.0)])
  expect leading_corners(steps, 1e-4) == [1] and leading_corners(steps.reversed(), 1e-4) == [0]

  left = Tour { is_clockwise: false, ray_numbers: [], leaders: [], steps }
  right = Tour { ..left, steps: steps.reversed() }
  expect right.precedes(left, 1e-4) and not left.precedes(right, 1e-4)
}

test "a tour takes the same steps from whichever corner they're listed, to within the tolerance" (
  sizes: List<(u8, u8)>,
  shift: u8,
) {
  // With a tolerance of 1, a step can tie with two others that don't tie with each other.
  steps = outline_of(sizes.map(((x, y)) => (0.7 * F64(x % 4), 0.7 * F64(y % 4))))
  relisted = listed_from(steps, Int(shift) % max(steps.size, 1))
  (starts, other_starts) = (leading_corners(steps, 1.0), leading_corners(relisted, 1.0))
  for at in 0..steps.size {
    expect not starts.is_empty() and starts.size == other_starts.size
    for start in starts {
      difference = steps[(start + at) % steps.size] - relisted[(other_starts[0] + at) % steps.size]
      expect difference.max_abs_component() <= 1.0
    }
  }
}

test "a symmetric polygon is toured from its leftmost matching corner, or the lowest of those" {
  // The square's first corner is the one, even where the corner above it is a hair farther left.
  corners = each(
    [(0.0, 0.0), (1.0, 0.0), (1.0, 1.0), (0.0, 1.0)],
    [(0.0, 0.0), (1.0, 0.00005), (0.99995, 1.00005), (-0.00005, 1.0)],
    [(0.0, 1.0), (1.0, 0.0), (2.0, 1.0), (1.0, 2.0)],
  )

  (outline, shift) = (outline_of(corners), each(0..4))
  listed = listed_from(outline, 4 - shift)
  expect Tour(listed, is_clockwise: false, 1e-4).ray_numbers[2 * shift] == 0
  expect Tour(listed, is_clockwise: true, 1e-4).ray_numbers[(2 * shift + 7) % 8] == 0
}
