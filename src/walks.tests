import ./helpers { outline_of }

test "a left turn and a right turn by the same angle aren't tied for the leading corner" {
  steps = outline_of([(0.0, 1.0), (0.0, -1.0)])
  expect leading_corner(steps, 1e-4) == 1 and leading_corner(steps.reversed(), 1e-4) == 0

  (left, right) = (Walk { places: [], steps }, Walk { places: [], steps: steps.reversed() })
  expect right.precedes(left, 1e-4) and not left.precedes(right, 1e-4)
}

test "a walk takes the same steps from whichever corner they're listed, to within the tolerance" (
  sizes: List<(u8, u8)>,
  shift: u8,
) {
  // With a tolerance of 1, a step can tie with two others that don't tie with each other.
  steps = outline_of(sizes.map(((x, y)) => (0.7 * F64(x % 4), 0.7 * F64(y % 4))))
  relisted = List.filled_by(steps.size, at => steps[(at + Int(shift)) % steps.size])
  (start, other_start) = (leading_corner(steps, 1.0), leading_corner(relisted, 1.0))
  for at in 0..steps.size {
    difference = steps[(start + at) % steps.size] - relisted[(other_start + at) % steps.size]
    expect difference.max_abs_component() <= 1.0
  }
}
