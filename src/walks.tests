import ./helpers { outline_of }

test "a left turn and a right turn by the same angle aren't tied for the leading corner" {
  steps = outline_of([(0.0, 1.0), (0.0, -1.0)])
  expect walk_precedes(steps, 1, 0, 1e-4) and not walk_precedes(steps, 0, 1, 1e-4)
}
