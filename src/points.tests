import /tests/helpers/outlines { at }

test "a point with a negative zero has the same key, but isn't the very same point" {
  (plain, negative) = (at(0.0, 0.0), each(at(-0.0, 0.0), at(0.0, -0.0)))
  expect key_of(plain) == key_of(negative) and key_of(plain) != key_of(at(0.0, 1e-300))
  expect is_very_same(negative, negative) and not is_very_same(plain, negative)
}
