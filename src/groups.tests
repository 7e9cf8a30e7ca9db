import random
import ./geometry { heading }
import /tests/helpers/outlines { at, rectangle }

fn plank(length: F64, degrees: F64 = 0.0) -> Face {
  Face { outline: rectangle(0.0, 0.0, length, 1.0).map(corner => corner.rotate(heading(degrees))) }
}

fn members(faces: [Face]) -> List<List<Size>> {
  group_faces(faces, 0.01, false).map(group => group.faces)
}

expect members([]).is_empty()

test "faces of one shape are counted together" {
  groups = group_faces([plank(2.0), plank(3.0), plank(2.0, 40.0), plank(2.0, 90.0)], 0.01, false)
  expect groups.map(group => group.count()) == [3, 1]
  expect groups
    == [Group { shape: plank(2.0), faces: [0, 2, 3] }, Group { shape: plank(3.0), faces: [1] }]
}

test "small differences don't add up" {
  expect members([plank(2.0), plank(2.015), plank(2.03), plank(2.045)]) == [[0, 1], [2, 3]]
}

test "a face that fits two groups goes to the earlier one" {
  expect members([plank(2.03), plank(2.0), plank(2.015)]) == [[0, 2], [1]]
}

test "the catalog never keeps a face from a group that it fits" (seed: u64) {
  var rng = random.new(seed)
  faces = List.filled_by(40, _ => {
    corners = plank(5.0 + 0.3 * rng.float(), 360.0 * rng.float()).outline
    Face { outline: corners.map(corner => corner + at(rng.float(), rng.float()) * 0.01) }
  })

  groups = group_faces(faces, 0.01, false)
  for position, group in groups {
    expect not groups[..position].any(earlier => fits(earlier.shape, group.shape, 0.01, false))
  }
}
