import random
import ./geometry { edges, heading }
import ./helpers { faces_in }
import /tests/helpers/outlines { at, listed_from, outline_of, rectangle }

test "a line that touches a side from outside doesn't give it a corner" {
  square = outline_of([(1.0, 0.0), (2.0, 0.0), (2.0, 2.0), (0.0, 2.0), (0.0, 0.0)])
  triangle = outline_of([(1.0, 0.0), (0.0, -1.0), (2.0, -1.0)])
  found =
    faces_in([square, triangle]).map(face => (face.area(), face.outline.size, face.holes.size))
  expect found.sorted_by(it => it) == [(1.0, 3, 0), (4.0, 4, 0)]
}

test "a gentle curve isn't flattened by more than the tolerance" {
  arch = List.filled_by(201, step => at(F64(step), 1e-5 * F64(step * (200 - step))))
  [face] = faces_in([arch]) else panic("there should be one face")
  expect arch.all(point => edges(face.outline).any(side => side.distance_to(point) <= 1e-4))
}

test "a sliver keeps its corners" {
  sliver = outline_of([(0.0, 0.0), (1.0, -0.00008), (2.0, 0.0), (1.0, 0.00008)])
  expect faces_in([sliver]).map(face => face.outline.size) == [4]
}

test "a hole has no flat corners either" {
  island = outline_of([(1.0, 1.0), (2.0, 1.00005), (3.0, 1.0), (2.0, 3.0)])
  faces = faces_in([rectangle(0.0, 0.0, 4.0, 4.0), island])
  expect faces.flat_map(face => face.holes).map(hole => hole.size) == [3]
}

// Returns a ring of straight sides, slight bends, blunted tips and fine curves. It's made of one,
// two or four equal parts, each its own mirror image or not, so that many of its corners tie.
fn awkward_ring(seed: u64) -> List<Point> {
  var rng = random.new(seed)
  (parts, is_mirrored) = ([1, 2, 4][rng.below(3)], rng.below(2) == 0)
  span = 360.0 / F64(parts) / if is_mirrored { 2.0 } else { 1.0 }

  // Each corner has an angle and a distance from the origin.
  var part = List<(F64, F64)>(), degrees = 1.0
  while degrees < span - 1.0 {
    (count, step) = [(1, 20.0), (2, 0.006), (4, 0.5), (60, 0.2)][rng.below(4)]
    (radius, wobble) = (1.0 + 0.2 * rng.float(), [0.0, 3e-4][rng.below(2)])
    stride = step * (0.5 + rng.float())
    for _ in 0..count {
      if degrees < span - 1.0 { part.push((degrees, radius + wobble * rng.float())) }
      degrees += stride
    }

    degrees += 10.0 * rng.float()
  }

  if is_mirrored {
    part.append(part.reversed().map(((angle, far)) => (2.0 * span - angle, far)))
  }

  List.filled_by(parts * part.size, it => {
    (angle, far) = part[it % part.size]
    heading(angle + 360.0 / F64(parts) * F64(it / part.size)) * far
  })
}

test "a face keeps the same corners, however it lies and wherever other lines touch it" (
  seed: u64,
) {
  ring = awkward_ring(seed)
  var rng = random.new(~seed), touched = List<Point>()
  for side in edges(ring) {
    touched.push(side.start)
    if rng.below(4) == 0 { touched.push(side.at(0.01 + 0.98 * rng.float())) }
  }

  (first, flip) = (rng.below(touched.size), each(1.0, -1.0))
  (turn, shift) = (heading(360.0 * rng.float()), at(each(0.0, 1e3), rng.float()))
  image = listed_from(touched, first).map(it => at(flip * it.x, it.y).rotate(turn) + shift)

  [own] = faces_in([ring]) else panic("there should be one face")
  [other] = faces_in([image]) else panic("there should be one face")
  expect own.outline.size == other.outline.size
  expect own.outline.all(it => other.outline.has(at(flip * it.x, it.y).rotate(turn) + shift))
}
