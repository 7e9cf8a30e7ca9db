import random { Rng }
import ./geometry { heading }
import ./shapes { fits }
import /tests/helpers/outlines { at, listed_from, rectangle }

fn shaken(ring: [Point], noise: F64, edit rng: Rng) -> List<Point> {
  var moved = List<Point>()
  for corner in ring { moved.push(corner + heading(360.0 * rng.float()) * noise) }
  moved
}

// Returns a copy of a face that's turned, may be turned over, and is listed from other corners.
fn placed(face: Face, edit rng: Rng) -> Face {
  (turn, is_flipped, shift) = (heading(360.0 * rng.float()), rng.below(2) == 0, rng.below(99))
  rings = ([face.outline] + face.holes.reversed()).map(ring => {
    listed = listed_from(ring, shift % ring.size)
    sided = if is_flipped {
      listed.reversed().map(corner => at(-corner.x, corner.y))
    } else {
      listed
    }

    sided.map(corner => corner.rotate(turn) + at(50.0, 0.0))
  })

  Face { outline: rings[0], holes: copy rings[1..] }
}

test "a shape is offered every face that it fits" (seed: u64) {
  var rng = random.new(seed)
  corners = 3 + rng.below(18)
  outline = shaken(
    List.filled_by(corners, it => heading(360.0 * F64(it) / F64(corners)) * 9.0),
    1.0,
    edit rng,
  )
  holes =
    List.filled_by(rng.below(4), it => rectangle(F64(it) - 1.0, 0.0, F64(it) - 0.5, 0.5).reversed())

  // Many pairs of these only just fit, and many only just don't.
  var faces = List<Face>()
  for _ in 0..40 {
    noise = 0.012 * rng.float()
    var face = Face { outline: shaken(outline, noise, edit rng) }
    for hole in holes { face.holes.push(shaken(hole, noise, edit rng)) }
    faces.push(placed(face, edit rng))
  }

  catalog = Catalog(faces, 0.01)
  var matches = 0
  for shape in faces {
    offered = catalog.similar_to(shape)
    expect offered.is_sorted()
    for position, face in faces {
      if not fits(shape, face, 0.01, true) { continue }
      expect offered.has(position)
      matches += 1
    }
  }

  expect matches > faces.size
}

test "many different shapes aren't each compared with all the others" {
  var rng = random.new(1), faces = List<Face>()
  for _ in 0..20_000 {
    corners =
      rectangle(0.0, 0.0, 1.0, 1.0).map(corner => corner + at(rng.float(), rng.float()) * 0.1)
    faces.push(Face { outline: corners })
  }

  catalog = Catalog(faces, 1e-4)
  expect faces.sum(face => catalog.similar_to(face).size) < 2 * faces.size
}
