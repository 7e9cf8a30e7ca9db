// Checks that the built package draws an awkward tiling about as fast as a plain grid with as many
// polygons. Comparing the two keeps the check fair on a slow machine.

import random { Rng }
import stars { Point, Tiling }

// Each tiling has about as many polygons as a grid with this many on a side.
const side = 200

// Work that grew with the square of the polygons would take several times longer than this.
const max_times_slower = 15

fn square(x: F64, y: F64, size: F64 = 1.0) -> List<Point> {
  [(x, y), (x + size, y), (x + size, y + size), (x, y + size)].map(((across, up)) => Point {
    x: across,
    y: up,
  })
}

// Each corner is moved at random by up to the jitter.
fn grid(jitter: F64) -> List<List<Point>> {
  var rng = random.new(1)
  row = side + 1
  corners = List.filled_by(row * row, at => {
    Point { x: F64(at % row) + jitter * rng.float(), y: F64(at / row) + jitter * rng.float() }
  })

  List.filled_by(side * side, at => {
    first = at / side * row + at % side
    [corners[first], corners[first + 1], corners[first + row + 1], corners[first + row]]
  })
}

fn time_to_draw(polygons: [List<Point>]) -> Duration {
  started = Clock.monotonic()
  pattern = stars.draw(Tiling(polygons), 60.0)
  if pattern.faces.size < polygons.size { panic("each polygon has a star") }
  Clock.monotonic() - started
}

fn main() -> u8 {
  tilings: List<(Text, List<List<Point>>)> = [("an almost regular grid", grid(0.001))]
  var status: u8 = 0
  for (name, polygons) in tilings {
    (plain, taken) = (time_to_draw(grid(0.0)), time_to_draw(polygons))
    is_slow = taken > plain * max_times_slower
    Console.print("{if is_slow { "TOO SLOW" } else { "ok" }}: {name} took {taken}, against {plain}")
    if is_slow { status = 1 }
  }

  status
}
