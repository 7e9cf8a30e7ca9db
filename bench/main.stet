// Checks that the built package draws an awkward tiling about as fast as a plain grid with as many
// polygons, fits a pattern to a frame about as fast as it draws it, and joins scraps about as fast
// as it leaves them. Comparing two times keeps the check fair on a slow machine.

import math { tau }
import random
import stars { BuiltIn, Frame, Point, Tiling }

// Each tiling has about as many polygons as a grid with this many on a side.
const side = 200

// Work that grew with the square of the polygons would take several times longer than this.
const max_times_slower = 15

// Fitting draws the whole pattern, and then takes about as long again.
const max_times_slower_to_fit = 5

// Joining scraps adds little to fitting.
const max_times_slower_to_join = 3

fn square(x: F64, y: F64, size: F64 = 1.0) -> List<Point> {
  [(x, y), (x + size, y), (x + size, y + size), (x, y + size)].map(((across, up)) => Point {
    x: across,
    y: up,
  })
}

// Each corner is moved at random by up to the jitter.
fn grid(jitter: F64) -> List<List<Point>> {
  var rng = random.new(1)
  row = side + 1
  corners = List.filled_by(row * row, at => {
    Point { x: F64(at % row) + jitter * rng.float(), y: F64(at / row) + jitter * rng.float() }
  })

  List.filled_by(side * side, at => {
    first = at / side * row + at % side
    [corners[first], corners[first + 1], corners[first + row + 1], corners[first + row]]
  })
}

// Square gaps in a net of squares. Their faces only differ in where their one hole is.
fn ponds() -> List<List<Point>> {
  var rng = random.new(1), polygons = List<List<Point>>()
  across = side * 2 / 5 * 3
  for x in 0..=across {
    for y in 0..=across {
      if x % 3 == 0 or y % 3 == 0 {
        polygons.push(square(F64(x), F64(y)))
      } else if x % 3 == 1 and y % 3 == 1 {
        polygons.push(square(F64(x) + 0.1 + rng.float(), F64(y) + 0.1 + rng.float(), 0.5))
      }
    }
  }

  polygons
}

// Two rings of squares that are full of islands. Their faces match, and have thousands of holes.
fn lakes() -> List<List<Point>> {
  var polygons = List<List<Point>>()
  across = side * 3 / 2
  for left in [0, 2 * across] {
    for x in 0..=across {
      for y in 0..=across {
        is_shore = min(x, y) == 0 or max(x, y) == across
        if is_shore or (x % 2 == 0 and y % 2 == 0) { polygons.push(square(F64(left + x), F64(y))) }
      }
    }
  }

  polygons
}

// Separate squares, each a little larger than the last, so that the shapes arrive in order.
fn growing_row() -> List<List<Point>> {
  List.filled_by(side * side, at => square(F64(at), 0.0, 0.25 + 0.5 * F64(at) / F64(side * side)))
}

fn time_to_draw(polygons: [List<Point>]) -> Duration {
  started = Clock.monotonic()
  pattern = stars.draw(Tiling(polygons), 60.0)
  if pattern.faces.size < polygons.size { panic("each polygon has a star") }
  Clock.monotonic() - started
}

// A frame with 1,000 corners. Every other one is 150 from the origin, and the rest are at the root.
fn gear(root: F64) -> Frame {
  outline = List.filled_by(1000, at => {
    radians = tau * F64(at) / 1000.0
    Point { x: radians.cos(), y: radians.sin() } * if at % 2 == 0 { 150.0 } else { root }
  })

  Frame { outline }
}

fn time_to_draw_over(tiling: Tiling) -> Duration {
  started = Clock.monotonic()
  if stars.draw(tiling, 67.5).faces.is_empty() { panic("each polygon has a star") }
  Clock.monotonic() - started
}

fn time_to_fit(tiling: Tiling, frame: Frame, area: F64) -> Duration {
  started = Clock.monotonic()
  pieces = stars.fit(tiling, frame, 67.5).pieces
  if pieces.any(piece => piece.source is none) { panic("each piece has a source") }
  if pieces.sum(piece => piece.face.area()).round() != area { panic("the pieces fill the frame") }
  Clock.monotonic() - started
}

// Times a fit with this least area, which has to leave `count` pieces and no scraps.
fn time_to_join(tiling: Tiling, frame: Frame, least_area: F64, count: Int) -> Duration {
  started = Clock.monotonic()
  pieces = stars.fit(tiling, frame, 67.5, least_area: least_area).pieces
  if pieces.size != count { panic("just the scraps come off") }
  if pieces.any(piece => piece.face.area() < least_area) { panic("no scrap is left") }
  Clock.monotonic() - started
}

// It has 181,801 pieces, and 1,200 of them are slivers along its edge.
fn square_with_slivers() -> Frame { Frame.rectangle(300.1, 300.1) }

// A square with a long, thin arm. All but 37 of its 10,037 pieces are scraps, and those in the arm
// go one round at a time.
fn square_with_arm() -> Frame {
  body = square(-2.0, -2.0, 4.0)
  arm = [(2.0, 0.1), (5000.0, 0.1), (5000.0, 0.2), (2.0, 0.2)].map(((x, y)) => Point { x, y })
  Frame { outline: body[..2] + arm + body[2..] }
}

// Prints how a job's time compares with a plain one's, and says whether that's fast enough. The
// plain one is timed before and after, in case the machine gets busier.
fn keeps_up<E>(
  name: Str,
  max_times: Int,
  time_job: fn() -> Duration fails E,
  time_plain: fn() -> Duration fails E,
) -> Bool {
  (before, taken, after) = (time_plain(), time_job(), time_plain())
  plain = max(before, after)
  is_slow = taken > plain * max_times
  Console.print("{if is_slow { "TOO SLOW" } else { "ok" }}: {name} took {taken}, against {plain}")
  not is_slow
}

fn main() -> u8 {
  tilings: List<(Text, List<List<Point>>)> = [
    ("a grid with errors of a few tolerances", grid(0.0005)),
    ("an almost regular grid", grid(0.001)),
    ("a rough grid", grid(0.1)),
    ("a row of growing squares", growing_row()),
    ("many faces with a hole each", ponds()),
    ("two faces with many holes", lakes()),
  ]

  var verdicts = List<Bool>()
  for (name, polygons) in tilings {
    verdicts.push(
      keeps_up(name, max_times_slower, () => time_to_draw(polygons), () => time_to_draw(grid(0.0)))
    )
  }

  for (name, root, area) in [
    ("a round frame", 150.0, 70685.0),
    ("a toothed frame", 130.0, 61261.0),
  ] {
    frame = gear(root)
    tiling = BuiltIn.squares.covering(frame)
    verdicts.push(
      keeps_up(
        name,
        max_times_slower_to_fit,
        () => time_to_fit(tiling, frame, area),
        () => time_to_draw_over(tiling),
      )
    )
  }

  for (name, frame, least_area, cut, left) in [
    ("joining scraps", square_with_slivers(), 0.01, 181_801, 180_601),
    ("joining a chain of scraps", square_with_arm(), 0.1, 10_037, 37),
  ] {
    tiling = BuiltIn.squares.covering(frame)
    verdicts.push(
      keeps_up(
        name,
        max_times_slower_to_join,
        () => time_to_join(tiling, frame, least_area, left),
        () => time_to_join(tiling, frame, 0.0, cut),
      )
    )
  }

  if verdicts.has(false) { 1 } else { 0 }
}
