import ./geometry { heading }
import /tests/helpers/outlines { at, listed_from, outline_of, rectangle }

const outline = rectangle(-1.0, -1.0, 5.0, 5.0)
const bowtie = outline_of([(0.0, 0.0), (4.0, 4.0), (4.0, 0.0), (0.0, 4.0)])

fn lock(shift: F64 = 0.0) -> List<Point> { rectangle(1.5 + shift, 1.5, 2.5 + shift, 2.5) }

fn refusal(frame: Frame) -> FrameError? {
  _ = rings_of(frame, 4e-4) catch e { return e }
  none
}

fn refusal_of(take openings: List<List<Point>>) -> FrameError? {
  refusal(Frame { outline, openings })
}

expect Frame.rectangle(4.0, 6.0) == Frame { outline: rectangle(-2.0, -3.0, 2.0, 3.0) }

test "each ring runs counterclockwise, whichever way it was given" {
  frame = Frame {
    outline: each(outline, outline.reversed()),
    openings: [each(lock(), lock().reversed())],
  }

  expect rings_of(frame, 4e-4).map(ring => signed_area(ring)) == [36.0, 1.0]
}

test "corners that are within the tolerance are one, halfway between, whichever is listed first" {
  blunted = outline_of([(0.25, 0.0), (4.0, 0.0), (4.0, 4.0), (0.0, 0.25)])
  first = each(0..4)
  listed = listed_from(blunted, first)
  [ring] = rings_of(Frame { outline: each(listed, listed.reversed()) }, 0.5)
    else panic("there should be one ring")
  expect ring.sorted_by(corner => (corner.x, corner.y))
    == outline_of([(0.125, 0.125), (4.0, 0.0), (4.0, 4.0)])
}

test "a longer run of close corners is kept, unless it's tangled" {
  far = outline_of([(9.0, 0.0), (9.0, 9.0), (-9.0, 1.0)])
  curve = outline_of([(0.0, 0.0), (0.4, 0.1), (0.5, 0.2), (0.6, 0.2), (0.8, 0.1), (1.2, 0.0)])
  tangle = outline_of([(0.0, 0.0), (0.4, 0.1), (0.7, 0.2), (0.5, 0.3), (0.6, 0.0), (1.0, 0.0)])
  expect rings_of(Frame { outline: curve + far }, 0.5)[0].size == 9
  expect rings_of(Frame { outline: tangle + far }, 0.5) == [[tangle[0], tangle[2]] + far]
}

test "a curve that only touches itself is thinned too" {
  far = outline_of([(9.0, 0.0), (9.0, 9.0), (-9.0, 1.0)])
  pinched = outline_of([(0.0, 0.0), (0.4, 0.0), (0.4, 0.2), (0.2, 0.0), (0.2, 0.3), (0.6, 0.3)])
  expect rings_of(Frame { outline: pinched + far }, 0.5) == [[pinched[0], pinched[5]] + far]
}

test "a circle that's finer than the tolerance keeps its corners, however far out it lies" {
  center = at(each(0.0, 1e6, 4e11), 0.0)
  circle = List.filled_by(360, degrees => center + heading(F64(degrees)) * 10.0)
  expect rings_of(Frame { outline: each(circle, circle.reversed()) }, 0.5) == [circle]
}

test "an outline or an opening is refused as a tiling's polygon would be" {
  expect refusal(Frame { outline: bowtie }) == :self_intersecting(:outline)
  expect refusal(Frame.rectangle(0.0, 1.0)) == :too_few_corners(:outline)
  expect refusal(Frame.rectangle(each(F64.nan(), F64.infinity(), 1e9), 1.0))
    == :out_of_range(:outline)
  expect refusal_of([lock(), bowtie]) == :self_intersecting(:opening(1))
  expect refusal_of([[]]) == :too_few_corners(:opening(0))
}

test "an opening must keep more than the tolerance from the outline" {
  expect refusal_of([lock(each(2.4997, 2.5, 3.0, 3.5003))]) == :touching(:outline, :opening(0))
  expect refusal_of([lock(2.4995)]) is none
}

test "openings must keep more than the tolerance from each other" {
  across = rectangle(1.0, 1.8, 3.0, 2.2)
  expect refusal_of([lock(), each(lock(), lock(1.0003), across)])
    == :touching(:opening(0), :opening(1))
  expect refusal_of([lock(), lock(1.0005)]) is none
}

test "an opening must be inside the outline, and not inside another" {
  expect refusal_of([lock(), each(lock(10.0), rectangle(-9.0, -9.0, 9.0, 9.0))]) == :outside(1)

  around = rectangle(0.0, 0.0, 4.0, 4.0)
  expect refusal_of([lock(), around]) == :nested(0, 1)
  expect refusal_of([around, lock()]) == :nested(1, 0)
}

test "an opening in the bay of a concave outline is outside it" {
  bent = outline_of([(0.0, 0.0), (4.0, 0.0), (4.0, 1.0), (1.0, 1.0), (1.0, 4.0), (0.0, 4.0)])
  expect refusal(Frame { outline: bent, openings: [lock()] }) == :outside(0)
}

test "a refusal says which part and why" {
  refusals = [refusal(Frame { outline: bowtie }), refusal_of([lock(2.5)]), refusal_of([lock(10.0)])]
  expect refusals.filter_map(it => it).map(e => "{e}") == [
    "the frame's outline crosses itself, or comes within the tolerance of touching itself",
    "the frame's outline and the frame's opening 0 cross, or come within the tolerance of each other",
    "the frame's opening 0 isn't inside its outline",
  ]
}
