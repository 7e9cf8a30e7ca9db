// Chooses which of a circuit's corners a face keeps. Shapes match by their corners, so copies have
// to keep the same ones. Nothing here may depend on where a circuit starts, which way it runs, or
// which of two corners that tie is ahead by rounding.

import ./geometry { Point, Segment }

// A distance that's this fraction of the tolerance, or less, is put down to rounding.
pub const rounding_per_tolerance = 1e-3

// Corners tie if one sticks out by this fraction of what the other does. It's wide so that a curve
// keeps all its corners, and it isn't round so that no regular design lands right on it.
const tie_ratio = 0.47

// Each corner of the outline is one of the circuit's, and each that was dropped is within the
// tolerance of a side.
pub spec fn keeps_shape(outline: [Point], circuit: [Point], tolerance: F64) -> Bool {
  opaque

  (every corner in outline {
    any it in circuit { identical(it, corner) }
  })
    and every corner in circuit {
      any at, start in outline {
        is_beside(corner, start, outline[(at + 1) % outline.size], tolerance)
      }
    }
}

spec fn is_beside(corner: Point, start: Point, end: Point, tolerance: F64) -> Bool {
  identical(corner, start) or not (Segment { start, end }.distance_to(corner) > tolerance)
}

// Where a line touches a face's side from outside, the circuit has a corner that the face's shape
// doesn't. Left in, it would keep the face from matching others of the same shape.
pub fn without_flat_corners(circuit: [Point], tolerance: F64) -> List<Point> {
  claim keeps_shape(result, circuit, tolerance)
  claim result.size >= min(circuit.size, 3)

  heights = heights_among(circuit, List<Size>.filled_by(circuit.size, at => at))
  if heights.all(height => height > tolerance) { return copy circuit }

  // One copy can have exactly flat corners where another hasn't. They go first, so that they don't
  // change the heights of the real ones.
  real = corners_needed(circuit, heights, rounding_per_tolerance * tolerance)
  kept = corners_needed(circuit, heights_among(circuit, real), tolerance)

  // A sliver about as thin as the tolerance needs its corners to have any area.
  if kept.size < 3 { copy circuit } else { kept.map(at => circuit[at]) }
}

// Returns how far each of the chosen corners sticks out from between the two that are beside it.
// The other corners get 0.
fn heights_among(circuit: [Point], chosen: [Size]) -> List<F64> {
  proved require chosen.all(at => at < circuit.size)

  claim result.size == circuit.size

  var heights = List.filled(circuit.size, 0.0)
  for step, at in chosen {
    start = circuit[chosen[(step + chosen.size - 1) % chosen.size]]
    end = circuit[chosen[(step + 1) % chosen.size]]
    heights[at] = Segment { start, end }.distance_to(circuit[at])
  }

  heights
}

// Splits the circuit at its highest corners, again and again, until each stretch is straight to
// within the tolerance. Returns the positions of those corners, in order around it.
fn corners_needed(circuit: [Point], heights: [F64], tolerance: F64) -> List<Size> {
  proved require heights.size == circuit.size

  claim result.all(at => at < circuit.size)
  claim every corner in circuit {
    any side, start in result {
      is_beside(corner, circuit[start], circuit[result[(side + 1) % result.size]], tolerance)
    }
  }

  first = heights.find_max_by(height => height) else return []
  path = circuit[first..] + circuit[..first + 1]
  stops = straight_stops(path, heights[first..] + heights[..first], tolerance)
  kept: List<Size> = stops[..stops.size - 1].map(at => if at < circuit.size - first {
    at + first
  } else {
    at + first - circuit.size
  })

  prove every at, corner in circuit {
    identical(corner, path[if at < first { at + circuit.size - first } else { at - first }])
  }

  kept
}

// The same for a path, whose first and last corners are always among the stops.
fn straight_stops(path: [Point], heights: [F64], tolerance: F64) -> List<Size> {
  proved require path.size == heights.size + 1 and heights.size > 0

  claim result.size >= 2 and result[0] == 0 and result[result.size - 1] == heights.size
  claim every at in 0..result.size - 1 { result[at] < heights.size }
  claim follow_path(result, path, tolerance)

  var stops: List<Size> = [0], ends: List<Size> = [heights.size]
  while ends.last() is some(end) {
    spec reached = stops[stops.size - 1]

    invariant stops.size > 0 and stops[0] == 0 and (ends.first() else reached) == heights.size
    invariant every later, it in ends {
      reached < it <= heights.size and every at in 0..later { it < ends[at] }
    }

    // Each stretch that's been passed was found to be straight.
    invariant follow_path(stops, path, tolerance)
    decreases (heights.size - reached, ends.last() else 0)

    start = stops[stops.size - 1]
    side = Segment { start: path[start], end: path[end] }
    if path[start + 1..end].any(corner => side.distance_to(corner) > tolerance) {
      ends.append(highest(heights, start + 1, end, tolerance))
    } else {
      stops.push(end)
      _ = ends.pop()
    }
  }

  stops
}

// Each corner of the path before the last stop is beside the side from one stop to the next.
spec fn follow_path(stops: [Size], path: [Point], tolerance: F64) -> Bool {
  stops.size > 0 and stops.all(at => at < path.size) and every at in 0..stops[stops.size - 1] {
    any side in 0..stops.size - 1 {
      is_beside(path[at], path[stops[side]], path[stops[side + 1]], tolerance)
    }
  }
}

// Returns the positions in a range that tie for the greatest height, or are over the tolerance. The
// last is first.
fn highest(heights: [F64], from: Size, to: Size, tolerance: F64) -> List<Size> {
  proved require from < to <= heights.size

  claim result.size > 0 and every later, it in result {
    from <= it < to and every at in 0..later { it < result[at] }
  }

  top = from + (heights[from..to].find_max_by(height => height) else never)
  var found = List<Size>()
  for at in reverse from..to {
    invariant at > top or found.size > 0

    if at == top or heights[at] > min(tie_ratio * heights[top], tolerance) { found.push(at) }
  }

  found
}
