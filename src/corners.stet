// Chooses which of a circuit's corners a face keeps. Shapes match by their corners, so copies have
// to keep the same ones. Nothing here may depend on where a circuit starts, which way it runs, or
// which of two corners that tie is ahead by rounding.

import ./geometry { Point, Segment }

// A distance that's this fraction of the tolerance, or less, is put down to rounding.
pub const rounding = 1e-3

// Corners tie if one sticks out by this fraction of what the other does. It's wide so that a curve
// keeps all its corners, and it isn't round so that no regular design lands right on it.
const tie_ratio = 0.47

// Each corner of the outline is one of the circuit's, and each that was dropped is within the
// tolerance of a side.
pub spec fn keeps_shape(outline: [Point], circuit: [Point], tolerance: F64) -> Bool {
  opaque

  (every corner in outline {
    any it in circuit { identical(it, corner) }
  })
    and every corner in circuit {
      any at, start in outline {
        is_beside(corner, start, outline[(at + 1) % outline.size], tolerance)
      }
    }
}

spec fn is_beside(corner: Point, start: Point, end: Point, tolerance: F64) -> Bool {
  identical(corner, start) or not (Segment { start, end }.distance_to(corner) > tolerance)
}

// Where a line touches a face's side from outside, the circuit has a corner that the face's shape
// doesn't. Left in, it would keep the face from matching others of the same shape.
pub fn without_flat_corners(circuit: [Point], tolerance: F64) -> List<Point> {
  claim keeps_shape(result, circuit, tolerance)
  claim result.size >= min(circuit.size, 3)

  heights = heights_among(circuit, List<Size>.filled_by(circuit.size, at => at))
  if heights.all(height => height > tolerance) { return copy circuit }

  // One copy can have such corners where another hasn't, so they mustn't sway the choice.
  real = corners_needed(circuit, heights, rounding * tolerance)
  kept = corners_needed(circuit, heights_among(circuit, real), tolerance)

  // A sliver about as thin as the tolerance needs its corners to have any area.
  if kept.size < 3 { copy circuit } else { kept.map(at => circuit[at]) }
}

// Returns how far each of the chosen corners sticks out from between the two that are beside it.
// The other corners get 0.
fn heights_among(circuit: [Point], chosen: [Size]) -> List<F64> {
  proved require chosen.all(at => at < circuit.size)

  claim result.size == circuit.size

  var heights = List.filled(circuit.size, 0.0)
  for step, at in chosen {
    start = circuit[chosen[(step + chosen.size - 1) % chosen.size]]
    end = circuit[chosen[(step + 1) % chosen.size]]
    heights[at] = Segment { start, end }.distance_to(circuit[at])
  }

  heights
}

// Splits the circuit at its highest corners, again and again, until each stretch is straight to
// within the tolerance. Returns the positions of those corners, in order around it.
fn corners_needed(circuit: [Point], heights: [F64], tolerance: F64) -> List<Size> {
  proved require heights.size == circuit.size

  claim result.all(at => at < circuit.size)

  first = heights.find_max_by(height => height) else return []
  path = circuit[first..] + circuit[..first + 1]
  path_heights = heights[first..] + heights[..first]

  var kept = List<Size>(), start = 0, ends: List<Size> = [circuit.size]
  while ends.last() is some(end) {
    side = Segment { start: path[start], end: path[end] }
    if path[start + 1..end].any(corner => side.distance_to(corner) > tolerance) {
      ends.append(highest(path_heights, start + 1, end, tolerance).reversed())
    } else {
      kept.push((first + start) % circuit.size)
      start = end
      _ = ends.pop()
    }
  }

  kept
}

// Returns the positions in a range that tie for the greatest height, or are over the tolerance.
fn highest(heights: [F64], from: Size, to: Size, tolerance: F64) -> List<Size> {
  proved require from < to <= heights.size

  positions = List<Size>.filled_by(to - from, at => from + at)
  top = positions.max_by(at => heights[at]) else never
  positions.filter(at => at == top or heights[at] > min(tie_ratio * heights[top], tolerance))
}
