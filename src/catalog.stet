// Finds the faces that a shape might fit, without trying it on all of them. In a tiling that's
// almost regular, a few measurements aren't enough to tell faces apart, so it takes many, and
// arranges the faces in a k-d tree by them.

import ./faces { Face }
import ./geometry { Point, centroid, distance }

const lengths_per_kind = 8
const profile_size = 4 * lengths_per_kind
const leaf_size = 8

// Lengths that stay the same when a face is moved, turned over or listed from another corner. If
// one face fits another, then each differs between them by no more than the tolerance.
type Profile = [F64; profile_size]

// The position of one length in a profile.
type Axis = Int where 0 <= it < profile_size

fn profile_of(face: Face) -> Profile {
  center = centroid(face.outline)
  kinds = [
    face.outline.map(corner => distance(center, corner)),
    half_chords(face.outline, 1),
    half_chords(face.outline, 2),
    face.holes.flatten().map(corner => distance(center, corner)),
  ]

  var profile = [0.0; profile_size]
  for kind, lengths in kinds {
    if lengths.is_empty() { continue }

    // If no length changes by more than the tolerance, then neither does the nth shortest.
    ascending = lengths.sorted_by(length => length)
    for at in 0..lengths_per_kind {
      profile[kind * lengths_per_kind + at] = ascending[at * ascending.size / lengths_per_kind]
    }
  }

  profile
}

// These are halved because each of a chord's ends can be out by the tolerance.
fn half_chords(outline: [Point], steps: Size) -> List<F64> {
  List.filled_by(
    outline.size,
    at => distance(outline[at], outline[(at + steps) % outline.size]) / 2.0,
  )
}

// A branch of the tree is a range of entries. If its middle entry has an axis, then on that axis
// the entries before it are no longer and those after it are no shorter, and each side is a branch.
type Entry { face: Size, profile: Profile, axis: Axis? }

pub type Catalog { entries: List<Entry>, reach: F64 }
  claim every entry in @entries { entry.face < @entries.size }

pub spec fn Catalog.size(self) -> Int { @entries.size }

// Going through this branch visits no more branches than this.
spec fn weight(start: Int, end: Int) -> Int { 2 * max(end - start, 0) + 1 }

pub fn Catalog.new(faces: [Face], tolerance: F64) -> Catalog {
  claim result.size() == faces.size

  profiles = faces.map(profile_of)
  var order = List<Size>.filled_by(faces.size, at => at)
  var axes = List<Axis?>.filled(faces.size, none)
  var waiting: List<(Size, Size)> = [(0, faces.size)]
  while waiting.pop() is some((start, end)) {
    invariant order.size == faces.size and order.all(face => face < faces.size)
    invariant every (from, to) in waiting { from <= to <= faces.size }
    decreases waiting.sum(((from, to)) => weight(from, to))

    if end - start <= leaf_size { continue }
    axis = widest_axis(order[start..end], profiles, tolerance) else continue
    order[start..end].sort_by(face => profiles[face][axis])

    middle = (start + end) / 2
    axes[middle] = axis
    waiting.push((start, middle))
    waiting.push((middle + 1, end))
  }

  entries = List.filled_by(faces.size, at => Entry {
    face: order[at],
    profile: profiles[order[at]],
    axis: axes[at],
  })

  // The extra is for rounding.
  Catalog { entries, reach: 1.01 * tolerance }
}

// Returns the axis on which some faces differ most, or none if they're all alike.
fn widest_axis(faces: [Size], profiles: [Profile], tolerance: F64) -> Axis? {
  proved require faces.all(face => face < profiles.size)

  var least = [F64.infinity(); profile_size], greatest = [0.0; profile_size]
  for face in faces {
    for axis, length in profiles[face] {
      least[axis] = min(least[axis], length)
      greatest[axis] = max(greatest[axis], length)
    }
  }

  var widest: Axis? = none, width = tolerance
  for axis in 0..profile_size {
    if greatest[axis] - least[axis] > width {
      (widest, width) = (axis, greatest[axis] - least[axis])
    }
  }

  widest
}

// Returns the positions, in ascending order, of the faces that a shape might fit.
pub fn Catalog.similar_to(self, shape: Face) -> List<Size> {
  claim every face in result { face < @size() }

  profile = profile_of(shape)
  var found = List<Size>(), waiting: List<(Size, Size)> = [(0, @entries.size)]
  while waiting.pop() is some((start, end)) {
    invariant every (from, to) in waiting { from <= to <= @entries.size }
    decreases waiting.sum(((from, to)) => weight(from, to))

    if start == end { continue }
    middle = (start + end) / 2
    var (first, last) = (start, end)
    if @entries[middle].axis is some(axis) {
      (first, last) = (middle, middle + 1)
      length = @entries[middle].profile[axis]
      if profile[axis] - @reach <= length { waiting.push((start, middle)) }
      if profile[axis] + @reach >= length { waiting.push((middle + 1, end)) }
    }

    for entry in @entries[first..last] {
      if are_alike(profile, entry.profile, @reach) { found.push(entry.face) }
    }
  }

  found.sort()
  found
}

fn are_alike(a: Profile, b: Profile, reach: F64) -> Bool {
  for axis in 0..profile_size {
    if (a[axis] - b[axis]).abs() > reach { return false }
  }

  true
}
