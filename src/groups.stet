// Counts matching faces together.

import ./faces { Face }
import ./shapes { Radii, fits, matches }

// One shape to cut, and the positions of the faces that it fits. The shape is the first of them.
pub data Group { shape: Face, faces: List<Size> }

pub fn Group.count(self) -> Int { @faces.size }

// The groups are in the order of their first faces. A face is compared with a group's shape and not
// with its other faces, so that small differences can't add up.
pub fn group_faces(faces: [Face], tolerance: F64, can_flip: Bool) -> List<Group> {
  claim holds_each_once(result, faces.size)
  claim shapes_fit(result, faces, tolerance, can_flip)

  var groups = List<Group>(), shelves = Map<Shelf, List<Size>>()
  for position, face in faces {
    invariant holds_each_once(groups, position)
    invariant every _, shelved in shelves { shelved.all(at => at < groups.size) }

    radii = Radii.of(face)
    similar = groups_near(shelves, radii, tolerance)
    match similar.first_where(at => fits(groups[at].shape, face, tolerance, can_flip)) {
      some(at) => groups[at].faces.push(position)
      none => {
        shelves.get_or_insert(shelf_for(radii, 0.0, tolerance), []).push(groups.size)
        groups.push(Group { shape: face, faces: [position] })
      }
    }
  }

  groups
}

// Each of the first `count` faces is listed exactly once, and nothing else is.
pub spec fn holds_each_once(groups: [Group], count: Int) -> Bool {
  every position: Int {
    groups.sum(group => group.faces.count(member => member == position))
      == if 0 <= position < count { 1 } else { 0 }
  }
}

// A group's shape is its first face, and fits each of the others.
pub spec fn shapes_fit(groups: [Group], faces: [Face], tolerance: F64, can_flip: Bool) -> Bool {
  every group in groups {
    group.faces.size > 0 and every at, member in group.faces {
      member < faces.size
        and if at == 0 {
          identical(group.shape, faces[member])
        } else {
          matches(group.shape, faces[member], tolerance, can_flip)
        }
    }
  }
}

// Groups are shelved by the band that each of their radii is in, so that an irregular tiling's
// faces aren't each compared with all the others. With just one radius, the shelves get too
// crowded.
type Shelf { least: Int, mean: Int, greatest: Int }

const tolerances_per_band = 4.0

// Returns the shelf for radii that are each `extra` longer than these.
fn shelf_for(radii: Radii, extra: F64, tolerance: F64) -> Shelf {
  Shelf {
    least: band_of(radii.least + extra, tolerance),
    mean: band_of(radii.mean + extra, tolerance),
    greatest: band_of(radii.greatest + extra, tolerance),
  }
}

// Radii beyond the last band would share it, which could only make the search slower.
fn band_of(radius: F64, tolerance: F64) -> Int {
  (radius / (tolerances_per_band * tolerance)).floor().to_int_clamped(-1, 1 << 53)
}

// Returns the groups that a face with these radii might fit.
fn groups_near(shelves: Map<Shelf, List<Size>>, radii: Radii, tolerance: F64) -> List<Size> {
  claim every at in result {
    any _, shelved in shelves { shelved.has(at) }
  }

  (low, high) = (shelf_for(radii, -tolerance, tolerance), shelf_for(radii, tolerance, tolerance))
  var found = List<Size>()
  for least in low.least..=high.least {
    for mean in low.mean..=high.mean {
      for greatest in low.greatest..=high.greatest {
        if shelves.get(Shelf { least, mean, greatest }) is some(groups) { found.extend(groups) }
      }
    }
  }

  found
}
