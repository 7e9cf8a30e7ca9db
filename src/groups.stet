// Counts matching faces together.

import ./faces { Face }
import ./shapes { fits, mean_radius }

// One shape to cut, and the positions of the faces that it fits. The shape is the first of them.
pub data Group { shape: Face, faces: List<Size> }

pub fn Group.count(self) -> Int { @faces.size }

// The groups are in the order of their first faces. A face is compared with a group's shape and not
// with its other faces, so that small differences can't add up.
pub fn group_faces(faces: [Face], tolerance: F64, can_flip: Bool) -> List<Group> {
  var groups = List<Group>(), shelves = Map<Shelf, List<Size>>()
  for position, face in faces {
    shelf = shelf_for(face, tolerance)
    match candidates(shelves, shelf)
        .first_where(at => fits(groups[at].shape, face, tolerance, can_flip)) {
      some(at) => groups[at].faces.push(position)
      none => {
        shelves.get_or_insert(shelf, []).push(groups.size)
        groups.push(Group { shape: face, faces: [position] })
      }
    }
  }

  groups
}

// Groups are shelved by size, so that an irregular tiling's faces aren't each compared with all the
// others. The band is the mean radius, in whole tolerances.
type Shelf { corners: Size, band: Int }

fn shelf_for(face: Face, tolerance: F64) -> Shelf {
  band = (mean_radius(face) / tolerance).to_int()
    else panic("a tiling's size is limited by its tolerance")
  Shelf { corners: face.outline.size, band }
}

// Returns the groups that a face on this shelf might fit.
fn candidates(shelves: Map<Shelf, List<Size>>, shelf: Shelf) -> List<Size> {
  var found = List<Size>()
  for band in shelf.band - 1..=shelf.band + 1 {
    if shelves.get(Shelf { ..shelf, band }) is some(groups) { found.extend(groups) }
  }

  found
}
